# Notes

## Rules that must always hold
1. Every name gets a label, an answer from `shorten` and a title from `fit`. Two different names never get the same one, even when one is the tail of the other, and each label or title resolves back to its name.
2. Answers and titles come in the order that I asked. That order, and any repeats among my names, make no difference to what a name gets.
3. A part that I said must show is always there, and is never clipped.
4. A label never lies: it's the name's own parts, in order, with one gap for each stretch that's hidden. It's never just a gap.
5. A name stops revealing parts as soon as it stands alone.
6. Two different labels never print the same, so long as their different parts don't. That's always so for text parts, whatever is in them.
7. An answer or a title shows every part that the label shows, in order. `trim_ends` never takes away a part, even one that looks like the gap mark. Nor does it take a gap between two parts, even if one is empty.
8. No answer or title is ever another name in the set, printed whole. That means all of its parts, quoted as usual.
9. A title is marked too wide exactly when its text is wider than the width, and then it's what `shorten` answers with the same `trim_ends`.
10. With filling on, a name that fits whole shows whole.
11. No names, no width and no text that I ask it to parse make the package panic or run forever.

## Other rules
- A name may have no parts. Its label has no pieces and prints as nothing, so a label that's one empty part prints as `""`.
- Splitting tidies nothing, so `/a`, `a`, `a/` and `./a` are four names.
- A name that's alone in its group shares nothing. If its label is just a gap, or another name has already settled on it, it reveals its nearest hidden part.
- A part is quoted if it equals the gap mark, starts with a quote, or contains or runs into the separator. Quotes inside it are then doubled. Nothing else is escaped, not even control characters.
- Parsing accepts quotes that weren't needed, and refuses one that isn't closed just before a separator or the end.
- Width is measured on the whole title. A joined emoji takes two columns, and a control character takes none, even a tab.
- Filling takes the longest run that fits, and clipping the largest k, even if a shorter run or a smaller k doesn't fit.
- A part of fewer than k characters stays whole. Otherwise a clip only has to print narrower, even if it hides nothing and just loses its quotes.
- With `trim_ends`, a name that has to keep its end marks keeps them at both ends. A filled title only has them on a second pick, whether or not its label kept them.
