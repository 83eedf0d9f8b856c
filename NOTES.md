# Notes

## Open questions
None.

## Rules that must always hold
1. Two different names never get the same label, even when one is the tail of the other.
2. Every name gets a label, and resolving that label gives me that name back.
3. A part that I said must show is in the label.
4. A label never lies: it's the name's own parts, in order, with one gap for each stretch that's hidden.
5. The order of my names, and any repeats among them, make no difference.
6. A name stops revealing parts as soon as it stands alone.
7. Two different labels never print the same, so long as their different parts don't. That's always so for text parts, whatever is in them.
8. A label is never just a gap.
9. `shorten` answers in the order that I asked, and two answers are the same only if my names were.
10. No names, and no text that I ask it to parse, make the package panic or run forever. Nor does any width.
11. Different names never share a title, and each title resolves back to its name.
12. A title is marked too wide exactly when its text is wider than the width, and then it's what `shorten` answers with the same `trim_ends`.
13. A title shows every part that the label shows, in order, and a required part is never clipped.
14. When I shorten names, `trim_ends` never takes away a part, or a gap between two parts.
15. No answer or title is ever another name in the set, printed whole. That means all of its parts, quoted as usual.
16. With filling on, a name that fits whole shows whole.

## Other rules
- A name may have no parts. Its label has no pieces and prints as nothing, so a label that's one empty part prints as `""`.
- Splitting keeps empty parts and tidies nothing, so `/a`, `a`, `a/` and `./a` are four names.
- A name that's alone in its group shares nothing. If its label is just a gap, or another name has already settled on it, it reveals its nearest hidden part.
- A separator or a gap mark is refused if it's empty or has a double quote. So is a gap mark that contains the separator or runs into it, as `...` does with `.`.
- A part is quoted if it equals the gap mark, starts with a quote, or contains or runs into the separator. Quotes inside it are then doubled. Nothing else is escaped, not even control characters.
- Parsing accepts quotes that weren't needed, and refuses one that isn't closed just before a separator or the end.
- Titles come in the order that I asked, and the order of my names and any repeats make no difference to them. A width below 1 is refused, even with no names.
- A title is the first of these that fits: the label filled with its hidden parts (if I asked), the label, and the label with its parts clipped.
- A name whose pick is also another name's pick, or is another name printed whole, picks once more, and this time a filled or clipped title keeps its end marks. A pick that's still another name becomes the label. Then names with the same title all go back to their labels, until no two match.
- Filling takes the longest run that fits, and clipping the largest k, even if a shorter run or a smaller k doesn't fit. A part of fewer than k characters stays whole.
- Width is measured on the whole title, as Stet's `unicode.display_width` does. A joined emoji takes two columns, and a control character takes none, even a tab.
- A clip only has to print narrower, even if it hides nothing and just loses its quotes.
- `trim_ends` is off unless I ask. It leaves off a gap at either end of an answer or a title, with its separator, and what's left is quoted and measured as it prints. A gap between two parts stays even if one is empty, and so does a part that looks like the gap mark.
- Different names whose labels would print the same without their end marks all keep those marks, at both ends. So does a name whose label would be another name, printed whole, without them. They keep them even if that makes them too wide, and the set's other names still lose theirs.
- For titles, the label is what `shorten` answers with the same `trim_ends`. So a label that keeps its end marks keeps them when it's clipped too. With `trim_ends`, a filled title only has them on a second pick.
