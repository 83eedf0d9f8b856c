# Notes

## Open questions
- **Should a clip have to hide something?** The ticket only asks that it print narrower, and that's what's built. So a part that loses its quotes by being clipped is clipped even if its two ends meet: with the separator `abcabc`, `"xabc"` can become `xa…bc`. The alternative is to leave a part of 2k characters or fewer whole.

## Rules that must always hold
1. Two different names never get the same label, even when one is the tail of the other.
2. Every name gets a label, and resolving that label gives me that name back.
3. A part that I said must show is in the label.
4. A label never lies: it's the name's own parts, in order, with one gap for each stretch that's hidden.
5. The order of my names, and any repeats among them, make no difference.
6. A name stops revealing parts as soon as it stands alone.
7. Two different labels never print the same, so long as their different parts don't. That's always so for text parts, whatever is in them.
8. A label is never just a gap.
9. `shorten` answers in the order that I asked, and two answers are the same only if my names were.
10. No names, and no text that I ask it to parse, make the package panic or run forever. Nor does any width.
11. Different names never share a title, and each title resolves back to its name.
12. A title either fits, or is exactly the printed label and is marked too wide.
13. A title shows every part that the label shows, in order, and a required part is never clipped.

## Other rules
- A name may have no parts. Its label has no pieces and prints as nothing, so a label that's one empty part prints as `""`.
- Splitting keeps empty parts and tidies nothing, so `/a`, `a`, `a/` and `./a` are four names.
- A name that's alone in its group shares nothing. If its label is just a gap, or another name has already settled on it, it reveals its nearest hidden part.
- A separator or a gap mark is refused if it's empty or has a double quote. So is a gap mark that contains the separator or runs into it, as `...` does with `.`.
- A part is quoted if it equals the gap mark, starts with a quote, or contains or runs into the separator. Quotes inside it are then doubled. Nothing else is escaped, not even control characters.
- Parsing accepts quotes that weren't needed, and refuses one that isn't closed just before a separator or the end.
- Titles come in the order that I asked, and the order of my names and any repeats make no difference to them. A width below 1 is refused, even with no names.
- A title is the first of these that fits: the label filled with its hidden parts (if I asked), the label, and the label with its parts clipped. Names that come out with the same title all go back to their labels, until no two match.
- Filling takes the longest run that fits, and clipping the largest k, even if a shorter run or a smaller k doesn't fit. A part of fewer than k characters stays whole.
- Width is measured on the whole title, as Stet's `unicode.display_width` does. A joined emoji takes two columns, and a control character takes none, even a tab.
