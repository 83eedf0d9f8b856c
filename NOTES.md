# Notes

## Open questions
- **How does a user bring an ordering?** Here the part type has to be `Ordered`, as text, numbers, tuples and records can be. A comparison function would allow variants too, but it could tie two different parts, and then input order would decide which of them a label shows. So parts are the same only if they're `==`: to ignore case, fold it first.
- **Does "required" depend on the part alone?** A file's name is required because of where it stands, so the function is given the whole name and a position.
- **What if two different parts print the same?** A type can choose its own text, and leave a field out. `format` sees only that text, so rule 7 can't hold for such parts, though their labels still differ and resolve. It always holds for text parts.

## Rules that must always hold
1. Two different names never get the same label, even when one is the tail of the other.
2. Every name gets a label, and resolving that label gives me that name back.
3. A part that I said must show is in the label.
4. A label never lies: it's the name's own parts, in order, with one gap for each stretch that's hidden.
5. The order of my names, and any repeats among them, make no difference.
6. A name stops revealing parts as soon as it stands alone.
7. Two different labels never print the same, whatever is in their parts.
8. A label is never just a gap.
9. `shorten` answers in the order that I asked, and two answers are the same only if my names were.
10. No names, and no text that I ask it to parse, make the package panic or run forever.

## Other rules
- A name may have no parts. Its label has no pieces and prints as nothing, so a label that's one empty part prints as `""`.
- Splitting keeps empty parts and tidies nothing, so `/a`, `a`, `a/` and `./a` are four names.
- A name that's alone in its group shares nothing. If its label is just a gap, or another name has already settled on it, it reveals its nearest hidden part.
- A separator or a gap mark is refused if it's empty or has a double quote. So is a gap mark that contains the separator or runs into it, as `...` does with `.`.
- A part is quoted if it equals the gap mark, starts with a quote, or contains or runs into the separator. Quotes inside it are then doubled. Nothing else is escaped, not even control characters.
- Parsing accepts quotes that weren't needed, and refuses one that isn't closed just before a separator or the end.
