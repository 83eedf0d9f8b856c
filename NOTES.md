# Notes

## Open questions
- **How does a user bring an ordering?** Here the part type has to be `Ordered`, which always goes by its fields. So a variant, or a record with an optional field, can't be a part. The alternative is one more argument, a comparison function. It would only set the order of `entries`, since parts are the same only if they're `==`, but the sorting would then rest on the user's function being a valid order.
- **Does "required" depend on the part alone?** A file's name is required because of where it stands, so the function is given the whole name and a position.
- **What if two different parts print the same?** A type can choose its own text, and leave a field out. `format` sees only that text, so rule 7 can't hold for such parts, though their labels still differ and resolve. It always holds for text parts. If hosts 1 and 2 both print as `host`, two tabs can have the same title. The alternative is a call that prints the whole set, and fails if two texts are the same.
- **Should a reader be able to tell whose label it is?** A label resolves exactly, but its gaps may fit another name. `r/a/b/c/f` and `r/b/a/c/f` become `…/b/…/f` and `…/a/…/f`, and each of those fits both. The alternative is to reveal more until a label fits only its own name, which is slower and changes rule 6.
- **Can names come from strangers?** There's no limit on their length, and two that repeat one part take quadratic time (README.md has the figures). The alternatives are a limit on parts, or revealing several in a round, which changes rule 6. Control characters print as they are, too, and the alternative there is to escape them.
- **Should a trailing separator count as a part?** It does, so with `last_part`, `shop/docs/` beside `shop/x.c` is labeled `…/`. The alternative is a ready-made choice that requires the last part that isn't empty.

## Rules that must always hold
1. Two different names never get the same label, even when one is the tail of the other.
2. Every name gets a label, and resolving that label gives me that name back.
3. A part that I said must show is in the label.
4. A label never lies: it's the name's own parts, in order, with one gap for each stretch that's hidden.
5. The order of my names, and any repeats among them, make no difference.
6. A name stops revealing parts as soon as it stands alone.
7. Two different labels never print the same, whatever is in their parts.
8. A label is never just a gap.
9. `shorten` answers in the order that I asked, and two answers are the same only if my names were.
10. No names, and no text that I ask it to parse, make the package panic or run forever.

## Other rules
- A name may have no parts. Its label has no pieces and prints as nothing, so a label that's one empty part prints as `""`.
- Splitting keeps empty parts and tidies nothing, so `/a`, `a`, `a/` and `./a` are four names.
- A name that's alone in its group shares nothing. If its label is just a gap, or another name has already settled on it, it reveals its nearest hidden part.
- A separator or a gap mark is refused if it's empty or has a double quote. So is a gap mark that contains the separator or runs into it, as `...` does with `.`.
- A part is quoted if it equals the gap mark, starts with a quote, or contains or runs into the separator. Quotes inside it are then doubled. Nothing else is escaped, not even control characters.
- Parsing accepts quotes that weren't needed, and refuses one that isn't closed just before a separator or the end.
