# Notes

## Open questions
- **How does a user bring an ordering?** Here the part type has to be `Ordered`, as text, numbers, tuples and records can be. A comparison function would allow variants too, but it could tie two different parts, and then input order would decide which of them a label shows. So parts are the same only if they're `==`: to ignore case, fold it first.
- **Does "required" depend on the part alone?** A file's name is required because of where it stands, so the function is given the whole name and a position.

## Rules that must always hold
1. Two different names never get the same label, even when one is the tail of the other.
2. Every name gets a label, and resolving that label gives me that name back.
3. A part that I said must show is in the label.
4. A label never lies: it's the name's own parts, in order, with one gap for each stretch that's hidden.
5. The order of my names, and any repeats among them, make no difference.
6. A name stops revealing parts as soon as it stands alone.
7. Two different labels never print the same, whatever is in their parts.
