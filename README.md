# labels

Finds a short, distinct label for each of a set of paths or other names that have several parts. It hides what the names share, keeps the parts that you require, and resolves each label back to its name. Use it to title an editor's tabs, or to trim the names in a chart's legend.

Add it to a Stet program with `stet add DIR you/labels`, where DIR is this folder.

```stet
import you/labels { Style, last_part }

fn main() {
  paths: List<Text> = ["shop/server/src/main.rs", "shop/client/src/main.rs", "shop/client/src/cart.rs"]
  for title in labels.shorten(paths, Style("/"), last_part) { Console.print(title) }
}
```
```text
…/server/…/main.rs
…/client/…/main.rs
…/cart.rs
```

To resolve labels, or to use parts of your own type, keep a `Labels`. A part can be text, an integer, a tuple of those, or a record that says `is Ordered`. A variant or an optional has no order, so turn it into one of those first.

```stet
import you/labels { Labels }

data Step { kind: Text, id: Int }
Step is Ordered

fn main() {
  site = Step { kind: "site", id: 1 }
  disk = Step { kind: "disk", id: 0 }
  names: List<List<Step>> = [
    [site, Step { kind: "host", id: 7 }, disk],
    [site, Step { kind: "host", id: 8 }, disk],
  ]

  found = Labels.new(names, (name, at) => name[at].kind == "disk")
  label = found.label_of(names[0]) else panic("it's in the set")
  words = label.pieces.map(piece => match piece {
    :part(step) => "{step.kind} {step.id}"
    :gap => "…"
  })

  Console.print(words.join(" > "))
  Console.print("{found.resolve(label) == names[0][..]}")
}
```
```text
… > host 7 > disk 0
true
```

demo/main.stet is a longer program to start from.

| Call | What it does |
|-|-|
| `shorten(texts, style, is_required, from)` | Splits, labels and prints text names, and answers in the order given. |
| `Labels.new(names, is_required, from)` | Labels a set of names. A repeated name counts once. |
| `labels.label_of(name)` | Returns the name's label, or none if it isn't in the set. |
| `labels.resolve(label)` | Returns the name that has exactly this label, or none. |
| `labels.entries` | Has each `name` in ascending order, with its `label`, and `is_shown` for each part. |
| `Style(separator, gap)` | Says how labels print. The gap is `…` unless you give one. It fails if the marks would be ambiguous. |
| `style.format(label)`, `style.parse(text)` | Print a label, and read it back with text for its parts. |
| `style.split(text)` | Cuts a whole name into its parts. |

`is_required(name, at)` says whether the part at that position must show. `last_part`, `first_part` and `no_part` are ready to use. `from` is the end that's tried first, which is `:last` unless you pass `:first`.

A trailing separator makes an empty part, so with `last_part`, `shop/docs/` can be labeled `…/`. To avoid that, require the last part that isn't empty.

```stet
import you/labels { Style }

fn last_nonempty_part(name: [Text], at: Int) -> Bool {
  not name[at].is_empty() and name[at + 1..].all(part => part.is_empty())
}

fn main() {
  paths: List<Text> = ["shop/docs/", "shop/x.c"]
  for label in labels.shorten(paths, Style("/"), last_nonempty_part) { Console.print(label) }
}
```
```text
…/docs/…
…/x.c
```

## How labels are chosen
Each name starts with only its required parts, and a gap for each stretch of the others. Then, in rounds:
1. A name whose label is unlike every other, and isn't just a gap, keeps it for good.
2. The others are grouped by label and lined up at the chosen end. Each reveals its nearest hidden part that the group doesn't share. If there's none, as when it's the tail of another name, it reveals its farthest: `b/x/f` and `a/b/x/f` become `b/…/f` and `a/…/f`.

So a label isn't always the shortest possible. It isn't a wildcard pattern either: its gaps may fit other names too, and `resolve` looks for the exact label. Adding a name can change other labels, so build a new `Labels` when the set changes, and don't keep the old labels.

In print, a part goes in double quotes if it could be misread, as in `"…"/"a/b"`. Labels print differently so long as different parts do.

Labeling 200,000 paths takes about 1.5 seconds, and `shorten` takes about 2.5. At worst, a name takes time in proportion to its number of parts times its size in bytes. Two names of 16,000 and 16,001 slashes take 4 seconds, so limit the length of names that come from strangers.

## What's proved
For `Labels`, with any names, any choice of required parts and either end:
- Labeling ends without a panic. Every name gets a label, and resolving it returns that name.
- Different names never share a label, and no label is just a gap.
- A label is its name's shown parts in order, with one gap for each hidden stretch. Every required part is shown.
- A name starts with only its required parts, reveals one more in each round, and stops for good as soon as it stands alone. So if the required parts are enough, nothing else shows.
- The order of the names, and repeats among them, make no difference.

For `Style`:
- It accepts exactly the marks that aren't empty and have no double quote, where the gap mark doesn't contain the separator or run into it.
- Different labels of text never print the same, and `parse` reads each back as it was. Labels of other parts print differently if their parts do.
- `parse` ends without a panic on any text. So does `split`, whose parts join back into the name.

For `shorten`, with any texts, style, required parts and end:
- It ends without a panic, and each answer is the printed label of the name in the same position.
- Two answers are the same exactly when their names are.

### Where the proofs stop
- They're checked for five part types: Text, Int, a tuple and two records (proved.stet). Other part types run the same code. Your own `stet prove` repeats only the proofs that your claims rely on, and it can't do that for a record that holds its own type.
- They take it that `is_required` returns, and that its answer depends only on the name and the position. They also assume the claims of Stet's standard library, and that memory doesn't run out.
- Your own proof can't rely on `parse` undoing `format`. That rule is proved here, in proved.stet, but isn't one of the claims that your project is given.
- Whether your own parts print differently is up to their type.
- Your own function can `claim never panics` of these calls. But a module that says `must not panic` can't call `shorten`, `Labels.new` or `resolve`, since Stet doesn't use this package's claims for that line. `must only panic explicitly` works.

No rule rests on a check at run time.

### What's only tested
- Which part a name reveals next, and so that shared parts stay hidden, that `from` is obeyed, and how short a label ends up. That's compared with a slow model.
- `last_part`, `first_part` and `no_part`, and which reason is given for a refused style.
- The examples on this page, which test/readme.sh releases and runs, and large sets, which test/large.stet runs. It prints their times, and sets no limit on them.
- That your own project can be proved and released. test/user_parts.sh tries one that has no claims. slow/user_claims.sh tries one that relies on ours, and has to be run by hand after a change to the proofs.
