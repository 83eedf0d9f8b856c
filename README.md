# labels

Finds a short, distinct label for each of a set of paths or other names that have several parts. It hides what the names share, keeps the parts that you require, and resolves each label back to its name. It can also fit them to a width. Use it to title an editor's tabs, or to trim the names in a chart's legend.

Add it to a Stet program with `stet add DIR you/labels`, where DIR is this folder.

```stet
import you/labels { Style, last_part }

fn main() {
  paths: List<Text> = ["shop/server/src/main.rs", "shop/client/src/main.rs", "shop/client/src/cart.rs"]
  for title in labels.shorten(paths, Style("/"), last_part) { Console.print(title) }
}
```
```text
…/server/…/main.rs
…/client/…/main.rs
…/cart.rs
```

To resolve labels, or to use parts of your own type, keep a `Labels`. A part can be text, an integer, a tuple of those, or a record that says `is Ordered`. A variant or an optional has no order, so turn it into one of those first.

```stet
import you/labels { Labels }

data Step { kind: Text, id: Int }
Step is Ordered

fn main() {
  site = Step { kind: "site", id: 1 }
  disk = Step { kind: "disk", id: 0 }
  names: List<List<Step>> = [
    [site, Step { kind: "host", id: 7 }, disk],
    [site, Step { kind: "host", id: 8 }, disk],
  ]

  found = Labels.new(names, (name, at) => name[at].kind == "disk")
  label = found.label_of(names[0]) else panic("it's in the set")
  words = label.pieces.map(piece => match piece {
    :part(step) => "{step.kind} {step.id}"
    :gap => "…"
  })

  Console.print(words.join(" > "))
  Console.print("{found.resolve(label) == names[0][..]}")
}
```
```text
… > host 7 > disk 0
true
```

demo/main.stet is a longer program to start from.

| Call | What it does |
|-|-|
| `shorten(texts, style, is_required, from, trim_ends)` | Splits, labels and prints text names, and answers in the order given. |
| `fit(texts, style, is_required, width, from, fill, trim_ends)` | Does the same, and fits each to a width. It returns a `Titles`, and fails with `BadWidth` if the width is below 1. |
| `titles.all` | Has each name's title in the order given, with its `text` and `is_too_wide`. |
| `titles.resolve(text)` | Returns the whole name whose title is exactly this text, or none. |
| `Labels.new(names, is_required, from)` | Labels a set of names. A repeated name counts once. |
| `labels.label_of(name)` | Returns the name's label, or none if it isn't in the set. |
| `labels.resolve(label)` | Returns the name that has exactly this label, or none. |
| `labels.entries` | Has each `name` in ascending order, with its `label`, and `is_shown` for each part. |
| `Style(separator, gap)` | Says how labels print. The gap is `…` unless you give one. It fails if the marks would be ambiguous. |
| `style.format(label)`, `style.parse(text)` | Print a label, and read it back with text for its parts. |
| `style.split(text)` | Cuts a whole name into its parts. |

`is_required(name, at)` says whether the part at that position must show. `last_part`, `first_part` and `no_part` are ready to use. `from` is the end that's tried first, which is `:last` unless you pass `:first`.

If you release your own code as a library for another language, its `export fn`s can fail with `BadStyle`, `BadWidth` and `BadQuotes`, and can take or return an `End`, a `Label` or a `Title`. To pass a `Style`, a `Labels` or a `Titles`, keep it in a private field of your own type.

A trailing separator makes an empty part, so with `last_part`, `shop/docs/` can be labeled `…/`. To avoid that, require the last part that isn't empty.

```stet
import you/labels { Style }

fn last_nonempty_part(name: [Text], at: Int) -> Bool {
  not name[at].is_empty() and name[at + 1..].all(part => part.is_empty())
}

fn main() {
  paths: List<Text> = ["shop/docs/", "shop/x.c"]
  for label in labels.shorten(paths, Style("/"), last_nonempty_part) { Console.print(label) }
}
```
```text
…/docs/…
…/x.c
```

## How labels are chosen
Each name starts with only its required parts, and a gap for each stretch of the others. Then, in rounds:
1. A name whose label is unlike every other, and isn't just a gap, keeps it for good.
2. The others are grouped by label and lined up at the chosen end. Each reveals its nearest hidden part that the group doesn't share. If there's none, as when it's the tail of another name, it reveals its farthest: `b/x/f` and `a/b/x/f` become `b/…/f` and `a/…/f`.

So a label isn't always the shortest possible. It isn't a wildcard pattern either: its gaps may fit other names too, and `resolve` looks for the exact label. Adding a name can change other labels, so build a new `Labels` when the set changes, and don't keep the old labels.

In print, a part goes in double quotes if it could be misread, as in `"…"/"a/b"`. Labels print differently so long as different parts do.

## Fitting titles to a width
`fit` takes what `shorten` does, and a width in a terminal's columns, where `…` takes one and `東` takes two. With `fill: true`, it also uses spare room to show more of each name.

```stet
import you/labels { Style, last_part }

fn main() {
  paths: List<Text> = ["shop/server/src/main.rs", "shop/client/src/main.rs", "shop/client/src/cart.rs"]
  for width in [20, 17, 16] {
    titles = labels.fit(paths, Style("/"), last_part, width, fill: true)
    texts = titles.all.map(title => if title.is_too_wide { "{title.text} (too wide)" } else { title.text })
    Console.print(texts.join("  "))
    if titles.resolve("…/se…er/…/main.rs") is some(name) { Console.print("  the first is {name}") }
  }
}
```
```text
…/server/src/main.rs  …/client/src/main.rs  …/client/src/cart.rs
…/se…er/…/main.rs  …/cl…nt/…/main.rs  …/src/cart.rs
  the first is shop/server/src/main.rs
…/server/…/main.rs (too wide)  …/client/…/main.rs (too wide)  …/src/cart.rs
```

Each name picks the first of these that fits, counting separators, gap marks and quotes:
1. **Filled**, if you asked. It reveals the longest run of its hidden parts that fits, starting from the end that's tried first.
2. **The label**, as `shorten` prints it.
3. **Clipped.** Each shown part that isn't required becomes its first k characters, the gap mark and its last k, wherever that prints narrower. k is the largest that fits, and at least 2. An accent stays with its letter.

If none fits, it picks the label. Then all the names take each of these steps at once:
1. A name whose pick is also another name's pick, or is another name printed whole, picks once more. This time a filled or clipped title keeps its end marks, which only matters with `trim_ends`.
2. A pick that's still another name printed whole becomes the label.
3. Names with the same title all go back to their labels, until no two match.

A name *printed whole* is all of its parts, quoted as usual. So a title never spells another name in the set, and with `fill`, a name that fits whole shows whole.

**A title stays too wide** in two cases, and is then the whole label, with `is_too_wide` set:
- Nothing fits. A required part is never clipped, so a long file name can cause this.
- Its label doesn't fit, and those steps sent it back there. At width 16, `backup-monday-full/db.sql` and `backup-friday-full/db.sql` would both be `back…full/db.sql`, so both stay whole.

Resolve a title with the `Titles` that it came from, since `style.parse` would read a clipped part as a whole one.

Widths come from Stet's `unicode` library, so `stet release` gives any program that imports this package a licenses.txt to ship, for Unicode's tables.

## Leaving off the end marks
With `trim_ends: true`, `shorten` and `fit` leave off a gap at the start or the end of each answer, along with its separator.

```stet
import you/labels { Style, last_part }

fn main() {
  paths: List<Text> = ["shop/server/src/main.rs", "shop/client/src/main.rs", "shop/client/src/cart.rs"]
  Console.print(labels.shorten(paths, Style("/"), last_part, trim_ends: true).join("  "))

  titles = labels.fit(paths, Style("/"), last_part, 17, fill: true, trim_ends: true)
  Console.print(titles.all.map(title => title.text).join("  "))

  alike: List<Text> = ["index.md", "docs/index.md", "docs/faq.md"]
  Console.print(labels.shorten(alike, Style("/"), last_part, trim_ends: true).join("  "))
}
```
```text
server/…/main.rs  client/…/main.rs  cart.rs
server/…/main.rs  client/…/main.rs  src/cart.rs
index.md  …/index.md  faq.md
```

**Names keep their end marks if nothing else tells their labels apart,** as in the last line. Otherwise two tabs would both read `index.md`.

**A name also keeps them if its answer would be another name in the set,** printed whole. Beside `shop/api/views.py`, the label `…/shop/api/views.py` keeps its mark, or it would name the wrong file. In both cases the marks stay even if they make a title too wide.

A gap between two parts always stays, and what's left is quoted as usual, so a lone empty part is `""`. A title is measured as it prints, so filling and clipping get the room that the marks took. Its label is what `shorten` answers with the same option, and if that keeps its marks, so does a clip of it. Titles that would match without their marks try again with them. At width 16, `backup-monday-full/db.sql` and `old/backup-friday-full/db.sql` give `back…full/db.sql` and `…/bac…ull/db.sql`.

`Labels`, `style.format` and `style.parse` don't have the option. So `labels.resolve` won't find an answer that has lost its marks. Use `titles.resolve`, or the answer's position.

## How long it takes
For 200,000 paths, labeling takes about 1.5 seconds, `shorten` about 2.5 and `fit` about 3.

**To keep any one name from stalling a call, limit names to 2,000 bytes.** The slowest name of that size that we could build takes about 0.2 seconds, in any call and with any options. The times of a set's names add up.

Longer names work too, and most are fast: a part of a million bytes takes about 0.1 seconds. But at worst, the time grows with the square of a name's size. Two names of 16,000 and 16,001 slashes take 4 seconds to label. Fitting can grow in the same way with unusual marks, such as a separator that can be part of an emoji.

## What's proved
For `Labels`, with any names, any choice of required parts and either end:
- Labeling ends without a panic. Every name gets a label, and resolving it returns that name.
- Different names never share a label, and no label is just a gap.
- A label is its name's shown parts in order, with one gap for each hidden stretch. Every required part is shown.
- A name starts with only its required parts, reveals one more in each round, and stops for good as soon as its label is unlike every other and isn't just a gap. So if the required parts are enough, nothing else shows.
- The order of the names, and repeats among them, make no difference.

For `Style`:
- It refuses a separator or a gap mark that's empty or has a double quote. It also refuses a gap mark that contains the separator or runs into it, as `*:` does with `::`. It accepts all others.
- Different labels of text never print the same, and `parse` reads each back as it was. Labels of other parts print differently if their parts do.
- `parse` ends without a panic on any text. So does `split`, whose parts join back into the name.

For `shorten`, with any texts, style, required parts and end:
- It ends without a panic, and each answer is the printed label of the name in the same position.
- With `trim_ends`, an answer loses its end marks, unless they're all that tells its label from another name's, or it would be another name without them. It never loses a part, or a gap between two parts.
- Two answers are the same exactly when their names are, with `trim_ends` or without.
- No answer is another name in the set, printed whole.

For `fit`, with any texts, style, required parts, width and end, filled or not, and with `trim_ends` or without:
- It ends without a panic, and fails exactly when the width is below 1.
- Two titles are the same exactly when their names are. Each resolves to the name in the same position, and no other text resolves.
- No title is another name in the set, printed whole.
- A title is marked too wide exactly when `unicode.display_width` says that it's wider than the width, and then it's what `shorten` answers with the same `trim_ends`.
- A title has every part that the label shows, in order, and each required part is whole. Any other part may be clipped. That a clip keeps any of the part's characters is only tested.

### Where the proofs stop
- They're checked for five part types: Text, Int, a tuple and two records (proved.stet). Other part types run the same code.
- They assume that `is_required` returns, and that its answer depends only on the name and the position. They also assume the claims of Stet's standard library, and that memory doesn't run out.
- Texts count as different if their bytes differ, even if they look the same, as the two ways of writing `é` do. Whether your own parts print differently is up to their type.

No rule rests on a check at run time.

### If you write proofs of your own
- Your `stet prove` repeats only the proofs that your claims rely on. It can't do that if your part type is a record that holds its own type.
- Your proof can't rely on `parse` undoing `format`. That rule is proved here, in proved.stet, but isn't one of the claims that your project is given.
- Your own function can `claim never panics` of these calls. But a module that says `must not panic` can't call `shorten`, `fit`, `Labels.new` or `labels.resolve`, since Stet doesn't use this package's claims for that line. `must only panic explicitly` works.

### What's only tested
- Which part a name reveals next. That includes hiding shared parts, obeying `from`, and how short a label ends up. The tests compare it with a slow, simple version of the rules.
- Which title a name gets: that it's filled or clipped whenever it should be, how far, when it picks again, and that a clip keeps at least two whole characters at each end. The tests compare it with a slow version too, at every width.
- That with `fill`, a name that fits whole shows whole.
- That the order of the names, and repeats among them, make no difference to titles.
- With `trim_ends`, that a title which fits loses its end marks when it should, and that when labels differ only in their end marks, every one of them keeps its marks.
- `last_part`, `first_part` and `no_part`, and which reason is given for a refused style or width.
- The examples on this page, which test/readme.sh releases and runs, and large sets, which test/large.stet runs. It prints their times, and limits only those of a few awkward names.
- That your own project can be proved and released. test/user_parts.sh tries one that has no claims, and test/user_library.sh one that Python calls. slow/user_claims.sh tries one that relies on ours, and has to be run by hand after a change to the proofs.
