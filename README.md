# labels

This package finds a short, distinct label for each of a set of paths, or of other names that have several parts. It hides what the names share, keeps the parts that you require, and resolves each label back to its name. It can also fit the labels to a width. Use it to title an editor's tabs, or to trim the names in a chart's legend.

Add it to a Stet program with `stet add DIR you/labels`, where DIR is this folder.

## Shortening names
`shorten` takes your names and returns a printed label for each, in the same order. This page calls those its *answers*.

```stet
import you/labels { Style, last_part }

fn main() {
  paths: List<Text> = ["shop/server/src/main.rs", "shop/client/src/main.rs", "shop/client/src/cart.rs"]
  for answer in labels.shorten(paths, Style("/"), last_part) { Console.print(answer) }
}
```
```text
…/server/…/main.rs
…/client/…/main.rs
…/cart.rs
```

- `Style("/")` gives the separator between parts. The gap mark, which stands for hidden parts, is `…` unless you give another, as in `Style(".", gap: "*")`. A part goes in double quotes if it could be misread, as in `"…"/"a/b"`.
- `last_part` says which parts must always show. You can also pass `first_part`, `no_part` or your own function, which is given a name's parts and a position.
- Parts are revealed from the last end of each name first, unless you pass `from: :first`.

Adding a name can change other labels. So call again when the set changes, and don't keep the old ones. demo/main.stet is a longer program to start from.

## Fitting titles to a width
`fit` takes what `shorten` does, and a width in a terminal's columns, where `…` takes one and `東` takes two. It returns a *title* for each name, and clips the middles out of long parts where it has to. With `fill: true`, it also uses spare room to show more of each name.

```stet
import you/labels { Style, last_part }

fn main() {
  paths: List<Text> = ["shop/server/src/main.rs", "shop/client/src/main.rs", "shop/client/src/cart.rs"]
  for width in [20, 17, 16] {
    titles = labels.fit(paths, Style("/"), last_part, width, fill: true)
    texts = titles.all.map(title => if title.is_too_wide { "{title.text} (too wide)" } else { title.text })
    Console.print(texts.join("  "))
    if titles.resolve("…/se…er/…/main.rs") is some(name) { Console.print("  the first is {name}") }
  }
}
```
```text
…/server/src/main.rs  …/client/src/main.rs  …/client/src/cart.rs
…/se…er/…/main.rs  …/cl…nt/…/main.rs  …/src/cart.rs
  the first is shop/server/src/main.rs
…/server/…/main.rs (too wide)  …/client/…/main.rs (too wide)  …/src/cart.rs
```

**A title can stay too wide,** as in the last line. It's then what `shorten` answers, with `is_too_wide` set. That happens if nothing fits, as when a required part is long, or if [what fits would be confused with another name](#titles).

Resolve a title with the `Titles` that it came from, since `style.parse` would read a clipped part as a whole one.

## Leaving off the end marks
With `trim_ends: true`, `shorten` and `fit` leave off a gap at the start or the end of each answer or title, along with its separator. A gap between two parts always stays. Filling and clipping get the room that the marks took.

```stet
import you/labels { Style, last_part }

fn main() {
  paths: List<Text> = ["shop/server/src/main.rs", "shop/client/src/main.rs", "shop/client/src/cart.rs"]
  Console.print(labels.shorten(paths, Style("/"), last_part, trim_ends: true).join("  "))

  titles = labels.fit(paths, Style("/"), last_part, 17, fill: true, trim_ends: true)
  Console.print(titles.all.map(title => title.text).join("  "))

  alike: List<Text> = ["index.md", "docs/index.md", "docs/faq.md"]
  Console.print(labels.shorten(alike, Style("/"), last_part, trim_ends: true).join("  "))
}
```
```text
server/…/main.rs  client/…/main.rs  cart.rs
server/…/main.rs  client/…/main.rs  src/cart.rs
index.md  …/index.md  faq.md
```

As the last line shows, [a name keeps its marks if it would be mistaken for another without them](#answers).

## Paths that start or end with a separator
A separator at either end makes an empty part, and a label may show nothing else. With `last_part`, `shop/docs/` can be labeled `…/`. With `first_part`, an absolute path can be labeled `/…`. With `trim_ends`, either answer is then `""`, which is a lone empty part in its quotes. To avoid that, require the last or the first part that isn't empty.

```stet
import you/labels { Style, first_part }

fn first_nonempty_part(name: [Text], at: Int) -> Bool {
  not name[at].is_empty() and name[..at].all(part => part.is_empty())
}

fn last_nonempty_part(name: [Text], at: Int) -> Bool {
  not name[at].is_empty() and name[at + 1..].all(part => part.is_empty())
}

fn main() {
  paths: List<Text> = ["/etc/hosts", "shop/docs/"]
  Console.print(labels.shorten(paths, Style("/"), first_part, trim_ends: true).join("  "))
  Console.print(labels.shorten(paths, Style("/"), first_nonempty_part, trim_ends: true).join("  "))
  Console.print(labels.shorten(paths, Style("/"), last_nonempty_part, trim_ends: true).join("  "))
}
```
```text
""  shop
etc  shop
hosts  docs
```

## Resolving labels, and parts of your own type
To resolve labels, or to use parts that aren't text, keep a `Labels`. A part can be text, an integer, a tuple of those, or a record that says `is Ordered`. A variant or an optional has no order, so turn it into one of those first.

```stet
import you/labels { Labels }

data Step { kind: Text, id: Int }
Step is Ordered

fn main() {
  site = Step { kind: "site", id: 1 }
  disk = Step { kind: "disk", id: 0 }
  names: List<List<Step>> = [
    [site, Step { kind: "host", id: 7 }, disk],
    [site, Step { kind: "host", id: 8 }, disk],
  ]

  found = Labels.new(names, (name, at) => name[at].kind == "disk")
  label = found.label_of(names[0]) else panic("it's in the set")
  words = label.pieces.map(piece => match piece {
    :part(step) => "{step.kind} {step.id}"
    :gap => "…"
  })

  Console.print(words.join(" > "))
  Console.print("{found.resolve(label) == names[0][..]}")
}
```
```text
… > host 7 > disk 0
true
```

A label isn't a wildcard pattern. Its gaps may fit other names too, and `resolve` looks for the exact label. So it won't find an answer that has lost its end marks, and neither `Labels` nor `Style` has a `trim_ends` option. Use `titles.resolve` for those, or the answer's position.

## The calls
| Call | What it does |
|-|-|
| `shorten(texts, style, is_required, from, trim_ends)` | Splits, labels and prints text names. |
| `fit(texts, style, is_required, width, from, fill, trim_ends)` | Does the same, and fits each to a width. It returns a `Titles`, and fails with `BadWidth` if the width is below 1. |
| `titles.all` | Has each name's title in the order given, with its `text` and `is_too_wide`. |
| `titles.resolve(text)` | Returns the whole name whose title is exactly this text, or none. |
| `Labels.new(names, is_required, from)` | Labels a set of names. A repeated name counts once. |
| `labels.label_of(name)` | Returns the name's label, or none if it isn't in the set. |
| `labels.resolve(label)` | Returns the name that has exactly this label, or none. |
| `labels.entries` | Has each `name` in ascending order, with its `label`, and `is_shown` for each part. |
| `Style(separator, gap)` | Says how labels print. It fails with `BadStyle` if the marks would be ambiguous. |
| `style.format(label)`, `style.parse(text)` | Print a label, and read it back with text for its parts. `parse` fails with `BadQuotes` if a quote is broken. |
| `style.split(text)` | Cuts a whole name into its parts. |

## How the texts are chosen
### Labels
Each name starts with only its required parts, and a gap for each stretch of the others. Then, in rounds:
1. A name whose label is unlike every other, and isn't just a gap, keeps it for good.
2. The others are grouped by label and lined up at the chosen end. Each reveals its nearest hidden part that the group doesn't share. If there's none, as when it's the tail of another name, it reveals its farthest: `b/x/f` and `a/b/x/f` become `b/…/f` and `a/…/f`.

So a label isn't always the shortest possible.

### Answers
An answer is the printed label. With `trim_ends` it loses its end marks, except in two cases:
- Names keep their marks if nothing else tells their labels apart. Otherwise two tabs could both read `index.md`.
- A name keeps them if it would otherwise be another name in the set, *printed whole*, which means all of its parts, quoted as usual. Beside `shop/api/views.py`, the label `…/shop/api/views.py` keeps its mark, or it would name the wrong file.

### Titles
Each name picks the first of these that fits, counting separators, gap marks and quotes. If none fits, it picks its answer.
1. **Filled**, if you asked. It reveals the longest run of its hidden parts that fits, starting from the end that's tried first.
2. **Its answer**, as `shorten` gives it with the same `trim_ends`.
3. **Clipped.** Each shown part that isn't required becomes its first k characters, the gap mark and its last k, wherever that prints narrower. k is the largest that fits, and at least 2. An accent stays with its letter. If the answer kept its end marks, so does the clip.

Then all the names take each of these steps at once, even if it leaves a title too wide:
1. A name whose pick is also another name's pick, or is another name printed whole, picks once more. This time a filled or clipped title keeps its end marks, which only matters with `trim_ends`. So at width 16, `backup-monday-full/db.sql` and `old/backup-friday-full/db.sql` give `back…full/db.sql` and `…/bac…ull/db.sql`.
2. A pick that's still another name printed whole becomes the answer.
3. Names with the same title all go back to their answers, until no two match. At width 16, `backup-monday-full/db.sql` and `backup-friday-full/db.sql` would both be `back…full/db.sql`, so both stay whole.

## How long it takes
For 200,000 paths, labeling takes about 1.5 seconds, `shorten` about 2.5 and `fit` about 3.

**To keep any one name from stalling a call, limit names to 2,000 bytes.** The slowest name of that size that we could build takes about 0.2 seconds, in any call and with any options. Longer names work too, and most are fast: a part of a million bytes takes about 0.1 seconds. But at worst, the time grows with the square of a name's size. Two names of 16,000 and 16,001 slashes take 4 seconds to label. Fitting can grow in the same way with unusual marks, such as a separator that can be part of an emoji.

**The times of a set's names add up,** so your own names can be slow too, if many are deep and alike. The 1,000 stacks of a recursion, each one call deeper than the last, take seconds to shorten.

## Releasing a program that uses it
Widths come from Stet's `unicode` library, so `stet release` gives any program that imports this package a licenses.txt to ship, for Unicode's tables.

If you release your own code as a library for another language, its `export fn`s can fail with `BadStyle`, `BadWidth` and `BadQuotes`, and can take or return an `End`, a `Label` or a `Title`. To pass a `Style`, a `Labels` or a `Titles`, keep it in a private field of your own type.

## What's proved
These hold for `Labels`, with any names, any choice of required parts and either end:
- Labeling ends without a panic. Every name gets a label, and resolving it returns that name.
- Different names never share a label, and no label is just a gap.
- A label is its name's shown parts in order, with one gap for each hidden stretch. Every required part is shown.
- A name starts with only its required parts, reveals one more in each round, and stops for good as soon as its label is unlike every other and isn't just a gap. So if the required parts are enough, nothing else shows.
- The order of the names, and repeats among them, make no difference.

These hold for `Style`:
- It refuses a separator or a gap mark that's empty or has a double quote. It also refuses a gap mark that contains the separator or runs into it, as `*:` does with `::`. It accepts all others.
- Different labels of text never print the same, and `parse` reads each back as it was. Labels of other parts print differently if their parts do.
- `parse` ends without a panic on any text. So does `split`, whose parts join back into the name.

These hold for `shorten` and `fit`, with any texts, style, required parts, end and options:
- Each ends without a panic. `fit` fails exactly when the width is below 1.
- Two answers, or two titles, are the same exactly when their names are.
- No answer or title is another name in the set, printed whole.
- Each answer is the printed label of the name in the same position. With `trim_ends`, it loses its end marks, unless they're all that tells its label from another name's, or it would be another name without them. It never loses a part, or a gap between two parts.
- Each title resolves to the name in the same position, and no other text resolves.
- A title is marked too wide exactly when `unicode.display_width` says that it's wider than the width, and then it's what `shorten` answers with the same `trim_ends`.
- A title has every part that the label shows, in order, and each required part is whole. Any other part may be clipped.

### Where the proofs stop
- They're checked for five part types: Text, Int, a tuple and two records (proved.stet). Other part types run the same code.
- They assume that `is_required` returns, and that its answer depends only on the name and the position. They also assume the claims of Stet's standard library, and that memory doesn't run out.
- Texts count as different if their bytes differ, even if they look the same, as the two ways of writing `é` do. Whether your own parts print differently is up to their type.

No rule rests on a check at run time.

## What's only tested
Tests cover these, and no proof does:
- Which part a name reveals next. That includes hiding shared parts, obeying `from`, and how short a label ends up. The tests compare it with a slow, simple version of the rules.
- Which title a name gets: that it's filled or clipped whenever it should be, how far, when it picks again, and that a clip keeps at least two whole characters at each end (the proof would allow none). The tests compare it with a slow version too, at every width.
- That with `fill`, a name that fits whole shows whole.
- That the order of the names, and repeats among them, make no difference to titles.
- With `trim_ends`, that a title which fits loses its end marks when it should, and that when labels differ only in their end marks, every one of them keeps its marks.
- `last_part`, `first_part` and `no_part`, and which reason is given for a refused style or width.
- The examples on this page, which test/readme.sh releases and runs, and large sets, which test/large.stet runs. It prints their times, and limits only those of a few awkward names.
- That your own project can be proved and released. test/user_parts.sh tries one that has no claims, and test/user_library.sh one that Python calls. slow/user_claims.sh tries one that relies on ours, and has to be run by hand after a change to the proofs.

## If you write proofs of your own
- Your `stet prove` repeats only the proofs that your claims rely on. It can't do that if your part type is a record that holds its own type.
- Your proof can't rely on `parse` undoing `format`. That rule is proved here, in proved.stet, but isn't one of the claims that your project is given.
- Your own function can `claim never panics` of these calls. But a module that says `must not panic` can't call `shorten`, `fit`, `Labels.new` or `labels.resolve`, since Stet doesn't use this package's claims for that line. `must only panic explicitly` works.
