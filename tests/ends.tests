// Examples of leaving the gap marks off the ends, and a slow model of which answers keep them.

import labels { End, Label, Piece, Style, first_part, fit, last_part, no_part, shorten }
import ./examples { fitted, metrics, shop, spelled }

fn shortened(paths: [Text]) -> List<Text> { shorten(paths, Style("/"), last_part, trim_ends: true) }

fn both_ends(name: [Text], at: Int) -> Bool { first_part(name, at) or last_part(name, at) }

test "a gap at the start is left off, and a repeated name doesn't clash with itself" {
  expect shortened(shop + shop[..1])
    == ["server/…/main.rs", "client/…/main.rs", "cart.rs", "server/…/main.rs"]
  expect shortened(["a/f", "a/f"]) == ["f", "f"]
  expect shortened([]).is_empty()
}

test "the end marks stay unless I ask" {
  expect shorten(shop, Style("/"), last_part)
    == ["…/server/…/main.rs", "…/client/…/main.rs", "…/cart.rs"]
}

test "a gap at the end is left off too" {
  expect shorten(metrics, Style(".", "*"), no_part, :first, trim_ends: true)
    == ["eu", "us.checkout", "us.search"]
}

test "what's left is quoted as usual, and a part that looks like the gap mark stays" {
  expect shortened(["shop/docs/", "shop/…", "shop/…notes", "Makefile"])
    == [`""`, `"…"`, "…notes", "Makefile"]
}

test "a gap between two parts stays, even if one is empty" {
  expect shorten(["/etc/ssh/config", "shop/src/cart.rs"], Style("/"), both_ends, trim_ends: true)
    == ["/…/config", "shop/…/cart.rs"]
  expect shorten(["shop/docs/"], Style("/"), both_ends, trim_ends: true) == ["shop/…/"]
}

test "an absolute path's answer can be just the empty part before its first separator" {
  paths: List<Text> = ["/etc/hosts", "notes/todo.md"]
  expect shorten(paths, Style("/"), first_part, trim_ends: true) == [`""`, "notes"]
  expect shorten(paths, Style("/"), first_part) == ["/…", "notes/…"]
}

test "the stacks of a recursion show whole, except for the deepest" {
  stacks = List.filled_by(4, depth => "main" + ";walk".repeat(depth + 1))
  expect shorten(stacks, Style(";"), last_part, trim_ends: true)
    == ["main;walk", "main;walk;walk", "main;walk;walk;walk", "walk;walk;walk;walk"]
}

test "parts that look the same are different if their bytes are" {
  expect shortened(["a/caf\u{e9}.md", "b/cafe\u{301}.md"]) == ["caf\u{e9}.md", "cafe\u{301}.md"]
}

test "names that differ only in their end marks keep them, and the others don't" {
  expect shortened(["main.rs", "src/main.rs", "src/cart.rs"]) == ["main.rs", "…/main.rs", "cart.rs"]
  expect shortened(["", "/"]) == [`""`, "…/"]

  paths: List<Text> = ["a/X", "X/a", "a/X/a", "a/Y/a"]
  expect shorten(paths, Style("/"), (name, at) => name[at] != "a", trim_ends: true)
    == ["…/X", "X/…", "…/X/…", "Y"]
}

const views: List<Text> = [
  "shop/shop/api/views.py",
  "shop/api/views.py",
  "shop/shop/admin/views.py",
]

test "a name keeps its end marks if it would be another name without them" {
  expect shorten(views, Style("/"), last_part, :first, trim_ends: true)
    == ["…/shop/api/views.py", "api/views.py", "shop/admin/views.py"]
}

test "an answer is compared with other names as they print, quotes and all" {
  paths: List<Text> = ["shop/shop/…/views.py", "shop/…/views.py", "shop/shop/admin/views.py"]
  expect shorten(paths, Style("/"), last_part, :first, trim_ends: true)
    == [`…/shop/"…"/views.py`, `"…"/views.py`, "shop/admin/views.py"]
}

test "a title is measured without its end marks, and resolves by its exact text" {
  titles = fit(shop, Style("/"), last_part, 16, trim_ends: true)
  expect spelled(titles) == ["server/…/main.rs", "client/…/main.rs", "cart.rs"]
  expect titles.resolve("cart.rs") == "shop/client/src/cart.rs"
  expect titles.resolve("…/cart.rs") is none
}

test "clipping gets the room that the marks took, and a title that's too wide has none either" {
  expect fitted(shop, 15, trim_ends: true) == ["se…er/…/main.rs", "cl…nt/…/main.rs", "cart.rs"]
  expect fitted(shop, 14, trim_ends: true)
    == ["server/…/main.rs (too wide)", "client/…/main.rs (too wide)", "cart.rs"]
}

test "filling gets that room too, from either end" {
  expect fitted(shop, 18, fill: true, trim_ends: true)
    == ["server/src/main.rs", "client/src/main.rs", "client/src/cart.rs"]
  expect fitted(shop, 17, fill: true, trim_ends: true)
    == ["server/…/main.rs", "client/…/main.rs", "src/cart.rs"]
  expect spelled(fit(metrics, Style(".", "*"), no_part, 16, :first, fill: true, trim_ends: true))
    == ["prod.eu.checkout", "prod.us.checkout", "prod.us.search"]
}

test "a lone empty part is measured with its quotes" {
  expect fitted(["shop/docs/"], 2, trim_ends: true) == [`""`]
  expect fitted(["shop/docs/"], 1, trim_ends: true) == [`"" (too wide)`]
}

test "a label that keeps its end marks is measured and clipped with them, but filled without" {
  paths: List<Text> = ["server/main.rs", "shop/server/main.rs", "client/main.rs"]
  expect fitted(paths, 16, trim_ends: true)
    == ["server/main.rs", "…/server/main.rs", "client/main.rs"]
  expect fitted(paths, 15, trim_ends: true)
    == ["server/main.rs", "…/se…er/main.rs", "client/main.rs"]
  expect fitted(paths, 13, trim_ends: true)
    == ["se…er/main.rs", "…/server/main.rs (too wide)", "cl…nt/main.rs"]
  expect fitted(["f", "a/b/f"], 3, fill: true, trim_ends: true) == ["f", "b/f"]
}

test "a title keeps the end marks that tell it from another's, even if it's too wide" {
  paths: List<Text> = ["src/lib.rs", "core/tests/lib.rs", "core/src/lib.rs"]
  expect fitted(paths, 12, trim_ends: true) == ["src/lib.rs", "tests/lib.rs", "…/src/lib.rs"]
  expect fitted(paths, 11, trim_ends: true)
    == ["src/lib.rs", "tests/lib.rs (too wide)", "…/src/lib.rs (too wide)"]
}

test "a title keeps the end marks that stop it from being another name, even if it's too wide" {
  titles = fit(views, Style("/"), last_part, 19, :first, trim_ends: true)
  expect spelled(titles) == ["…/shop/api/views.py", "api/views.py", "shop/admin/views.py"]
  expect titles.resolve("shop/api/views.py") is none
  expect spelled(fit(views, Style("/"), last_part, 18, :first, trim_ends: true))
    == ["…/shop/api/views.py (too wide)", "api/views.py", "shop/admin/views.py (too wide)"]
}

fn first_or_third(name: [Text], at: Int) -> Bool {
  at == if name.size < 3 { 0 } else { 2 }
}

test "a name doesn't fill to another name, which shows whole" {
  // The labels are "b/…" and "…/f", and both would fill to "b/f".
  paths: List<Text> = ["b/f", "a/b/f"]
  titles = fit(paths, Style("/"), first_or_third, 3, fill: true, trim_ends: true)
  expect spelled(titles) == ["b/f", "f"]
  expect titles.resolve("b/f") == "b/f"
}

test "a name that would fill to another name picks again, with its end marks" {
  paths: List<Text> = ["backend/v1/api.md", "old/backend/v1/api.md", "old/web/v1/api.md"]
  expect fitted(paths, 16, fill: true, trim_ends: true)[1] == "…/ba…nd/…/api.md"

  (width, second) =
    each((17, "…/ba…nd/…/api.md"), (18, "…/backend/…/api.md"), (19, "…/backend/v1/api.md"))
  expect fitted(paths, width, fill: true, trim_ends: true)
    == ["backend/v1/api.md", second, "old/web/v1/api.md"]
}

test "a name that would fill to another name from the first end takes its label, until more fits" {
  names: List<Text> = ["prod.eu.cpu", "prod.eu.cpu.user.max", "prod.us.cpu"]
  (width, second) = each((11, "eu.*.user"), (13, "eu.*.user"), (16, "prod.eu.cpu.user"))
  expect spelled(fit(names, Style(".", "*"), no_part, width, :first, fill: true, trim_ends: true))
    == ["prod.eu.cpu", second, "prod.us.cpu"]
}

test "a repeated name is no reason to pick again" {
  friday = "old/backup-friday-full/db.sql"
  paths: List<Text> = [friday, "old/new/db.sql", friday]
  expect fitted(paths, 16, trim_ends: true)
    == ["back…full/db.sql", "new/db.sql", "back…full/db.sql"]
  expect fitted(paths + ["backup-monday-full/db.sql"], 16, trim_ends: true)
    == ["…/bac…ull/db.sql", "new/db.sql", "…/bac…ull/db.sql", "back…full/db.sql"]
}

test "names that clip alike without their end marks pick again, with them" {
  paths: List<Text> = [
    "backup-monday-full/db.sql",
    "old/backup-friday-full/db.sql",
    "old/backup-monday-diff/db.sql",
  ]

  expect fitted(paths, 16, trim_ends: true)
    == ["back…full/db.sql", "…/bac…ull/db.sql", "back…diff/db.sql"]
  expect fitted(paths[..2], 16, trim_ends: true) == ["back…full/db.sql", "…/bac…ull/db.sql"]
}

test "names that clip alike with their end marks too go back to their labels, without them" {
  expect fitted(
    ["old/backup-monday-full/db.sql", "old/backup-friday-full/db.sql"],
    16,
    trim_ends: true,
  ) == ["backup-monday-full/db.sql (too wide)", "backup-friday-full/db.sql (too wide)"]
}

// A slow model of leaving off the end marks: a gap stays only between two parts.
fn inner_pieces(pieces: [Piece<Text>]) -> List<Piece<Text>> {
  positions = List.filled_by(pieces.size, at => at).filter(at => {
    pieces[..at + 1].any(piece => piece is :part(_))
      and pieces[at..].any(piece => piece is :part(_))
  })

  positions.map(at => copy pieces[at])
}

// With so few parts, labels often differ only in their end marks.
table Word | text: Str {
  letter   | "a"
  empty    | ""
  gap      | "*"
  half     | ":"
}

type Position = Int where 0 <= it <= 3

test "each answer loses just its end marks, unless it would be another name or another's answer" (
  spellings: List<List<Word>>,
  required: Set<Position>,
  from: End,
) {
  style = Style("::", "*")
  names: List<Text> = spellings.map(words => words.map(word => word.text).join("::"))
  marked = shorten(names, style, (_, at) => required.any(other => other == at), from)
  wanted =
    marked.map(text => style.format(Label { pieces: inner_pieces(style.parse(text).pieces) }))

  wholes = names.map(name => style.format(Label {
    pieces: style.split(name).map(part => Piece.part(part)),
  }))

  answers = shorten(names, style, (_, at) => required.any(other => other == at), from, true)
  expect answers.size == names.size
  expect Set.of(answers).size == Set.of(names).size
  for at, answer in answers {
    rivals = List.filled_by(names.size, other => other).filter(other => names[other] != names[at])
    clashes = rivals.any(other => wanted[other] == wanted[at] or wholes[other] == wanted[at])
    expect answer == if clashes { marked[at] } else { wanted[at] }
  }
}
