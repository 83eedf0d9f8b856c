fn parts(texts: [Text]) -> Label<Text> { Label { pieces: texts.map(text => Piece.part(text)) } }

test "ordinary labels print plainly" {
  label = Label<Text> { pieces: [:gap, :part("web"), :gap, :part("main.rs")] }
  expect Style("/").format(label) == "…/web/…/main.rs"
  expect Style(" > ", "*").format(label) == "* > web > * > main.rs"
  expect Style("/").format(parts(["", "etc", "a \"b\"", ""])) == `/etc/a "b"/`
  expect Style(".").format(Label<Int> { pieces: [:gap, :part(17)] }) == "….17"
}

test "a part that could be misread is quoted" {
  expect Style("/").format(parts(["…", "a/b", `"c"`])) == `"…"/"a/b"/"""c"""`
  expect Style("::").format(parts(["a:", "b"])) == `"a:"::b`
  expect Style("::").format(parts(["a", ":b"])) == "a:::b"
}

test "no parts, one empty part and two empty parts all differ" {
  expect Style("/").format(parts([])) == ""
  expect Style("/").format(parts([""])) == `""`
  expect Style("/").format(parts(["", ""])) == "/"
}

test "marks that would make labels ambiguous are refused" {
  expect Style("") fails :empty_mark
  expect Style("/", "") fails :empty_mark
  expect Style(`"`) fails :quote_in_mark
  expect Style("/", `"`) fails :quote_in_mark
  expect Style(".", "...") fails :separator_in_gap
  expect Style("::", ":") fails :separator_in_gap
}

test "each refusal says what's wrong" {
  expect "{BadStyle.empty_mark}".contains("can't be empty")
  expect "{BadStyle.quote_in_mark}".contains("can't contain a double quote")
  expect "{BadStyle.separator_in_gap}".contains("can't contain the separator")
  expect "{BadQuotes {}}".contains("has to end with a quote")
}

test "broken quotes are refused, and needless ones aren't" {
  expect Style("/").parse(each(`"`, `"a`, `"a"b`, `a/"b""`, `"a/b`)) fails BadQuotes {}
  expect Style("/").parse(`"a"/b`) == parts(["a", "b"])
}

// If every label reads back as itself, no two of them print the same.
test "any label reads back, in any style that's allowed" (
  label: Label<Text>,
  separator: Text,
  gap: Text,
) {
  style = Style(separator, gap) catch _ { Style("/") }
  expect style.parse(style.format(label)) == label
}

test "every short label of awkward parts reads back" {
  (separator, gap) = each((":", "*"), ("::", "*"), (":*:", "**"), ("*:", "*"), ("…", ":"))
  style = Style(separator, gap)
  marks: List<Text> = ["", ":", "*", `"`, "…"]
  texts = Set.of(marks.flat_map(a => marks.map(b => a + b))).keys()
  pieces = texts.map(text => Piece.part(text)) + [Piece<Text>.gap]
  for a in pieces {
    for b in pieces {
      for c in pieces {
        label = Label<Text> { pieces: [a, b, c] }
        for size in 0..=3 {
          start = Label<Text> { pieces: label.pieces[..size] }
          expect style.parse(style.format(start)) == start
        }
      }
    }
  }
}

test "any text is either refused or read as a label that prints and reads back" (text: Text) {
  style = Style("/")
  label = style.parse(text) catch _ { return }
  expect style.parse(style.format(label)) == label
}
