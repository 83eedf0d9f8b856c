// In these examples each letter is a part, and a * is a gap.
fn name_of(letters: Str) -> List<Char> { letters.char_list() }

fn spelled(label: Label<Char>) -> Text {
  var letters = ""
  for piece in label.pieces {
    letters.push_char(if piece is :part(letter) { letter } else { '*' })
  }

  letters
}

fn label_from(letters: Str) -> Label<Char> {
  Label { pieces: letters.chars.map(c => if c == '*' { Piece.gap } else { Piece.part(c) }) }
}

// Takes names with spaces between them, and returns their labels in the same form.
fn labeled(words: Str, is_required: fn([Char], Int) -> Bool, from: End = :last) -> Text {
  names = words.words().map(name_of)
  labels = Labels.new(names, is_required, from)
  names.map(name => spelled(labels.label_of(name) else panic("no label"))).join(" ")
}

fn capitals(name: [Char], at: Int) -> Bool { name[at] is 'A'..='Z' }

test "names that differ in their required parts show nothing else" {
  expect labeled("abc abd e", last_part) == "*c *d e"
  expect labeled("aXb aYc", capitals) == "*X* *Y*"
}

test "names that look alike hide what they share" {
  expect labeled("raxyf rbxyf", last_part) == "*a*f *b*f"
  expect labeled("paxy pbxy", no_part) == "*a* *b*"
}

type Digit = Int where 0 <= it <= 2

// The claims let a name reveal any hidden part, and the model would share a mistake in the rule.
test "names of one length never show a part that they all share, unless it's required" (
  differences: List<(Digit, Digit, Digit)>,
  stretch: List<Digit>,
  from: End,
) {
  names = differences.map(((a, b, c)) => stretch + [a] + stretch + [b, c] + stretch)
  for entry in Labels.new(names, last_part, from).entries {
    for at in 0..entry.name.size - 1 {
      if entry.is_shown[at] { expect names.any(other => other[at] != entry.name[at]) }
    }
  }
}

test "a name stops revealing as soon as it stands alone" {
  expect labeled("raxf rbxf rcyf", last_part) == "*axf *bxf *yf"
}

test "a name that's the tail of another shows where it starts" {
  expect labeled("bxf abxf", last_part) == "b*f a*f"
  expect labeled("f af", last_part) == "f *f"
  expect labeled("a aa aaa", no_part) == "a a* *a*"
  expect labeled("axf aaxf", last_part) == "axf aa*f"
}

test "required parts show wherever they are, even if they're shared" {
  expect labeled("aRbcxSd aRbcySd", capitals) == "*R*xS* *R*yS*"
  expect labeled("rab rcb", first_part) == "ra* rc*"
}

test "the ready-made choices require just the part that they name" (name: List<Int>) {
  positions = List.filled_by(name.size, at => at)
  expect positions.filter(at => last_part(name, at)) == positions.last_items(1)
  expect positions.filter(at => first_part(name, at)) == positions.first_items(1)
  expect not positions.any(at => no_part(name, at))
}

test "either end can be tried first" {
  expect labeled("raxf rbyf", no_part, :last) == "*x* *y*"
  expect labeled("raxf rbyf", no_part, :first) == "*a* *b*"
  expect labeled("abc", no_part, :first) == "a*"
  expect labeled("rxb rxba", first_part, :first) == "r*b r*a"
}

test "a label is never just a gap" {
  expect labeled("abc", no_part) == "*c"
  expect labeled("abc aXc", capitals) == "*c *X*"
}

test "a name moves on from a label that another has settled on" {
  // Only the longest name requires its middle, which the next then reveals for itself.
  expect labeled("ppaqq rax rbx", (name, at) => name.size == 5 and at == 2) == "*a* *ax *b*"
}

test "adding a name can change other labels" {
  expect labeled("raf", last_part) == "*f"
  expect labeled("raf rbf", last_part) == "*af *bf"
}

test "a repeated name counts once" {
  expect labeled("raf raf", last_part) == "*f *f"
  expect Labels.new(["b", "a", "b"].map(name_of), last_part).entries.map(e => e.name)
    == [['a'], ['b']]
}

test "the set can be empty, and so can a name" {
  expect Labels<Char>.new([], last_part).entries.is_empty()

  labels = Labels.new(["", "ab"].map(name_of), no_part)
  expect labels.label_of([]) == label_from("")
  expect labels.resolve(label_from("")) == name_of("")
}

test "only the set's own names and labels are found" {
  labels = Labels.new(["raf", "rcf"].map(name_of), last_part)
  expect labels.resolve(label_from("*af")) == name_of("raf")
  expect labels.resolve(label_from(each("*f", "raf", "*bf", "*", ""))) is none
  expect labels.label_of(name_of(each("a", "rbf", "z", "af", ""))) is none
}

test "shorten answers in the order that it was asked, repeats included" {
  paths: List<Text> = ["b/src/x.c", "README", "a/src/x.c", "b/src/x.c"]
  expect shorten(paths, Style("/"), last_part) == ["b/…/x.c", "README", "a/…/x.c", "b/…/x.c"]
  expect shorten([], Style("/"), last_part).is_empty()
}

test "shorten keeps odd paths apart" {
  expect shorten(["/a/x", "a/x"], Style("/"), last_part) == ["/…/x", "a/x"]
  expect shorten(["/a/x", "a/x", "a//x"], Style("/"), last_part) == ["…/a/x", "a/x", "…//x"]
  expect shorten(["…/x", "a/b/x", "y", "a/y"], Style("/"), last_part)
    == [`"…"/x`, "…/b/x", "y", "…/y"]
  expect shorten(["", "/"], Style("/"), last_part) == [`""`, "…/"]
}

test "shorten gives two names the same text only if they're the same" (
  names: List<Text>,
  from: End,
) {
  texts = shorten(names, Style(each("/", "aa")), no_part, from)
  for i in 0..names.size {
    for j in 0..i { expect (texts[i] == texts[j]) == (names[i] == names[j]) }
  }
}

type Position = Int where 0 <= it <= 3

// Random text seldom has a separator or a gap mark in it, so these names are built from them.
table Mark  | text: Str {
  letter    | "a"
  separator | "::"
  half      | ":"
  gap       | "*"
  quote     | "\""
}

test "each answer of shorten reads back as the label of the name in that position" (
  spellings: List<List<Mark>>,
  required: Set<Position>,
  from: End,
) {
  style = Style("::", "*")
  names: List<Text> = spellings.map(marks => marks.map(mark => mark.text).join(""))
  texts = shorten(names, style, (_, at) => required.any(other => other == at), from)
  expect texts.size == names.size

  split_names = names.map(name => style.split(name))
  labels = Labels.new(split_names, (_, at) => required.any(other => other == at), from)
  for index, text in texts {
    label = style.parse(text)
    parts = labels.resolve(label) else panic("no name has this label")
    expect parts.join("::") == names[index]
    for at in required {
      if parts.get(at) is some(part) { expect label.pieces.has(:part(part)) }
    }
  }
}

test "shorten passes on the required parts and the end that it's given" {
  paths: List<Text> = ["r/a/x/f", "r/b/y/f"]
  expect shorten(paths, Style("/"), first_part, :first) == ["r/a/…", "r/b/…"]
  expect shorten(paths, Style("/"), first_part) == ["r/…/x/…", "r/…/y/…"]
}
