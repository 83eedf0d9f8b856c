// Labels names whose parts are tuples and records, which README.md offers as well as text.

import labels { End, Labels, Style, last_part }

data Step { kind: Text, id: Int }
Step is Ordered

test "tuples that share a field are different parts" {
  names: List<List<(Text, Int)>> = [
    [("site", 1), ("host", 7), ("disk", 0)],
    [("site", 1), ("host", 8), ("disk", 0)],
    [("site", 1), ("rack", 8), ("disk", 0)],
  ]

  found = Labels.new(names, last_part)
  label = found.label_of(names[1]) else panic("no label")
  expect label.pieces == [:gap, :part(("host", 8)), :part(("disk", 0))]
  expect found.resolve(label) == names[1][..]
  expect Style("/").format(label) == `…/("host", 8)/("disk", 0)`
}

test "a record is quoted if its text has the separator in it" {
  found = Labels.new([[Step { kind: "site", id: 1 }, Step { kind: "a/b", id: 0 }]], last_part)
  expect Style("/").format(found.entries[0].label) == `…/"Step { kind: ""a/b"", id: 0 }"`
}

type Digit = Int where 0 <= it <= 3

// Each field is shared by two digits, and the parts sort in a different order than the digits do.
fn as_tuple(digit: Digit) -> (Text, Int) { ("kind{digit % 2}", -(digit / 2)) }
fn as_record(digit: Digit) -> Step { Step { kind: "kind{digit % 2}", id: -(digit / 2) } }

// Returns which parts of each name are shown, and checks that its label resolves.
fn shown_parts<Part: Owned + Key + Copy + Ordered>(
  names: [List<Part>],
  from: End,
) -> List<List<Bool>> {
  found = Labels.new(names, last_part, from)
  names.map(name => {
    entry = found.entries.first_where(entry => entry.name == name) else panic("no entry")
    expect found.label_of(name) == entry.label
    expect found.resolve(entry.label) == name[..]
    copy entry.is_shown
  })
}

// model.tests checks the labels of integers.
test "tuples and records show the same parts as integers do" (names: List<List<Digit>>, from: End) {
  expected = shown_parts(names, from)
  expect shown_parts(names.map(name => name.map(as_tuple)), from) == expected
  expect shown_parts(names.map(name => name.map(as_record)), from) == expected
}
