// The rules in NOTES.md, as a caller sees them. This file is only here for its proofs.

import ./labels { End, Label, Labels, sorted_distinct }

pub type Name = List<Text>

// A generic function is proved only for the functions that it's given. Any choice of required parts
// can be written as a table of names and positions, so this one stands for them all.
pub type Required = Set<(Name, Int)>

pub fn label_all(names: [Name], required: Required, from: End) -> Labels<Text> {
  claim never panics
  claim terminates

  Labels.new(names, (name, at) => required.has((copy name, at)), from)
}

pub proof fn labels_resolve_to_their_names(
  names: [Name],
  required: Required,
  from: End,
  name: Name,
) {
  require names.has(name)
  claim if label_all(names, required, from) returns found {
    found.label_of(name) is some(label) and found.resolve(label) == name[..]
  }
}

pub proof fn labels_are_distinct(names: [Name], required: Required, from: End, a: Name, b: Name) {
  require names.has(a), names.has(b), a != b
  claim if label_all(names, required, from) returns found { found.label_of(a) != found.label_of(b) }
}

pub proof fn required_parts_survive(
  names: [Name],
  required: Required,
  from: End,
  name: Name,
  at: Size,
) {
  require names.has(name), at < name.size, required.has((name, at))
  claim if label_all(names, required, from) returns found {
    found.label_of(name) is some(label) and label.pieces.has(:part(name[at]))
  }
}

pub proof fn no_label_is_just_a_gap(names: [Name], required: Required, from: End, name: Name) {
  require names.has(name)
  claim if label_all(names, required, from) returns found {
    found.label_of(name) is some(label) and label.pieces != [:gap]
  }
}

pub proof fn order_and_repeats_are_ignored(a: [Name], b: [Name], required: Required, from: End) {
  require (every name in a { b.has(name) }), (every name in b { a.has(name) })
  claim identical(label_all(a, required, from), label_all(b, required, from))

  same_members_sorted(sorted_distinct(a), sorted_distinct(b), (x, y) => x < y)
}
