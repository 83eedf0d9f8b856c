// The rules that compare several calls, as a caller sees them. A rule about one call is a claim on
// that function, and this file has it proved for any required parts and for each kind of part. It's
// only here for its proofs. README.md says which rules are proved, and which are only tested.

import ./ends { without_end_gaps }
import ./label { abbreviation }
import ./labels { End, Entry, Label, Labels, Piece, Titles, fit, shorten, sorted_distinct }
import ./rounds { Rounds, leads_to, stands_alone }
import ./style { Style, only_equal_labels_print_alike, printed_reads_back, read_label, tokens }

// A generic function is proved only for the functions that it's given. Any choice of required parts
// can be written as a table of names and positions, so this one stands for them all.
pub type Required<Part: Owned + Key> = Set<(List<Part>, Int)>

pub fn label_all<Part: Owned + Key + Copy + Ordered>(
  names: [List<Part>],
  required: Required<Part>,
  from: End,
) -> Labels<Part> {
  claim never panics
  claim terminates

  // A name starts with just its required parts, and stops revealing as soon as it stands alone.
  claim any past: Rounds<Part> {
    starts_bare(past.first, required) and leads_to(past.first, past.starts, result.entries)
  }

  Labels.new(names, (name, at) => required.has((copy name, at)), from)
}

pub proof fn labels_resolve_to_their_names<Part: Owned + Key + Copy + Ordered>(
  names: [List<Part>],
  required: Required<Part>,
  from: End,
  name: List<Part>,
) {
  require names.has(name)
  claim if label_all(names, required, from) returns found {
    found.label_of(name) is some(label) and found.resolve(label) == name[..]
  }
}

pub proof fn labels_are_distinct<Part: Owned + Key + Copy + Ordered>(
  names: [List<Part>],
  required: Required<Part>,
  from: End,
  a: List<Part>,
  b: List<Part>,
) {
  require names.has(a), names.has(b), a != b
  claim if label_all(names, required, from) returns found { found.label_of(a) != found.label_of(b) }
}

pub proof fn required_parts_survive<Part: Owned + Key + Copy + Ordered>(
  names: [List<Part>],
  required: Required<Part>,
  from: End,
  name: List<Part>,
  at: Size,
) {
  require names.has(name), at < name.size, required.has((name, at))
  claim if label_all(names, required, from) returns found {
    found.label_of(name) is some(label) and label.pieces.has(:part(name[at]))
  }
}

pub proof fn no_label_is_just_a_gap<Part: Owned + Key + Copy + Ordered>(
  names: [List<Part>],
  required: Required<Part>,
  from: End,
  name: List<Part>,
) {
  require names.has(name)
  claim if label_all(names, required, from) returns found {
    found.label_of(name) is some(label) and label.pieces != [:gap]
  }
}

// This follows from the rounds, but doesn't depend on how rounds.stet describes them.
pub proof fn nothing_is_added_to_required_parts_that_suffice<Part: Owned + Key + Copy + Ordered>(
  names: [List<Part>],
  required: Required<Part>,
  from: End,
  name: List<Part>,
) {
  require names.has(name), bare_label(name, required) != [:gap]
  require every other in names {
    other == name or bare_label(other, required) != bare_label(name, required)
  }

  claim if label_all(names, required, from) returns found {
    found.label_of(name) is some(label) and label.pieces == bare_label(name, required)
  }

  if label_all(names, required, from) returns found {
    prove every past: Rounds<Part> {
      if starts_bare(past.first, required) and leads_to(past.first, past.starts, found.entries) {
        every entry in found.entries {
          if entry.name == name { entry.label.pieces == bare_label(name, required) }
        }
      }
    } by {
      bare_label_is_kept(past, found, required, name)
    }
  }
}

pub proof fn order_and_repeats_are_ignored<Part: Owned + Key + Copy + Ordered>(
  a: [List<Part>],
  b: [List<Part>],
  required: Required<Part>,
  from: End,
) {
  require (every name in a { b.has(name) }), (every name in b { a.has(name) })
  claim identical(label_all(a, required, from), label_all(b, required, from))

  same_members_sorted(sorted_distinct(a), sorted_distinct(b), (x, y) => x < y)
}

pub proof fn different_labels_print_differently(style: Style, a: Label<Text>, b: Label<Text>) {
  require a != b
  claim style.format(a) != style.format(b)

  only_equal_labels_print_alike(style, a, b)
}

pub proof fn labels_print_differently_if_parts_do<Part: Owned + Equal + Shown>(
  style: Style,
  a: Label<Part>,
  b: Label<Part>,
) {
  spec parts_print_differently = every at in 0..min(a.pieces.size, b.pieces.size) {
    if a.pieces[at] is :part(x) and b.pieces[at] is :part(y) and x != y { "{x}" != "{y}" }
  }

  claim if a != b and parts_print_differently { style.format(a) != style.format(b) }

  // Equal texts would read back alike.
  printed_reads_back(style, tokens(a))
  printed_reads_back(style, tokens(b))
}

pub proof fn printed_labels_read_back(style: Style, label: Label<Text>) {
  claim style.parse(style.format(label)) == label

  printed_reads_back(style, tokens(label))
}

// This has `shorten`'s own claims proved for any choice of required parts.
pub fn shorten_all(
  names: [Text],
  style: Style,
  required: Required<Text>,
  from: End,
  trim_ends: Bool,
) -> List<Text> {
  claim never panics
  claim terminates

  shorten(names, style, (name, at) => required.has((copy name, at)), from, trim_ends)
}

// And this does the same for `fit`.
pub fn fit_all(
  names: [Text],
  style: Style,
  required: Required<Text>,
  width: Int,
  from: End,
  fill: Bool,
  trim_ends: Bool,
) -> Titles {
  claim never panics
  claim terminates

  fit(names, style, (name, at) => required.has((copy name, at)), width, from, fill, trim_ends)
}

// `trim_ends` takes away nothing but a gap at the very start, and one at the very end.
pub proof fn trimming_keeps_parts_and_the_gaps_between(
  names: [Text],
  style: Style,
  required: Required<Text>,
  from: End,
  at: Size,
) {
  require at < names.size
  claim if shorten_all(names, style, required, from, false) returns marked
      and shorten_all(names, style, required, from, true) returns answers {
    read_label(style, marked[at]) returns before
      and read_label(style, answers[at]) returns after
      and (before == after
        or before == [:gap] + after
        or before == after + [:gap]
        or before == [:gap] + after + [:gap])
  }

  if label_all(names.map(name => style.split(name)), required, from) returns found
      and found.label_of(style.split(names[at])) is some(label) {
    // The answer is the label either with its end gaps or without, and both read back as they were.
    printed_reads_back(style, tokens(label))
    printed_reads_back(style, without_end_gaps(tokens(label)))
  }
}

// A generic function or rule is proved only for the types that it's used with, or else just for
// Int. So this uses each of them with each kind of part that README.md offers.

pub data Step { kind: Text, id: Int }
Step is Ordered

// A user who relies on our claims proves them again, and that's harder for a type like this.
pub data Nested { rank: u8, tags: List<Text>, is_open: Bool, step: Step, cells: List<List<Int>> }
Nested is Ordered

pub fn use_each_kind_of_part(
  style: Style,
  text: Text,
  number: Int,
  tuple: (Text, Int),
  record: Step,
  nested: Nested,
) {
  use_parts(style, [text], [])
  use_parts(style, [number], [])
  use_parts(style, [tuple], [])
  use_parts(style, [record], [])
  use_parts(style, [nested], [])
}

// A new rule has to be added here too.
fn use_parts<Part: Owned + Key + Copy + Ordered + Shown>(
  style: Style,
  a: List<Part>,
  b: List<Part>,
) {
  names: List<List<Part>> = [a, b]
  required = Required<Part>.of([(a, 0)])
  found = label_all(names, required, :last)
  label = found.label_of(a) else return
  other = found.label_of(b) else return
  _ = found.resolve(label)
  _ = style.format(label)

  // Nothing here needs these, but without them the rules wouldn't be proved for this type.
  proof {
    labels_resolve_to_their_names(names, required, :last, a)
    if a != b { labels_are_distinct(names, required, :last, a, b) }
    if a.size > 0 and required.has((a, 0)) { required_parts_survive(names, required, :last, a, 0) }
    no_label_is_just_a_gap(names, required, :last, a)
    if bare_label(a, required) != [:gap] {
      nothing_is_added_to_required_parts_that_suffice([a], required, :last, a)
    }

    order_and_repeats_are_ignored(names, names, required, :last)
    labels_print_differently_if_parts_do(style, label, other)
  }
}

// The rules above are written and proved with these.

// The label that a name would have if only its required parts showed.
pub spec fn bare_label<Part: Owned + Key + Copy + Ordered>(
  name: List<Part>,
  required: Required<Part>,
) -> [Piece<Part>] {
  abbreviation(name, range_list(0, name.size).map(at => required.has((name, at))), name.size)
}

pub spec fn starts_bare<Part: Owned + Key + Copy + Ordered>(
  first: [Entry<Part>],
  required: Required<Part>,
) -> Bool {
  every entry in first {
    every at in 0..entry.name.size { entry.is_shown[at] == required.has((entry.name, at)) }
  }
}

proof fn bare_label_is_kept<Part: Owned + Key + Copy + Ordered>(
  past: Rounds<Part>,
  found: Labels<Part>,
  required: Required<Part>,
  name: List<Part>,
) {
  require starts_bare(past.first, required), leads_to(past.first, past.starts, found.entries)
  require bare_label(name, required) != [:gap]
  require every entry in found.entries {
    entry.name == name or bare_label(entry.name, required) != bare_label(name, required)
  }

  claim every entry in found.entries {
    if entry.name == name { entry.label.pieces == bare_label(name, required) }
  }

  prove every entry in past.first { entry.label.pieces == bare_label(entry.name, required) } by {
    prove entry.is_shown == range_list(0, entry.name.size).map(at => required.has((entry.name, at)))
  }

  prove every index in 0..found.entries.size {
    if found.entries[index].name == name { stands_alone(past.first, index) }
  } by {
    prove past.first[index].label.pieces == bare_label(name, required)
    prove every other in 0..found.entries.size {
      other == index or found.entries[other].name != name
    }

    prove every other in 0..found.entries.size {
      other == index or past.first[other].label.pieces != bare_label(name, required)
    }
  }
}
