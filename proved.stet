// The rules in NOTES.md, as a caller sees them. This file is only here for its proofs.

import ./label { abbreviation }
import ./labels { End, Entry, Label, Labels, Piece, shorten, sorted_distinct }
import ./rounds { Rounds, leads_to, stands_alone }
import ./style {
  Style, only_equal_labels_print_alike, printed_reads_back, tokens, tokens_decide_label,
}

pub type Name = List<Text>

// A generic function is proved only for the functions that it's given. Any choice of required parts
// can be written as a table of names and positions, so this one stands for them all.
pub type Required = Set<(Name, Int)>

pub fn label_all(names: [Name], required: Required, from: End) -> Labels<Text> {
  claim never panics
  claim terminates

  // A name starts with just its required parts, and stops revealing as soon as it stands alone.
  claim any past: Rounds<Text> {
    starts_bare(past.first, required) and leads_to(past.first, past.starts, result.entries)
  }

  Labels.new(names, (name, at) => required.has((copy name, at)), from)
}

pub proof fn labels_resolve_to_their_names(
  names: [Name],
  required: Required,
  from: End,
  name: Name,
) {
  require names.has(name)
  claim if label_all(names, required, from) returns found {
    found.label_of(name) is some(label) and found.resolve(label) == name[..]
  }
}

pub proof fn labels_are_distinct(names: [Name], required: Required, from: End, a: Name, b: Name) {
  require names.has(a), names.has(b), a != b
  claim if label_all(names, required, from) returns found { found.label_of(a) != found.label_of(b) }
}

pub proof fn required_parts_survive(
  names: [Name],
  required: Required,
  from: End,
  name: Name,
  at: Size,
) {
  require names.has(name), at < name.size, required.has((name, at))
  claim if label_all(names, required, from) returns found {
    found.label_of(name) is some(label) and label.pieces.has(:part(name[at]))
  }
}

pub proof fn no_label_is_just_a_gap(names: [Name], required: Required, from: End, name: Name) {
  require names.has(name)
  claim if label_all(names, required, from) returns found {
    found.label_of(name) is some(label) and label.pieces != [:gap]
  }
}

// This follows from the rounds, but doesn't depend on how rounds.stet describes them.
pub proof fn nothing_is_added_to_required_parts_that_suffice(
  names: [Name],
  required: Required,
  from: End,
  name: Name,
) {
  require names.has(name), bare_label(name, required) != [:gap]
  require every other in names {
    other == name or bare_label(other, required) != bare_label(name, required)
  }

  claim if label_all(names, required, from) returns found {
    found.label_of(name) is some(label) and label.pieces == bare_label(name, required)
  }

  if label_all(names, required, from) returns found {
    prove every past: Rounds<Text> {
      if starts_bare(past.first, required) and leads_to(past.first, past.starts, found.entries) {
        every entry in found.entries {
          if entry.name == name { entry.label.pieces == bare_label(name, required) }
        }
      }
    } by {
      bare_label_is_kept(past, found, required, name)
    }
  }
}

pub proof fn order_and_repeats_are_ignored(a: [Name], b: [Name], required: Required, from: End) {
  require (every name in a { b.has(name) }), (every name in b { a.has(name) })
  claim identical(label_all(a, required, from), label_all(b, required, from))

  same_members_sorted(sorted_distinct(a), sorted_distinct(b), (x, y) => x < y)
}

pub proof fn different_labels_print_differently(style: Style, a: Label<Text>, b: Label<Text>) {
  require a != b
  claim style.format(a) != style.format(b)

  only_equal_labels_print_alike(style, a, b)
}

pub proof fn printed_labels_read_back(style: Style, label: Label<Text>) {
  claim style.parse(style.format(label)) == label

  printed_reads_back(style, tokens(label))
  prove every other: Label<Text> {
    if tokens(other) == tokens(label) { other == label }
  } by {
    tokens_decide_label(other, label)
  }
}

// This has `shorten`'s own claims proved for any choice of required parts.
pub fn shorten_all(names: [Text], style: Style, required: Required, from: End) -> List<Text> {
  claim never panics
  claim terminates

  shorten(names, style, (name, at) => required.has((copy name, at)), from)
}

// The rules above are written and proved with these.

// The label that a name would have if only its required parts showed.
pub spec fn bare_label(name: Name, required: Required) -> [Piece<Text>] {
  abbreviation(name, range_list(0, name.size).map(at => required.has((name, at))), name.size)
}

pub spec fn starts_bare(first: [Entry<Text>], required: Required) -> Bool {
  every entry in first {
    every at in 0..entry.name.size { entry.is_shown[at] == required.has((entry.name, at)) }
  }
}

proof fn bare_label_is_kept(
  past: Rounds<Text>,
  found: Labels<Text>,
  required: Required,
  name: Name,
) {
  require starts_bare(past.first, required), leads_to(past.first, past.starts, found.entries)
  require bare_label(name, required) != [:gap]
  require every entry in found.entries {
    entry.name == name or bare_label(entry.name, required) != bare_label(name, required)
  }

  claim every entry in found.entries {
    if entry.name == name { entry.label.pieces == bare_label(name, required) }
  }

  prove every entry in past.first { entry.label.pieces == bare_label(entry.name, required) } by {
    prove entry.is_shown == range_list(0, entry.name.size).map(at => required.has((entry.name, at)))
  }

  prove every index in 0..found.entries.size {
    if found.entries[index].name == name { stands_alone(past.first, index) }
  } by {
    prove past.first[index].label.pieces == bare_label(name, required)
    prove every other in 0..found.entries.size {
      other == index or found.entries[other].name != name
    }

    prove every other in 0..found.entries.size {
      other == index or past.first[other].label.pieces != bare_label(name, required)
    }
  }
}
