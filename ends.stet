// Prints labels without the gaps at their ends, for a caller who asks for that.

must only panic explicitly

import ./clashes { all_differ, settle_clashes }
import ./entry { Entry }
import ./style {
  Style, Token, only_equal_labels_print_alike, printed, printed_reads_back, printed_whole, tokens,
}
import ./values { Label }
import ./wholes { is_other_name, marked_label_spells_no_other, spells_another }

// Returns what `shorten` answers for each entry. `names` has their names as they were given.
internal fn print_labels(
  entries: [Entry<Text>],
  names: [Text],
  style: Style,
  trim_ends: Bool,
) -> List<Text> {
  claim result.size == entries.size
  claim every at, entry in entries { is_print_of(result[at], entry.label, style, trim_ends) }
  claim if every j in 0..entries.size {
    every i in 0..j { entries[i].label != entries[j].label }
  } {
    all_differ(result)
  }

  claim every at, entry in entries { not spells_another(result[at], entry.name, names, style) }
  claim if trim_ends {
    every at, entry in entries {
      result[at] == printed_trimmed(style, entry.label)
        or spells_another(printed_trimmed(style, entry.label), entry.name, names, style)
        or any other in 0..entries.size {
          other != at
            and printed_trimmed(style, entries[other].label) == printed_trimmed(style, entry.label)
        }
    }
  }

  prove every a in entries {
    every b in entries {
      if printed(style, tokens(a.label)) == printed(style, tokens(b.label)) { a.label == b.label }
    }
  } by {
    // With their marks, the labels all print differently, so a name can always go back to its own.
    only_equal_labels_print_alike(style, a.label, b.label)
  }

  prove every a in entries {
    every b in entries {
      if printed(style, tokens(a.label)) == printed_trimmed(style, b.label) {
        printed_trimmed(style, a.label) == printed_trimmed(style, b.label)
      }
    }
  } by {
    trimmed_print_has_no_end_gaps(style, a.label, b)
  }

  prove every entry in entries {
    every name in names {
      if printed(style, tokens(entry.label)) == printed_whole(style, name) {
        entry.name == name.text_parts(style.separator)
      }
    }
  } by {
    marked_label_spells_no_other(style, entry, name)
  }

  marked = entries.map(entry => style.format(entry.label))
  if not trim_ends { return marked }

  known = Set.of(names)
  wanted = List.filled_by(entries.size, at => {
    text = style.format(trimmed(entries[at].label))
    if is_other_name(text, entries[at].name, known, style) { copy marked[at] } else { text }
  })

  // Labels such as "f" and "…/f" differ only in their end marks, so they have to keep them.
  settle_clashes(wanted, marked)
}

internal fn print_label(label: Label<Text>, style: Style, trim_ends: Bool) -> Text {
  claim is_print_of(result, label, style, trim_ends)

  if trim_ends { style.format(trimmed(label)) } else { style.format(label) }
}

// Returns the label without a gap at its start or its end.
internal fn trimmed(label: Label<Text>) -> Label<Text> {
  claim tokens(result) == without_end_gaps(tokens(label))

  var pieces = label.pieces[..]
  if pieces.first() is some(:gap) { pieces = pieces[1..] }
  if pieces.last() is some(:gap) { pieces = pieces[..pieces.size - 1] }
  Label { pieces }
}

// The claims above are written and proved with these.

// The text is the printed label, or with `trim_ends`, it may be that without its end marks.
pub spec fn is_print_of(text: [u8], label: Label<Text>, style: Style, trim_ends: Bool) -> Bool {
  text == printed(style, tokens(label)) or trim_ends and text == printed_trimmed(style, label)
}

pub spec fn printed_trimmed(style: Style, label: Label<Text>) -> [u8] {
  printed(style, without_end_gaps(tokens(label)))
}

pub spec fn without_end_gaps(all: [Token]) -> [Token] {
  start = if all.size > 0 and all[0] is :gap { 1 } else { 0 }
  end = if all.size > start and all[all.size - 1] is :gap { all.size - 1 } else { all.size }
  all[start..end]
}

// A name's label never has two gaps in a row, so trimming it again would change nothing.
proof fn trimmed_print_has_no_end_gaps(style: Style, label: Label<Text>, entry: Entry<Text>) {
  claim if printed(style, tokens(label)) == printed_trimmed(style, entry.label) {
    printed_trimmed(style, label) == printed_trimmed(style, entry.label)
  }

  printed_reads_back(style, tokens(label))
  printed_reads_back(style, without_end_gaps(tokens(entry.label)))
}
