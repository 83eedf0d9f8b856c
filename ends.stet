// Prints a label with or without its end marks, which are the gaps at its start and its end.

must only panic explicitly

import ./style { Style, Token, printed, tokens }
import ./values { Label }

// How one text is printed. `trim_ends` is what the caller asked for, and some texts keep their
// marks in spite of it.
internal type EndMarks = kept | left_off

internal fn print_label(label: Label<Text>, style: Style, end_marks: EndMarks) -> Text {
  claim is_print_of(result, label, style, end_marks is :left_off)
  claim if end_marks is :left_off { result == printed_trimmed(style, label) }

  match end_marks {
    :kept => style.format(label)
    :left_off => style.format(trimmed(label))
  }
}

// Returns the label without a gap at its start or its end.
internal fn trimmed(label: Label<Text>) -> Label<Text> {
  claim tokens(result) == without_end_gaps(tokens(label))

  var pieces = label.pieces[..]
  if pieces.first() is some(:gap) { pieces = pieces[1..] }
  if pieces.last() is some(:gap) { pieces = pieces[..pieces.size - 1] }
  Label { pieces }
}

// The claims above are written and proved with these.

// The text is the printed label, or with `trim_ends`, it may be that without its end marks.
pub spec fn is_print_of(text: [u8], label: Label<Text>, style: Style, trim_ends: Bool) -> Bool {
  text == printed(style, tokens(label)) or trim_ends and text == printed_trimmed(style, label)
}

pub spec fn printed_trimmed(style: Style, label: Label<Text>) -> [u8] {
  printed(style, without_end_gaps(tokens(label)))
}

pub spec fn without_end_gaps(all: [Token]) -> [Token] {
  start = if all.size > 0 and all[0] is :gap { 1 } else { 0 }
  end = if all.size > start and all[all.size - 1] is :gap { all.size - 1 } else { all.size }
  all[start..end]
}
