// Prints labels without the gaps at their ends, for a caller who asks for that.

must only panic explicitly

import ./clashes { settle_clashes }
import ./entry { Entry }
import ./label { Label }
import ./style { Style }

// Returns what `shorten` answers for each entry.
internal fn print_labels(entries: [Entry<Text>], style: Style, trim_ends: Bool) -> List<Text> {
  claim result.size == entries.size

  marked = entries.map(entry => style.format(entry.label))
  if not trim_ends { return marked }

  // Labels such as "f" and "…/f" differ only in their end marks, so they have to keep them.
  settle_clashes(entries.map(entry => style.format(trimmed(entry.label))), marked)
}

internal fn print_label(label: Label<Text>, style: Style, trim_ends: Bool) -> Text {
  if trim_ends { style.format(trimmed(label)) } else { style.format(label) }
}

// Returns the label without a gap at its start or its end.
internal fn trimmed(label: Label<Text>) -> Label<Text> {
  var pieces = label.pieces[..]
  if pieces.first() is some(:gap) { pieces = pieces[1..] }
  if pieces.last() is some(:gap) { pieces = pieces[..pieces.size - 1] }
  Label { pieces }
}
