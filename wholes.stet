// Finds the answers that would mislead a reader, because they spell another name in the set.

must only panic explicitly

import ./label { Label, Piece }
import ./style { Style, quote }

// Whether this text is one of the names printed whole, other than the one whose parts are `own`.
// Printing every name to compare with would slow each call, so this prints just the one that it
// could be.
internal fn is_other_name(text: Str, own: [Text], names: Set<Text>, style: Style) -> Bool {
  name = unquoted(text, style)
  if not names.has(name) { return false }

  parts = style.split(name)
  parts != own and style.format(Label { pieces: parts.map(part => Piece.part(part)) }) == text
}

// Undoes printing a name whole. Any other text may give anything.
fn unquoted(text: Str, style: Style) -> Text {
  if not text.contains(quote) { return text }

  label = style.parse(text) catch _ { return text }
  label.pieces
    .map(piece => if piece is :part(part) { part } else { style.gap })
    .join(style.separator)
}
