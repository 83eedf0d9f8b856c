// Finds the answers that would mislead a reader, because they spell another name in the set.

must only panic explicitly

import ./entry { Entry }
import ./style {
  Style, Token, field_of, printed, printed_reads_back, printed_whole, quote, tokens, words,
}
import ./values { Label, Piece }

// Whether this text is one of the names printed whole, other than the one whose parts are `own`.
// Printing every name to compare with would slow each call, so this prints just the one that it
// could be.
internal fn is_other_name(text: Str, own: [Text], names: Set<Text>, style: Style) -> Bool {
  claim result == spells_another(text, own, names.keys(), style)

  name = unquoted(text, style)
  if not names.has(name) { return false }

  parts = style.split(name)
  parts != own and style.format(Label { pieces: parts.map(part => Piece.part(part)) }) == text
}

// Undoes printing a name whole. Any other text may give anything.
fn unquoted(text: Str, style: Style) -> Text {
  claim every name: Text {
    if text == printed_whole(style, name) { result == name }
  } by {
    printed_reads_back(style, words(name.text_parts(style.separator)))
    plain_parts_print_as_they_are(style, name.text_parts(style.separator))
    parts_join_back(name, style.separator)
  }

  if not text.contains(quote) { return text }

  label = style.parse(text) catch _ { return text }
  label.pieces
    .map(piece => if piece is :part(part) { part } else { style.gap })
    .join(style.separator)
}

// The claims above are written and proved with these.

pub spec fn spells_another(text: [u8], own: [Text], names: [Text], style: Style) -> Bool {
  any name in names {
    text == printed_whole(style, name) and own != name.text_parts(style.separator)
  }
}

// A label that has all of its marks reads as a whole name only if it hides nothing.
pub proof fn marked_label_spells_no_other(style: Style, entry: Entry<Text>, name: Str) {
  claim if printed(style, tokens(entry.label)) == printed_whole(style, name) {
    entry.name == name.text_parts(style.separator)
  }

  printed_reads_back(style, tokens(entry.label))
  printed_reads_back(style, words(name.text_parts(style.separator)))
}

pub proof fn parts_join_back(name: [u8], separator: [u8]) {
  claim name.text_parts(separator).join(separator) == name
}

proof fn plain_parts_print_as_they_are(style: Style, parts: [List<u8>]) {
  claim printed(style, words(parts)).has('"')
    or printed(style, words(parts)) == parts.join(style.separator)

  fields = words(parts).map(token => field_of(style, token))
  joining_keeps_quotes(fields, style.separator)
  if not fields.join(style.separator).has('"') { prove fields == parts }
}

proof fn joining_keeps_quotes(fields: [[u8]], separator: [u8]) {
  decreases fields.size
  claim every field in fields {
    if field.has('"') { fields.join(separator).has('"') }
  }

  if fields.size > 1 { joining_keeps_quotes(fields[1..], separator) }
}
