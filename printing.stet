// Says, for the proofs, what a label's text is. None of this is ever run.

part of style

// A piece of a label, with its part as the bytes that it prints as.
pub spec type Token = word(List<u8>) | gap

pub spec fn tokens<Part: Owned + Shown>(label: Label<Part>) -> [Token] {
  label.pieces.map(piece => match piece {
    :part(part) => Token.word("{part}".bytes)
    :gap => Token.gap
  })
}

// The first separator that a reader finds is the one after the field.
pub spec fn ends_at_separator(field: [u8], separator: [u8]) -> Bool {
  every at in 0..field.size { not appears_at(field + separator, separator, at) }
}

pub spec fn are_good_marks(separator: [u8], gap: [u8]) -> Bool {
  separator.size > 0
    and gap.size > 0
    and not separator.has('"')
    and not gap.has('"')
    and ends_at_separator(gap, separator)
}

pub spec fn in_quotes(word: [u8]) -> [u8] { ['"'] + word.replace(['"'], ['"', '"']) + ['"'] }

pub spec fn field_of(style: Style, token: Token) -> [u8] {
  :word(word) = token else return style.gap.bytes
  is_plain = word != style.gap.bytes
    and word.first() is not some('"')
    and ends_at_separator(word, style.separator)
  if is_plain { word } else { in_quotes(word) }
}

pub spec fn printed(style: Style, all: [Token]) -> [u8] {
  fields = all.map(token => field_of(style, token))
  if fields.size == 1 and fields[0].size == 0 {
    in_quotes([])
  } else {
    fields.join(style.separator)
  }
}
