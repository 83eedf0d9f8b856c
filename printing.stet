// Says, for the proofs, what a label's text is. None of this is ever run.

part of style

// A piece of a label, with its part as the bytes that it prints as.
pub spec type Token = word(List<u8>) | gap

pub spec fn tokens<Part: Owned + Shown>(label: Label<Part>) -> [Token] {
  label.pieces.map(piece => token_of(piece))
}

pub spec fn token_of<Part: Owned + Shown>(piece: Piece<Part>) -> Token {
  if piece is :part(part) { :word("{part}".bytes) } else { :gap }
}

// The first separator that a reader finds is the one after the field.
pub spec fn ends_at_separator(field: [u8], separator: [u8]) -> Bool {
  every at in 0..field.size { not appears_at(field + separator, separator, at) }
}

pub spec fn are_good_marks(separator: [u8], gap: [u8]) -> Bool {
  separator.size > 0
    and gap.size > 0
    and not separator.has('"')
    and not gap.has('"')
    and ends_at_separator(gap, separator)
}

pub spec fn in_quotes(word: [u8]) -> [u8] { ['"'] + word.replace(['"'], ['"', '"']) + ['"'] }

pub spec fn field_of(style: Style, token: Token) -> [u8] {
  :word(word) = token else return style.gap.bytes
  is_plain = word != style.gap.bytes
    and word.first() is not some('"')
    and ends_at_separator(word, style.separator)
  if is_plain { word } else { in_quotes(word) }
}

pub spec fn printed(style: Style, all: [Token]) -> [u8] {
  fields = all.map(token => field_of(style, token))
  if fields.size == 1 and fields[0].size == 0 {
    in_quotes([])
  } else {
    fields.join(style.separator)
  }
}

// All of a name's parts, quoted as usual.
pub spec fn printed_whole(style: Style, name: Str) -> [u8] {
  printed(style, words(name.text_parts(style.separator)))
}

pub spec fn words(parts: [List<u8>]) -> [Token] { parts.map(part => Token.word(part)) }

// Reads what follows an opening quote, and returns the word and what follows its closing quote.
pub spec fn read_quoted(text: [u8]) -> ([u8], [u8]) fails BadQuotes {
  decreases text.size
  claim if succeeds { result.1.size < text.size }

  at = text.find_bytes(['"']) else fail BadQuotes {}
  after = text[at + 1..]
  if not after.starts_with(['"']) { return (text[..at], after) }
  (word, rest) = read_quoted(after[1..])
  (text[..at] + ['"'] + word, rest)
}

// Returns the first token, and what follows the separator after it, if there is one.
pub spec fn read_token(style: Style, text: [u8]) -> (Token, [u8]?) fails BadQuotes {
  claim if succeeds and result.1 is some(rest) { rest.size < text.size }

  if text.starts_with(['"']) {
    (word, after) = read_quoted(text[1..])
    if after.size == 0 { return (:word(word), none) }
    if not after.starts_with(style.separator) { fail BadQuotes {} }
    return (:word(word), after[style.separator.size..])
  }

  at = text.find_bytes(style.separator) else return (plain_token(style, text), none)
  (plain_token(style, text[..at]), text[at + style.separator.size..])
}

pub spec fn plain_token(style: Style, field: [u8]) -> Token {
  if field == style.gap.bytes { :gap } else { :word(field) }
}

// Reads one or more tokens.
pub spec fn read_tokens(style: Style, text: [u8]) -> [Token] fails BadQuotes {
  decreases text.size

  (token, after) = read_token(style, text)
  rest = after else return [token]
  [token] + read_tokens(style, rest)
}

pub spec fn read_label(style: Style, text: [u8]) -> [Token] fails BadQuotes {
  if text.size == 0 { [] } else { read_tokens(style, text) }
}
