// Prints labels as text, and reads them back. A part that could be mistaken for a gap or for
// several parts goes in double quotes, where a quote of its own is doubled, as in CSV.

must only panic explicitly

part printing, proofs/style

import ./values { BadQuotes, BadStyle, Label, Piece }

internal const quote = "\""
const doubled_quote = "\"\""

// What goes between a label's pieces, and what stands for a gap.
pub type Style { pub readonly separator: Text, pub readonly gap: Text }
  where not separator.is_empty()
  claim are_good_marks(@separator, @gap)

pub fn Style.new(separator: Str, gap: Str = "…") -> Style fails BadStyle {
  claim never panics
  claim terminates
  claim succeeds == are_good_marks(separator, gap)
  claim if succeeds { result.separator == separator and result.gap == gap }

  if separator.is_empty() or gap.is_empty() { fail :empty_mark }
  if separator.contains(quote) or gap.contains(quote) { fail :quote_in_mark }
  if would_be_cut(gap, separator) { fail :separator_in_gap }
  Style { separator, gap }
}

// Cuts a whole name into its parts. Empty parts are kept, and quotes mean nothing here.
pub fn Style.split(self, name: Str) -> List<Text> {
  claim never panics
  claim terminates
  claim result == name.text_parts(@separator)
  claim result.join(@separator) == name

  name.split_text(@separator).map(part => copy part)
}

// Different labels give different texts, provided that different parts do.
pub fn Style.format<Part: Owned + Shown>(self, label: Label<Part>) -> Text {
  claim result == printed(self, tokens(label))

  fields = label.pieces.map(piece => match piece {
    :part(part) => @format_part("{part}")
    :gap => @gap
  })

  // The empty text is the label that has no pieces, so a lone empty part needs its quotes.
  if fields is [only] and only.is_empty() { quoted("") } else { fields.join(@separator) }
}

internal fn Style.format_part(self, take part: Text) -> Text {
  claim result == field_of(self, :word(old part.bytes))

  if part == @gap or @ends_need_quotes(start: part, end: part) { quoted(part) } else { part }
}

// Whether every part that has this start and this end needs quotes, whatever else is in it.
internal fn Style.ends_need_quotes(self, start: Str, end: Str) -> Bool {
  start.starts_with(quote) or would_be_cut(end, @separator)
}

internal fn quoted(part: Str) -> Text { "{quote}{escaped(part)}{quote}" }

// Returns the text as it's written between quotes.
internal fn escaped(text: Str) -> Text { text.replace(quote, doubled_quote) }

// Whether a reader would find a separator before the one that follows this field. It isn't enough
// to look inside the field, since "a:" runs into "::".
fn would_be_cut(field: Str, separator: Str) -> Bool {
  claim result != ends_at_separator(field, separator)

  // Few fields have even the separator's first byte, and this spares the others a copy.
  if separator.bytes.first() is some(first) and not field.bytes.has(first) { return false }

  prove appears_at(field + separator, separator, field.size)
  (field + separator).find_bytes(separator) != field.size
}

// Undoes `format`, for a label whose parts are text.
pub fn Style.parse(self, text: Str) -> Label<Text> fails BadQuotes {
  claim never panics
  claim terminates
  claim if succeeds { tokens(result) == read_label(self, text) }
  claim if read_label(self, text) succeeds { succeeds }

  var pieces = List<Piece<Text>>()
  var rest = text
  while not text.is_empty() {
    spec whole = read_tokens(self, text)
    spec left = read_tokens(self, rest)

    invariant if left succeeds { whole == pieces.map(piece => token_of(piece)) + left }
    invariant if whole succeeds { left succeeds }
    decreases rest.size

    (piece, after) = @parse_piece(rest)
    pieces.push(piece)
    rest = after else break
  }

  Label { pieces }
}

// Returns the first piece, and what follows the separator after it, if there is one.
fn Style.parse_piece(self, text: Str) -> (Piece<Text>, Str?) fails BadQuotes {
  from text
  claim if succeeds {
    read_token(self, text) returns (token, after)
      and token == token_of(result.0)
      and after == result.1
  }

  claim if read_token(self, text) succeeds { succeeds }

  if text.strip_prefix(quote) is some(inside) {
    (part, after) = unquote(inside)
    proof text_is_searched_as_bytes(after, @separator)
    if after.is_empty() { return (:part(part), none) }
    return (:part(part), after.strip_prefix(@separator) else fail BadQuotes {})
  }

  (field, after) = text.cut_text(@separator)
  (if field == @gap { :gap } else { :part(field) }, after)
}

// Takes what follows an opening quote, and returns the part and what follows its closing quote.
fn unquote(text: Str) -> (Text, Str) fails BadQuotes {
  claim if succeeds {
    read_quoted(text) returns (word, after) and word == result.0 and after == result.1
  }

  claim if read_quoted(text) succeeds { succeeds }

  var part = "", rest = text
  loop {
    invariant if read_quoted(rest) returns (word, after) {
      read_quoted(text) == (part.bytes + word, after)
    }

    invariant if read_quoted(text) succeeds { read_quoted(rest) succeeds }
    decreases rest.size

    proof text_is_searched_as_bytes(rest, quote)
    (plain, after_quote) = rest.cut_text(quote)
    part.add(plain)
    after = after_quote else fail BadQuotes {}
    rest = after.strip_prefix(quote) else return (part, after)
    part.add(quote)
  }
}
