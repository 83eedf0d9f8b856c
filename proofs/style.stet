// Why every label's text reads back as that label, so that no two of them are the same.

part of style

pub proof fn printed_reads_back(style: Style, all: [Token]) {
  claim read_label(style, printed(style, all)) == all

  if all.size > 0 { fields_read_back(style, all) }
}

pub proof fn only_equal_labels_print_alike(style: Style, a: Label<Text>, b: Label<Text>) {
  claim if printed(style, tokens(a)) == printed(style, tokens(b)) { a == b }

  printed_reads_back(style, tokens(a))
}

proof fn fields_read_back(style: Style, all: [Token]) {
  require all.size > 0
  decreases all.size
  claim read_tokens(style, all.map(token => field_of(style, token)).join(style.separator)) == all

  fields = all.map(token => field_of(style, token))
  if all.size == 1 {
    last_field_reads_back(style, all[0])
  } else {
    prove fields[1..] == all[1..].map(token => field_of(style, token))
    field_reads_back(style, all[0], fields[1..].join(style.separator))
    fields_read_back(style, all[1..])
  }
}

proof fn field_reads_back(style: Style, token: Token, rest: [u8]) {
  claim read_token(style, field_of(style, token) + style.separator + rest) == (token, some(rest))

  field = field_of(style, token)
  text = field + style.separator + rest
  if token is :word(word) and field == in_quotes(word) {
    quoted_reads_back(word, style.separator + rest)
  } else {
    prove appears_at(text, style.separator, field.size)
  }
}

proof fn last_field_reads_back(style: Style, token: Token) {
  claim read_token(style, field_of(style, token)) == (token, none)

  field = field_of(style, token)
  if token is :word(word) and field == in_quotes(word) {
    quoted_reads_back(word, [])
  } else {
    prove every at in 0..field.size { not appears_at(field, style.separator, at) }
  }
}

proof fn quoted_reads_back(word: [u8], rest: [u8]) {
  require not rest.starts_with(['"'])
  decreases word.size
  claim read_quoted(word.replace(['"'], ['"', '"']) + ['"'] + rest) == (word, rest)

  text = word.replace(['"'], ['"', '"']) + ['"'] + rest
  if word.find_bytes(['"']) is some(at) {
    tail = word[at + 1..].replace(['"'], ['"', '"']) + ['"'] + rest
    prove text == word[..at] + ['"'] + (['"'] + tail)
    first_quote(word[..at], ['"'] + tail)
    quoted_reads_back(word[at + 1..], rest)
  }
}

proof fn first_quote(before: [u8], after: [u8]) {
  require not before.has('"')
  claim (before + ['"'] + after).find_bytes(['"']) == before.size

  prove appears_at(before + ['"'] + after, ['"'], before.size)
}

// The methods of Str only match whole characters, but in valid text every match is one.
proof fn text_is_searched_as_bytes(text: Str, mark: Str) {
  require mark.size > 0
  claim first_split_index(text, mark, 0) == (text.bytes.find_bytes(mark) else -1)
  claim if text.starts_with(mark) { text.is_boundary(mark.size) }

  prove every at in 0..=text.size {
    appears_at(text, mark, at) == can_split_at(text, mark, at)
  } by {
    utf8_match(text, mark, at)
  }
}
