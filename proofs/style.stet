// Why every label's text reads back as that label, so that no two of them are the same.

part of style

pub proof fn printed_reads_back(style: Style, all: [Token]) {
  claim read_label(style, printed(style, all)) == all

  fields = all.map(token => field_of(style, token))
  if all.size == 1 and fields[0].size == 0 {
    quoted_reads_back([], [])
    prove in_quotes([]) == ['"', '"']
    prove in_quotes([])[1..] == ['"']
    prove all == [Token.word([])]
  } else if all.size > 0 {
    fields_read_back(style, all)
    prove fields.join(style.separator).size > 0
  }
}

pub proof fn only_equal_labels_print_alike(style: Style, a: Label<Text>, b: Label<Text>) {
  claim if printed(style, tokens(a)) == printed(style, tokens(b)) { a == b }

  printed_reads_back(style, tokens(a))
  printed_reads_back(style, tokens(b))
  tokens_decide_label(a, b)
}

pub proof fn tokens_decide_label(a: Label<Text>, b: Label<Text>) {
  claim if tokens(a) == tokens(b) { a == b }

  prove if tokens(a) == tokens(b) {
    every at in 0..a.pieces.size { a.pieces[at] == b.pieces[at] }
  } by {
    prove every at in 0..a.pieces.size { tokens(a)[at] == tokens(b)[at] }
  }
}

proof fn fields_read_back(style: Style, all: [Token]) {
  require all.size > 0
  decreases all.size
  claim read_tokens(style, all.map(token => field_of(style, token)).join(style.separator)) == all

  fields = all.map(token => field_of(style, token))
  if all.size == 1 {
    last_field_reads_back(style, all[0])
  } else {
    join_from_front(fields, style.separator)
    prove fields[1..] == all[1..].map(token => field_of(style, token))
    field_reads_back(style, all[0], fields[1..].join(style.separator))
    fields_read_back(style, all[1..])
  }
}

proof fn field_reads_back(style: Style, token: Token, rest: [u8]) {
  claim read_token(style, field_of(style, token) + style.separator + rest) == (token, some(rest))

  field = field_of(style, token)
  text = field + style.separator + rest
  if token is :word(word) and field == in_quotes(word) {
    quoted_reads_back(word, style.separator + rest)
    prove text[1..] == word.replace(['"'], ['"', '"']) + ['"'] + (style.separator + rest)
  } else {
    prove ends_at_separator(field, style.separator)
    prove appears_at(text, style.separator, field.size)
    prove every at in 0..field.size { not appears_at(text, style.separator, at) } by {
      prove not appears_at(field + style.separator, style.separator, at)
    }

    prove text.find_bytes(style.separator) == field.size
    prove not text.starts_with(['"'])
    prove text[..field.size] == field and text[field.size + style.separator.size..] == rest
  }
}

proof fn last_field_reads_back(style: Style, token: Token) {
  claim read_token(style, field_of(style, token)) == (token, none)

  field = field_of(style, token)
  if token is :word(word) and field == in_quotes(word) {
    quoted_reads_back(word, [])
    prove field[1..] == word.replace(['"'], ['"', '"']) + ['"'] + []
  } else {
    prove ends_at_separator(field, style.separator)
    prove every at in 0..field.size { not appears_at(field, style.separator, at) } by {
      prove not appears_at(field + style.separator, style.separator, at)
    }

    prove field.find_bytes(style.separator) is none
    prove not field.starts_with(['"'])
  }
}

proof fn quoted_reads_back(word: [u8], rest: [u8]) {
  require not rest.starts_with(['"'])
  decreases word.size
  claim read_quoted(word.replace(['"'], ['"', '"']) + ['"'] + rest) == (word, rest)

  text = word.replace(['"'], ['"', '"']) + ['"'] + rest
  if word.find_bytes(['"']) is some(at) {
    tail = word[at + 1..].replace(['"'], ['"', '"']) + ['"'] + rest
    prove text == word[..at] + ['"'] + (['"'] + tail)
    prove every k in 0..at { word[k] != '"' } by { prove not appears_at(word, ['"'], k) }
    first_quote(word[..at], ['"'] + tail)
    quoted_reads_back(word[at + 1..], rest)
    prove text[at + 1..] == ['"'] + tail
      and text[at + 1..][1..] == tail
      and text[..at] == word[..at]
    prove word == word[..at] + ['"'] + word[at + 1..]
  } else {
    prove every k in 0..word.size { word[k] != '"' } by { prove not appears_at(word, ['"'], k) }
    prove text == word + ['"'] + rest
    first_quote(word, rest)
    prove text[word.size + 1..] == rest and text[..word.size] == word
  }
}

proof fn first_quote(before: [u8], after: [u8]) {
  require not before.has('"')
  claim (before + ['"'] + after).find_bytes(['"']) == before.size

  prove appears_at(before + ['"'] + after, ['"'], before.size)
}

pub proof fn split_rejoins(text: [u8], separator: [u8]) {
  decreases text.size
  claim text.text_parts(separator).join(separator) == text

  at = first_split_index(text, separator, 0)
  if separator.size > 0 and at >= 0 {
    rest = text[at + separator.size..]
    split_rejoins(rest, separator)
    join_from_front(text.text_parts(separator), separator)
    prove text.text_parts(separator)[1..] == rest.text_parts(separator)
    prove text == text[..at] + separator + rest
  }
}

// std defines `join` from the back, and a reader starts at the front.
proof fn join_from_front(fields: [[u8]], separator: [u8]) {
  require fields.size > 1
  decreases fields.size
  claim fields.join(separator) == fields[0] + separator + fields[1..].join(separator)

  if fields.size > 2 {
    join_from_front(fields[..fields.size - 1], separator)
    prove fields[1..][..fields.size - 2] == fields[..fields.size - 1][1..]
  }
}

// The methods of Str only match whole characters, but in valid text every match is one.
proof fn text_is_searched_as_bytes(text: Str, mark: Str) {
  require mark.size > 0
  claim first_split_index(text, mark, 0) == (text.bytes.find_bytes(mark) else -1)
  claim if text.starts_with(mark) { text.is_boundary(mark.size) }

  prove every at in 0..=text.size {
    appears_at(text, mark, at) == can_split_at(text, mark, at)
  } by {
    utf8_match(text, mark, at)
  }

  appears_at_starts_with(text, mark, 0)
}
