test "ordinary text's least width is its width" {
  text = each("", "main.rs", "\t", "…", "東京", "e\u{301}", "👍🏽", "❤\u{fe0f}", "👩\u{200d}💻", "🇫🇷")
  expect least_width(text) == display_width(text)
}

// This rests on how `display_width` joins emoji, so it's what would notice a change there.
test "however a text is cut up, the least widths add up to no more than its width" {
  letters: List<Text> = ["", "a", "*", "\u{301}", "❤", "👍", "🏽", "\u{200d}", "\u{fe0f}"]
  pairs = Set.of(letters.flat_map(a => letters.map(b => a + b))).keys()
  for a in pairs {
    for b in pairs {
      for c in pairs {
        expect least_width(a) + least_width(b) + least_width(c) <= display_width(a + b + c)
      }
    }
  }
}

table Letter | text: Str {
  plain      | "a"
  digit      | "1"
  accent     | "\u{301}"
  keycap     | "\u{20e3}"
  prefix     | "\u{600}"
  flag       | "🇫"
  heart      | "❤"
  thumb      | "👍"
  skin_tone  | "🏽"
  joiner     | "\u{200d}"
  as_emoji   | "\u{fe0f}"
  as_text    | "\u{fe0e}"
}

test "that holds for longer pieces, and more of them" (spellings: List<List<Letter>>) {
  pieces: List<Text> = spellings.map(letters => letters.map(letter => letter.text).join(""))
  expect pieces.sum(piece => Int(least_width(piece))) <= display_width(pieces.join(""))
}
