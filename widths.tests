import unicode { graphemes }

test "ordinary text's least width is its width" {
  text = each("", "main.rs", "\t", "…", "東京", "e\u{301}", "👍🏽", "❤\u{fe0f}", "👩\u{200d}💻", "🇫🇷")
  expect least_width(text) == display_width(text)
}

// This rests on how `display_width` joins emoji, so it's what would notice a change there.
test "however a text is cut up, the least widths add up to no more than its width" {
  letters: List<Text> = ["", "a", "*", "\u{301}", "❤", "👍", "🏽", "\u{200d}", "\u{fe0f}"]
  pairs = Set.of(letters.flat_map(a => letters.map(b => a + b))).keys()
  for a in pairs {
    for b in pairs {
      for c in pairs {
        expect least_width(a) + least_width(b) + least_width(c) <= display_width(a + b + c)
      }
    }
  }
}

table Letter | text: Str {
  plain      | "a"
  digit      | "1"
  accent     | "\u{301}"
  keycap     | "\u{20e3}"
  prefix     | "\u{600}"
  flag       | "🇫"
  heart      | "❤"
  thumb      | "👍"
  skin_tone  | "🏽"
  joiner     | "\u{200d}"
  as_emoji   | "\u{fe0f}"
  as_text    | "\u{fe0e}"
}

test "that holds for longer pieces, and more of them" (spellings: List<List<Letter>>) {
  pieces: List<Text> = spellings.map(letters => spell(letters))
  expect pieces.sum(piece => Int(least_width(piece))) <= display_width(pieces.join(""))
}

fn spell(letters: [Letter]) -> Text { letters.map(letter => letter.text).join("") }

// Clipping rests on this, so it's what would notice if `display_width` joined more.
test "a text's width is the sum of its characters' widths" (letters: List<Letter>) {
  text = spell(letters)
  expect graphemes(text).list().sum(character => display_width(character)) == display_width(text)
}

test "the least widths of parts and the separator between them add up to no more than their width" {
  texts = Letter.all.map(letter => spell([letter]))
  pairs = texts + texts.flat_map(a => texts.map(b => a + b))
  for separator in pairs {
    widths = pairs.map(part => least_width_between(part, separator))
    for i, a in pairs {
      for j, b in pairs {
        expect widths[i] + least_width(separator) + widths[j] <= display_width(a + separator + b)
      }
    }
  }
}
