import unicode { graphemes }
import ./patterns { Letter, patterns, width_letters }

test "ordinary text's least width is its width" {
  text = each("", "main.rs", "\t", "…", "東京", "e\u{301}", "👍🏽", "❤\u{fe0f}", "👩\u{200d}💻", "🇫🇷")
  expect least_width(text) == display_width(text)
}

// This rests on how `display_width` joins emoji, so it's what would notice a change there.
test "however a text is cut up, the least widths add up to no more than its width" {
  pairs = patterns(width_letters, 2)
  widths = pairs.map(pair => least_width(pair))
  for i, a in pairs {
    for j, b in pairs {
      for k, c in pairs {
        expect widths[i] + widths[j] + widths[k] <= display_width(a + b + c)
      }
    }
  }
}

type WidthLetter = Letter where it.for_widths

test "that holds for longer pieces, and more of them" (spellings: List<List<WidthLetter>>) {
  pieces: List<Text> = spellings.map(letters => spell(letters))
  expect pieces.sum(piece => Int(least_width(piece))) <= display_width(pieces.join(""))
}

fn spell(letters: [WidthLetter]) -> Text { letters.map(letter => letter.text).join("") }

// Clipping rests on this, so it's what would notice if `display_width` joined more.
test "a text's width is the sum of its characters' widths" (letters: List<WidthLetter>) {
  text = spell(letters)
  expect graphemes(text).list().sum(character => display_width(character)) == display_width(text)
}

test "the least widths of parts and the separator between them add up to no more than their width" {
  pairs = patterns(width_letters, 2).filter(pair => not pair.is_empty())
  for separator in pairs {
    widths = pairs.map(part => least_width(part, between: separator))
    for i, a in pairs {
      for j, b in pairs {
        expect widths[i] + least_width(separator) + widths[j] <= display_width(a + separator + b)
      }
    }
  }
}
