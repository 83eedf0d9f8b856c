// The awkward characters that tests build their texts from.

import ./style { Style }

// One of each kind of character that measuring or quoting treats differently. The model of titles
// draws on them all. Tests that try every short text would take too long that way, so the columns
// choose the letters for the tests of widths, and for those of the searches that fill and clip.
pub table Letter | text: Str  | for_widths: Bool | for_searches: Bool {
  plain          | "a"        | true             | true
  quote          | "\""       | false            | true
  colon          | ":"        | false            | true
  ellipsis       | "…"        | false            | false
  star           | "*"        | true             | false
  wide           | "京"       | false            | false
  accent         | "\u{301}"  | true             | true
  tab            | "\t"       | false            | true
  thumb          | "👍"       | true             | true
  skin_tone      | "🏽"       | true             | true
  joiner         | "\u{200d}" | true             | true
  heart          | "❤"        | true             | true
  as_emoji       | "\u{fe0f}" | true             | true
  flag           | "🇫"        | true             | false
  as_text        | "\u{fe0e}" | true             | false
  digit          | "1"        | true             | true
  keycap         | "\u{20e3}" | true             | false
  prefix         | "\u{600}"  | true             | false
  vowel_sign     | "\u{9be}"  | false            | true
}

pub const width_letters = Letter.all.filter(letter => letter.for_widths)
pub const search_letters = Letter.all.filter(letter => letter.for_searches)

// Every text of up to `longest` of these letters, including the empty one.
pub fn patterns(letters: [Letter], longest: Size) -> List<Text> {
  var texts: List<Text> = [""]
  for _ in 0..longest {
    texts = [""] + texts.flat_map(text => letters.map(letter => text + letter.text))
  }

  texts
}

// A "*" joins a skin tone that follows it, and a part can run into "::".
pub fn usual_styles() -> List<Style> { [Style("/"), Style(".", "*"), Style("::"), Style(" › ")] }
