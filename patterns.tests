// Repeating patterns, for the tests that a search doesn't print one title after another in vain.
// Each costs as much as the name is long, so that would take quadratic time.

import ./style { Style }

// One of each kind of character that measuring or quoting treats differently.
pub const letters: List<Text> = [
  "",
  "a",
  "1",
  ":",
  "\"",
  "\t",
  "\u{301}",
  "\u{9be}",
  "❤",
  "👍",
  "🏽",
  "\u{200d}",
  "\u{fe0f}",
]

// Every text of up to three letters.
pub fn patterns() -> List<Text> {
  pairs = letters.flat_map(a => letters.map(b => a + b))
  Set.of(pairs.flat_map(pair => letters.map(c => pair + c))).keys()
}

// A "*" joins a skin tone that follows it, and a part can run into "::".
pub fn usual_styles() -> List<Style> { [Style("/"), Style(".", "*"), Style("::"), Style(" › ")] }
