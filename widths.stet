// Measures text in a terminal's columns.
//
// Only `fits` decides whether a title fits. But printing and measuring every title that a long name
// could have would take quadratic time, so the searches first rule out those whose least width is
// too great. A least width must never be too high, or a title that fits would be missed. And
// wherever it's too low, titles are printed in vain.

must only panic explicitly

import unicode { display_width }
import ./style { Style }
import ./values { Label }

// It joins a skin tone or a zero-width joiner that follows it, and a joiner that comes before it.
const emoji = "👍"
const emoji_width = 2

// The ways to cut a joined emoji in two. Each half is as wide as an emoji by itself.
const emoji_starts: List<Text> = ["👍", "👍\u{200d}"]
const emoji_ends: List<Text> = ["👍", "\u{200d}👍", "🏽"]

// These bounds don't limit a caller. They're here to show that no sum of widths can overflow.
// `display_width` claims to return at most 2^47 + 1, and this is the next power of two.
const max_text_width = 1 << 48

// One step of a sum adds or takes off no more than four widths.
internal const max_step = 4 * max_text_width

// A sum has a step for each item of a list, and a list's size is at most 2^56.
internal const max_total = i128(max_step) * (1 << 56)

internal type TextWidth = Int where 0 <= it <= max_text_width

// It's negative for a joiner, which can make one emoji of the two beside it.
internal type LeastWidth = Int where -2 * emoji_width <= it <= max_text_width

// A sum of those, with one or two for each of a label's pieces.
type LeastTotal = i128 where -max_total <= it <= max_total

internal fn fits(title: Str, width: Int) -> Bool { display_width(title) <= width }

// Returns the fewest columns that this text can add to a title. That's its width, unless one of its
// ends could join an emoji. If only a separator can be beside it, pass that as `between`.
internal fn least_width(text: Str, between: Str? = none) -> LeastWidth {
  width = display_width(text)
  if text.is_ascii() { return width }

  joined = width_between_emoji(text)
  if joined >= width { return width }
  if between is some(separator) and not can_join(separator) { width } else { joined }
}

internal fn least_part_width(part: Str, style: Style) -> LeastWidth {
  least_width(style.format_part(part), between: style.separator)
}

// Whether any of these texts would join an emoji beside it. Two spaces are as wide, and join
// nothing.
internal fn any_joins_emoji(texts: [Str]) -> Bool {
  width_between_emoji(texts.join(emoji)) < display_width(texts.join("  "))
}

// Returns what this text adds to the width of the two emoji that it's put between.
fn width_between_emoji(text: Str) -> LeastWidth {
  display_width("{emoji}{text}{emoji}") - 2 * emoji_width
}

// Whether this mark could be in the same emoji as any text beside it. The usual ones can't.
internal fn can_join(mark: Str) -> Bool {
  emoji_starts.any(start => emoji_ends.any(end => {
    display_width("{start}{mark}{end}") < display_width(mark) + 2 * emoji_width
  }))
}

internal fn least_label_width(label: Label<Text>, style: Style) -> LeastTotal {
  separator = least_width(style.separator)
  gap = least_width(style.gap)
  var least = i128(-separator)
  for piece in label.pieces {
    least += separator + if piece is :part(part) { least_part_width(part, style) } else { gap }
  }

  least
}
