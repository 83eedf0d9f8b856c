import random
import ./patterns { patterns, search_letters, usual_styles }
import ./widths { least_part_width }

const letters = patterns(search_letters, 1)

// Returns how many titles are printed that don't fit, before one that does. Each costs as much as
// the name is long, so many of them would take quadratic time.
fn wasted_tries(part: Text, style: Style, width: Int) -> Int {
  entry = Entry.new([part], (_, _) => true)
  counts = counts_that_may_fit(entry, style, [true], width, :kept).reversed()
  counts.find_where(kept => fits(style.format_part(clip_part(part, style, kept)), width))
    else counts.size
}

test "clipping wastes few tries, whatever a part repeats and whatever is at its ends" {
  style = each(usual_styles())
  end = each(letters)
  for pattern in patterns(search_letters, 3) {
    for part in Set.of(style.split("{end}abc{pattern.repeat(20)}xyz{end}")) {
      whole = display_width(style.format_part(part))
      for width in [4, 9, whole / 2, whole - 1] { expect wasted_tries(part, style, width) <= 6 }
    }
  }
}

test "no clip saves more than was allowed for, whatever the marks join" (seed: u32) {
  var rng = random.new(Int(seed))
  for _ in 0..200 {
    style = Style(drawn(edit rng, 2), drawn(edit rng, 2)) catch _ { continue }
    part = drawn(edit rng, 12)
    savings = most_saved(part, style)
    for kept in least_kept..savings.size {
      clipped = clip_part(part, style, kept)
      expect least_part_width(part, style) - least_part_width(clipped, style) <= savings[kept]
    }
  }
}

fn drawn(edit rng: random.Rng, longest: Size) -> Text {
  List.filled_by(1 + rng.below(longest), _ => letters[rng.below(letters.size)]).join("")
}
