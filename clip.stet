// Narrows a label by cutting the middles out of its parts.

must only panic explicitly

import unicode { display_width, first_graphemes, grapheme_count, graphemes }
import ./ends { EndMarks, print_label, trimmed }
import ./entry { Entry }
import ./label { abbreviate }
import ./showing { is_clip_of, is_clipped, prints }
import ./style { Style, escaped, quoted }
import ./widths {
  TextWidth, any_joins_emoji, can_join, fits, least_label_width, least_width, max_step,
}

// A clipped part keeps at least this many characters at each end.
const least_kept = 2

// A few widths, added or taken off. What a gap mark adds is negative if it makes one emoji of two.
type StepWidth = Int where -max_step <= it <= max_step

// Returns the clipped title that keeps the most characters and fits, or none if none fits.
internal fn clip_to_fit(
  entry: Entry<Text>,
  style: Style,
  is_required: fn([Text], Int) -> Bool,
  width: Int,
  end_marks: EndMarks,
) -> Text? {
  claim if result is some(title) {
    fits(title, width) and is_clipped(title, entry, style, is_required, end_marks is :left_off)
  }

  name = entry.name
  may_clip = List.filled_by(name.size, at => entry.is_shown[at] and not is_required(name, at))
  for kept in reverse counts_that_may_fit(entry, style, may_clip, width, end_marks) {
    parts = clip_parts(name, style, may_clip, kept)
    title = print_label(abbreviate(parts, entry.is_shown), style, end_marks)
    prove prints(title, parts, entry.is_shown, style, end_marks is :left_off)
    if fits(title, width) { return title }
  }

  none
}

// Returns each number of characters that the parts might keep at each end and fit, fewest first.
fn counts_that_may_fit(
  entry: Entry<Text>,
  style: Style,
  may_clip: [Bool],
  width: Int,
  end_marks: EndMarks,
) -> List<Size> {
  require may_clip.size == entry.name.size

  var savings = List<List<Int>>(), longest: Size = 0
  for at, part in entry.name {
    if not may_clip[at] { continue }
    saved = most_saved(part, style)
    longest = max(longest, saved.size)
    savings.push(saved)
  }

  // Keeping more can print narrower, by losing a pair of quotes, so this can't be a binary search.
  var counts = List<Size>()
  unclipped = match end_marks {
    :kept => least_label_width(entry.label, style)
    :left_off => least_label_width(trimmed(entry.label), style)
  }

  for kept in least_kept..longest {
    var least = unclipped
    for saved in savings {
      if kept < saved.size { least -= saved[kept] }
    }

    if least <= width { counts.push(kept) }
  }

  counts
}

// Says, by the number of characters kept, how far a clip can lower this part's least width.
fn most_saved(part: Str, style: Style) -> List<Int> {
  characters = graphemes(part).list()

  // Every clip keeps the part's ends, and so keeps any quotes that they need.
  end = characters.last_items(least_kept).join("")
  stays_quoted = style.ends_need_quotes(start: part, end: end)

  replaced = replaced_width(part, style, stays_quoted)
  widths = printed_widths(characters, stays_quoted)

  // Measuring the gap mark beside each character is slower, and few parts need it.
  least_gap = least_width(style.gap)
  measures_gap = may_join(style.gap, part, characters)

  // No emoji spans two characters, so their widths add up.
  var savings = List.filled(widths.size + 1, 0), ends = i128(0)
  for at, width in widths {
    ends += width + widths[widths.size - 1 - at]
    gap: StepWidth = if measures_gap {
      least_gap_width(characters, at + 1, style.gap)
    } else {
      least_gap
    }

    savings[at + 1] = Int(max(replaced - ends - gap, 0))
  }

  savings
}

// Returns the columns that a clip's two ends and its gap mark take the place of.
fn replaced_width(part: Str, style: Style, stays_quoted: Bool) -> StepWidth {
  printed = style.format_part(part)
  width = display_width(printed)
  if stays_quoted { return width - display_width(quoted("")) }
  if printed == part { return width }

  // A clip may lose the quotes, and then its ends can join an emoji in the separator.
  width + display_width(part) - least_width(part, between: style.separator)
}

fn printed_widths(characters: [Str], is_quoted: Bool) -> List<TextWidth> {
  characters.map(character => {
    if is_quoted { display_width(escaped(character)) } else { display_width(character) }
  })
}

// Whether the gap mark could be in the same emoji as any of this part's characters.
fn may_join(gap: Str, part: Str, characters: [Str]) -> Bool {
  not part.is_ascii() and can_join(gap) and any_joins_emoji(characters)
}

// Returns the fewest columns that the gap mark adds to a clip that keeps this many characters. An
// emoji that runs through it can take in the nearest two on each side, and no more.
fn least_gap_width(characters: [Str], kept: Size, gap: Str) -> StepWidth {
  before = characters.first_items(kept).last_items(2).join("")
  after = characters.last_items(kept).first_items(2).join("")
  least_width("{before}{gap}{after}") - display_width(before) - display_width(after)
}

fn clip_parts(name: [Text], style: Style, may_clip: [Bool], kept: Size) -> List<Text> {
  require may_clip.size == name.size
  claim result.size == name.size
  claim every at, part in result {
    part == name[at] or may_clip[at] and is_clip_of(part, name[at], style.gap)
  }

  List.filled_by(name.size, at => {
    if may_clip[at] { clip_part(name[at], style, kept) } else { copy name[at] }
  })
}

// Returns the part's two ends around a gap mark, or the whole part if that prints no narrower.
fn clip_part(part: Str, style: Style, kept: Size) -> Text {
  claim result == part or is_clip_of(result, part, style.gap)

  count = grapheme_count(part)
  if count < kept { return part }

  head = first_graphemes(part, kept)
  tail = part.trim_prefix(first_graphemes(part, count - kept))
  clipped = head + style.gap + tail
  is_narrower = display_width(style.format_part(clipped)) < display_width(style.format_part(part))
  if is_narrower { clipped } else { part }
}
