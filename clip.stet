// Narrows a label by cutting the middles out of its parts.

must only panic explicitly

import unicode { display_width, grapheme_count, graphemes }
import ./entry { Entry }
import ./label { Label, abbreviate }
import ./style { Style }
import ./widths { fits }

// A clipped part keeps at least this many characters at each end.
const least_kept = 2

// Returns the clipped title that keeps the most characters and fits, or none if none fits.
internal fn clip_to_fit(
  entry: Entry<Text>,
  style: Style,
  is_required: fn([Text], Int) -> Bool,
  width: Int,
) -> Text? {
  name = entry.name
  may_clip = List.filled_by(name.size, at => entry.is_shown[at] and not is_required(name, at))

  // Keeping more can print narrower, by losing a pair of quotes, so this can't be a binary search.
  longest = name.map(grapheme_count).max() else 0
  for kept in reverse least_kept..longest + 1 {
    title = style.format(clip_label(entry, style, may_clip, kept))
    if fits(title, width) { return title }
  }

  none
}

fn clip_label(entry: Entry<Text>, style: Style, may_clip: [Bool], kept: Size) -> Label<Text> {
  require may_clip.size == entry.name.size

  parts = List.filled_by(entry.name.size, at => {
    if may_clip[at] { clip_part(entry.name[at], style, kept) } else { copy entry.name[at] }
  })

  abbreviate(parts, entry.is_shown)
}

// Returns the part's two ends around a gap mark, or the whole part if that prints no narrower.
fn clip_part(part: Str, style: Style, kept: Size) -> Text {
  characters = graphemes(part).list()
  if characters.size < kept { return part }

  clipped = characters.first_items(kept).join("") + style.gap + characters.last_items(kept).join("")
  is_narrower = display_width(style.format_part(clipped)) < display_width(style.format_part(part))
  if is_narrower { clipped } else { part }
}
