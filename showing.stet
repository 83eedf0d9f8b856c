// Says, for the proofs, what a title shows of its name. None of this is ever run.

import ./ends { is_print_of }
import ./entry { Entry }
import ./label { abbreviation }
import ./style { Style }
import ./values { Label }

// The title shows every part that the label shows, in order, and clips none that's required.
pub spec fn shows_label(
  title: [u8],
  entry: Entry<Text>,
  style: Style,
  is_required: fn([Text], Int) -> Bool,
  trim_ends: Bool,
) -> Bool {
  is_print_of(title, entry.label, style, trim_ends)
    or is_filled(title, entry, style, trim_ends)
    or is_clipped(title, entry, style, is_required, trim_ends)
}

// It's the name's own parts, and hides none that the label shows.
pub spec fn is_filled(title: [u8], entry: Entry<Text>, style: Style, trim_ends: Bool) -> Bool {
  any is_shown: List<Bool> {
    prints(title, entry.name, is_shown, style, trim_ends) and every at in 0..entry.name.size {
      if entry.is_shown[at] { is_shown[at] }
    }
  }
}

// It's the label, but a part that isn't required may be clipped.
pub spec fn is_clipped(
  title: [u8],
  entry: Entry<Text>,
  style: Style,
  is_required: fn([Text], Int) -> Bool,
  trim_ends: Bool,
) -> Bool {
  any parts: List<Text> {
    prints(title, parts, entry.is_shown, style, trim_ends) and every at, part in entry.name {
      parts[at] == part
        or not is_required(entry.name, at) and is_clip_of(parts[at], part, style.gap)
    }
  }
}

// Some of the part's start, the gap mark, and some of its end. This doesn't say how much.
pub spec fn is_clip_of(clipped: [u8], part: [u8], gap: [u8]) -> Bool {
  any head in 0..=part.size {
    any tail in 0..=part.size { clipped == part[..head] + gap + part[tail..] }
  }
}

// The title is the shown parts in order, with one gap for each stretch of the others. With
// `trim_ends`, a stretch at either end may have none.
pub spec fn prints(
  title: [u8],
  parts: [Text],
  is_shown: [Bool],
  style: Style,
  trim_ends: Bool,
) -> Bool {
  // Every text is within this limit, but a user's proof has to be told so.
  if any part in parts { part.size > Size.max_items() } { return false }

  is_shown.size == parts.size and any label: Label<Text> {
    identical(label.pieces, abbreviation(parts, is_shown, parts.size))
      and is_print_of(title, label, style, trim_ends)
  }
}
