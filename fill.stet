// Uses a title's spare room to reveal more of its name.

must only panic explicitly

import ./ends { EndMarks, print_label }
import ./entry { Entry }
import ./label { abbreviate }
import ./showing { is_filled }
import ./style { Style }
import ./values { End }
import ./widths { fits, least_label_width, least_part_width, least_width, max_step, max_total }

// Returns the title that reveals the longest run of hidden parts and fits, or none if none fits.
internal fn fill_to_fit(
  entry: Entry<Text>,
  style: Style,
  from: End,
  width: Int,
  end_marks: EndMarks,
) -> Text? {
  claim if result is some(title) {
    fits(title, width) and is_filled(title, entry, style, end_marks is :left_off)
  }

  for depth in reverse depths_that_may_fit(entry, style, from, width, end_marks) {
    is_shown = shown_to_depth(entry, from, depth)
    title = print_label(abbreviate(entry.name, is_shown), style, end_marks)
    if fits(title, width) { return title }
  }

  none
}

// Returns the depths of the hidden parts at which a run might end and still fit, nearest first.
fn depths_that_may_fit(
  entry: Entry<Text>,
  style: Style,
  from: End,
  width: Int,
  end_marks: EndMarks,
) -> List<Size> {
  size = entry.name.size
  separator = least_width(style.separator)
  gap = least_width(style.gap)

  // Revealing more can print narrower, by closing a gap, so this can't stop at the first misfit.
  var depths = List<Size>(), least: i128 = least_label_width(entry.label, style)
  for depth in 0..size {
    // Without this, the sum would keep a guard that a user's release has to prove from our claims.
    invariant -max_total - i128(depth) * max_step <= least <= max_total + i128(depth) * max_step

    at = from.position(depth, size)
    if entry.is_shown[at] { continue }
    closes_gap = depth + 1 == size or entry.is_shown[from.position(depth + 1, size)]
    least += least_part_width(entry.name[at], style) + if closes_gap { -gap } else { separator }

    // A run starts at the near end, so only the far end can still have a gap to leave off.
    trims_gap = end_marks is :left_off
      and depth + 1 < size
      and not entry.is_shown[from.position(size - 1, size)]
    left_off = if trims_gap { gap + separator } else { 0 }
    if least - left_off <= width { depths.push(depth) }
  }

  depths
}

// Reveals every part up to and including the one at this depth.
fn shown_to_depth(entry: Entry<Text>, from: End, depth: Size) -> List<Bool> {
  claim result.size == entry.name.size

  size = entry.name.size
  List.filled_by(size, at => entry.is_shown[at] or from.position(at, size) <= depth)
}
