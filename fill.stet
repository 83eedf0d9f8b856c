// Uses a title's spare room to reveal more of its name.

must only panic explicitly

import ./entry { Entry }
import ./label { Label, abbreviate }
import ./refine { End }
import ./style { Style }
import ./widths { fits }

// Returns the title that reveals the longest run of hidden parts and fits, or none if none fits.
internal fn fill_to_fit(entry: Entry<Text>, style: Style, from: End, width: Int) -> Text? {
  // Revealing more can print narrower, by closing a gap, so this can't stop at the first misfit.
  for depth in reverse 0..entry.name.size {
    if entry.is_shown[from.position(depth, entry.name.size)] { continue }
    title = style.format(fill_label(entry, from, depth))
    if fits(title, width) { return title }
  }

  none
}

// Reveals every part up to and including the one at this depth.
fn fill_label(entry: Entry<Text>, from: End, depth: Size) -> Label<Text> {
  size = entry.name.size
  is_shown = List.filled_by(size, at => entry.is_shown[at] or from.position(at, size) <= depth)
  abbreviate(entry.name, is_shown)
}
