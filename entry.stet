// A name, and how much of it its label shows.

must only panic explicitly

import ./label { abbreviate, abbreviation }
import ./values { Label }

// `is_shown` says which of the name's parts are in the label.
pub type Entry<Part: Owned + Key + Copy> {
  pub readonly name: List<Part>,
  pub readonly is_shown: List<Bool>,
  pub readonly label: Label<Part>,
} where is_shown.size == name.size
  claim identical(@label.pieces, abbreviation(@name, @is_shown, @name.size))

// Starts with only the required parts shown.
internal fn Entry.new(take name: List<Part>, is_required: fn([Part], Int) -> Bool) -> Entry<Part> {
  claim result.name == old name
  claim every at in 0..result.name.size { result.is_shown[at] == is_required(result.name, at) }

  is_shown = List.filled_by(name.size, at => is_required(name, at))
  label = abbreviate(name, is_shown)
  Entry { name, is_shown, label }
}

internal fn Entry.reveal_part(edit self, at: Size) {
  require at < @name.size
  claim @name == old @name and @is_shown == (old @is_shown).with_item_at(at, true)

  @is_shown[at] = true
  @label = abbreviate(@name, @is_shown)
}

// A label that hides nothing can't be any other name's, which is why refinement always succeeds.
pub proof fn whole_label_is_unique<Part: Owned + Key + Copy>(
  whole: Entry<Part>,
  other: Entry<Part>,
) {
  require not whole.is_shown.has(false)
  claim if whole.label == other.label { whole.name == other.name }
}
