// How a label is made from a name and a choice of its parts.

must only panic explicitly

import ./values { Label, Piece }

// Keeps the parts that are marked as shown, and puts one gap for each stretch of the others.
pub fn abbreviate<Part: Owned + Copy>(name: [Part], is_shown: [Bool]) -> Label<Part> {
  require is_shown.size == name.size
  claim identical(result.pieces, abbreviation(name, is_shown, name.size))

  var pieces = List<Piece<Part>>()
  for at, part in name {
    if is_shown[at] {
      pieces.push(:part(part))
    } else if at == 0 or is_shown[at - 1] {
      pieces.push(:gap)
    }
  }

  Label { pieces }
}

// What the first `size` parts of a name look like in its label.
pub spec fn abbreviation<Part: Owned + Copy>(
  name: [Part],
  is_shown: [Bool],
  size: Int,
) -> [Piece<Part>] {
  require 0 <= size <= name.size, size <= is_shown.size
  decreases size
  claim (result.last() is some(:gap)) == (size > 0 and not is_shown[size - 1])
  claim every at in 1..result.size { not (result[at - 1] is :gap and result[at] is :gap) }
  claim every at in 0..size {
    if is_shown[at] {
      any piece in result { piece is :part(part) and identical(part, name[at]) }
    }
  }

  claim (result is [:gap]) == (size > 0 and every at in 0..size { not is_shown[at] })
  claim result.any(piece => piece is :gap) == any at in 0..size { not is_shown[at] }
  claim if every at in 0..size { is_shown[at] } {
    result.size == size
      and every at in 0..size { result[at] is :part(part) and identical(part, name[at]) }
  }

  if size == 0 { return [] }
  before = abbreviation(name, is_shown, size - 1)
  if is_shown[size - 1] { return before + [:part(name[size - 1])] }
  if before.last() is some(:gap) { before } else { before + [:gap] }
}
