// What a label is, and how one is made from a name and a choice of its parts.

must only panic explicitly

// A gap stands for one or more hidden parts.
pub type Piece<Part: Owned> = part(Part) | gap

// A name with some of its parts hidden.
pub data Label<Part: Owned> { pieces: List<Piece<Part>> }

// Keeps the parts that are marked as shown, and puts one gap for each stretch of the others.
pub fn abbreviate<Part: Owned + Copy>(name: [Part], is_shown: [Bool]) -> Label<Part> {
  require is_shown.size == name.size

  var pieces = List<Piece<Part>>()
  for at, part in name {
    if is_shown[at] {
      pieces.push(:part(part))
    } else if at == 0 or is_shown[at - 1] {
      pieces.push(:gap)
    }
  }

  Label { pieces }
}
