// Checks the rules for labels, and compares `Labels` with a slow model, on many small sets.
// ends.tests and fit_model.tests do the same for answers without end marks, and for titles.

import labels { End, Labels, Piece }

// With so few parts, names often share stretches and are often each other's tails.
type Part = Int where 0 <= it <= 2
type Name = List<Part>
type Pieces = List<Piece<Part>>

// `scattered` depends on the name as well as the position, so that labels line up in odd ways.
type Required = nothing | first | last | zeros | scattered | everything

fn Required.covers(self, name: [Part], at: Int) -> Bool {
  match self {
    :nothing => false
    :first => at == 0
    :last => at == name.size - 1
    :zeros => name[at] == 0
    :scattered => (name.sum(part => Int(part)) + name.size + at) % 3 == 0
    :everything => true
  }
}

data Draft { name: Name, shown: Set<Int> }

fn Draft.pieces(self) -> Pieces {
  var pieces: Pieces = []
  for at, part in @name {
    piece: Piece<Part> = if @shown.has(at) { :part(part) } else { :gap }
    if not (piece is :gap and pieces.last() is some(:gap)) { pieces.push(piece) }
  }

  pieces
}

// Follows the README's words, and compares every name with every other. It starts from the first
// part, and takes the names in the order given.
fn model_from_first(start: [Draft]) -> List<Pieces> {
  var drafts = copy start, settled = Set<Int>()
  while settled.size < drafts.size {
    round = copy drafts
    settled_before = copy settled
    for index, draft in round {
      if settled.has(index) { continue }
      alike = List.filled_by(round.size, i => i).filter(i => round[i].pieces() == draft.pieces())
      hidden = List.filled_by(draft.name.size, at => at).filter(at => not draft.shown.has(at))
      if hidden.is_empty() or (alike.size == 1 and not draft.shown.is_empty()) {
        settled.add(index)
        continue
      }

      group = alike.filter(i => not settled_before.has(i)).map(i => round[i].name)
      unshared = hidden.filter(at => {
        group.size == 1 or group.any(other => at >= other.size or other[at] != draft.name[at])
      })

      drafts[index].shown.add(
        if unshared.is_empty() { hidden[hidden.size - 1] } else { unshared[0] }
      )
    }
  }

  drafts.map(draft => draft.pieces())
}

fn model(names: [Name], required: Required, from: End) -> List<Pieces> {
  drafts = names.map(name => {
    positions = List.filled_by(name.size, at => at).filter(at => required.covers(name, at))
    match from {
      :first => Draft { name, shown: Set.of(positions) }
      :last => Draft {
        name: name.reversed(),
        shown: Set.of(positions.map(at => name.size - 1 - at)),
      }
    }
  })

  model_from_first(drafts).map(pieces => if from is :last { pieces.reversed() } else { pieces })
}

// Whether the pieces spell out the name from `at` on, with gaps only over parts that aren't
// required.
fn abbreviates(pieces: [Piece<Part>], name: [Part], at: Int, required: Required) -> Bool {
  piece = pieces.first() else return at == name.size
  if at == name.size { return false }
  match piece {
    :part(part) => name[at] == part and abbreviates(pieces[1..], name, at + 1, required)
    :gap => not required.covers(name, at)
      and pieces.get(1) is not some(:gap)
      and (abbreviates(pieces[1..], name, at + 1, required)
        or abbreviates(pieces, name, at + 1, required))
  }
}

fn check_rules(names: [Name], required: Required, from: End) {
  distinct = Set.of(names).keys()
  found = Labels.new(names, (name, at) => required.covers(name, at), from)
  expect found.entries.map(entry => entry.name) == distinct.sorted()

  all = distinct.map(name => copy (found.label_of(name) else panic("no label")))
  expect Set.of(all).size == distinct.size
  for index, label in all {
    expect found.resolve(label) == distinct[index]
    expect abbreviates(label.pieces, distinct[index], 0, required)
    expect label.pieces != [:gap]
  }

  expect all.map(label => label.pieces) == model(distinct, required, from)

  again = Labels.new(names.reversed() + names, (name, at) => required.covers(name, at), from)
  expect again.entries.map(entry => entry.label) == found.entries.map(entry => entry.label)
}

test "the rules hold for any names" (names: List<Name>, required: Required, from: End) {
  check_rules(names, required, from)
}

test "the rules hold for names around a shared stretch" (
  ends: List<(Part?, Part?, Part?)>,
  stretch: Name,
  required: Required,
  from: End,
) {
  names = ends.map(
    ((a, b, c)) => [a, b].filter_map(part => part) + stretch + [c].filter_map(part => part)
  )
  check_rules(names, required, from)
}

// Every name of zeros and ones that has up to three parts.
fn short_names() -> List<Name> {
  var names: List<Name> = [[]]
  for index in 0..7 {
    names.push(names[index] + [0])
    names.push(names[index] + [1])
  }

  names
}

test "the rules hold for every set of up to three short names" {
  names = short_names()
  required = each(Required.all)
  from = each(End.all)
  for a in 0..names.size {
    for b in 0..=a {
      for c in 0..=b { check_rules([names[b], names[a], names[c]], required, from) }
    }
  }

  check_rules(names, required, from)
}
