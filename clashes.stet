// Keeps titles distinct. Names that come out with the same title all go back to their labels, which
// may be the titles of other names in turn.

must only panic explicitly

// Takes the title that each name wants and its printed label, and returns the one that it gets.
internal fn settle_clashes(wanted: [Text], labels: [Text]) -> List<Text> {
  require labels.size == wanted.size
  claim result.size == wanted.size
  claim if all_differ(labels) { all_differ(result) }
  claim every index in 0..wanted.size {
    result[index] == wanted[index] or result[index] == labels[index]
  }

  // A name loses its title only to another that wanted it too, or that has it now.
  claim every index in 0..wanted.size {
    result[index] == wanted[index] or any other in 0..wanted.size {
      other != index and (wanted[other] == wanted[index] or result[other] == wanted[index])
    }
  }

  var keepers = unique_texts(wanted)
  for index, title in wanted {
    invariant are_unique(wanted, keepers) and losses_are_forced(wanted, labels, keepers)
    invariant every other in 0..wanted.size {
      keepers.has(wanted[other]) or not keepers.has(labels[other]) or other >= index
    }

    if keepers.has(title) { continue }

    // A label can push out just one name, so following that chain does the work of all the rounds.
    var loser = index
    while keepers.swap_remove(labels.get(loser) else panic("each name has a label")) is some(next) {
      invariant are_unique(wanted, keepers) and losses_are_forced(wanted, labels, keepers)
      invariant loser < wanted.size and not keepers.has(wanted[loser])
      invariant every other in 0..wanted.size {
        keepers.has(wanted[other])
          or not keepers.has(labels[other])
          or other > index
          or other == loser
      }

      decreases keepers.size

      loser = next
    }
  }

  List.filled_by(wanted.size, index => {
    copy (if keepers.has(wanted[index]) { wanted[index] } else { labels[index] })
  })
}

// Returns each text that appears just once, with its position.
internal fn unique_texts(texts: [Text]) -> Map<Text, Size> {
  claim are_unique(texts, result)
  claim every at in 0..texts.size { result.has(texts[at]) or is_repeated(texts, at) }

  var unique = Map<Text, Size>(), repeated = Set<Text>()
  for index, text in texts {
    invariant are_unique(texts[..index], unique)
    invariant every other in texts[..index] { unique.has(other) or repeated.has(other) }
    invariant every other in repeated {
      any j in 0..index {
        texts[j] == other and any i in 0..j { texts[i] == other }
      }
    }

    prove if unique.get(text) is some(first) { texts[first] == text and first < index }
    if unique.swap_remove(text) is not none {
      repeated.add(text)
    } else if not repeated.has(text) {
      unique[text] = index
    }
  }

  unique
}

// The claims above are written in terms of these definitions.

pub spec fn all_differ(texts: [Text]) -> Bool {
  every j in 0..texts.size {
    every i in 0..j { texts[i] != texts[j] }
  }
}

// Each of the map's texts is at the position that it gives, and nowhere else.
pub spec fn are_unique(texts: [Text], positions: Map<Text, Size>) -> Bool {
  every text, position in positions {
    position < texts.size and every at in 0..texts.size { (texts[at] == text) == (at == position) }
  }
}

pub spec fn is_repeated(texts: [Text], at: Int) -> Bool {
  0 <= at < texts.size and any other in 0..texts.size { other != at and texts[other] == texts[at] }
}

// Each title that has no keeper was wanted twice, or is the label of a name that went back.
spec fn losses_are_forced(wanted: [Text], labels: [Text], keepers: Map<Text, Size>) -> Bool {
  labels.size == wanted.size and every index in 0..wanted.size {
    keepers.has(wanted[index]) or is_repeated(wanted, index) or any other in 0..wanted.size {
      other != index and not keepers.has(wanted[other]) and labels[other] == wanted[index]
    }
  }
}
