// Keeps the answers of `shorten` distinct, and the titles of `fit`. Each name wants one text, and
// has a fallback that no other name's is like. An answer falls back to the label with its end
// marks, and a title to the answer. Names that want the same text all go back to their fallbacks,
// which may be what other names want in turn.

must only panic explicitly

// Returns whether each name has to go back to its fallback.
internal fn settle_clashes(wanted: [Str], fallbacks: [Str]) -> List<Bool> {
  require fallbacks.size == wanted.size
  claim result.size == wanted.size
  claim if all_differ(fallbacks) {
    every j in 0..wanted.size {
      every i in 0..j {
        (if result[i] { fallbacks[i] } else { wanted[i] })
          != (if result[j] { fallbacks[j] } else { wanted[j] })
      }
    }
  }

  // A name loses its text only to another that wanted it too, or that has gone back to it.
  claim every index in 0..wanted.size {
    not result[index] or any other in 0..wanted.size {
      other != index
        and (wanted[other] == wanted[index] or result[other] and fallbacks[other] == wanted[index])
    }
  }

  var keepers = unique_texts(wanted)
  for index, text in wanted {
    invariant are_unique(wanted, keepers) and losses_are_forced(wanted, fallbacks, keepers)
    invariant every other in 0..wanted.size {
      keepers.has(wanted[other]) or not keepers.has(fallbacks[other]) or other >= index
    }

    if keepers.has(text) { continue }

    // A fallback can push out just one name, so following that chain does the work of all the
    // rounds.
    var loser = index
    while keepers.swap_remove(fallbacks.get(loser) else panic("each name has a fallback"))
        is some(next) {
      invariant are_unique(wanted, keepers) and losses_are_forced(wanted, fallbacks, keepers)
      invariant loser < wanted.size and not keepers.has(wanted[loser])
      invariant every other in 0..wanted.size {
        keepers.has(wanted[other])
          or not keepers.has(fallbacks[other])
          or other > index
          or other == loser
      }

      decreases keepers.size

      loser = next
    }
  }

  wanted.map(text => not keepers.has(text))
}

// Returns each text that appears just once, with its position.
internal fn unique_texts(texts: [Str]) -> Map<Str, Size> {
  claim are_unique(texts, result)
  claim every at in 0..texts.size { result.has(texts[at]) or is_repeated(texts, at) }

  var unique = Map<Str, Size>(), repeated = Set<Str>()
  for index, text in texts {
    invariant are_unique(texts[..index], unique)
    invariant every other in texts[..index] { unique.has(other) or repeated.has(other) }
    invariant every other in repeated {
      any j in 0..index {
        texts[j] == other and any i in 0..j { texts[i] == other }
      }
    }

    prove if unique.get(text) is some(first) { texts[first] == text and first < index }
    if unique.swap_remove(text) is not none {
      repeated.add(text)
    } else if not repeated.has(text) {
      unique[text] = index
    }
  }

  unique
}

// The claims above are written in terms of these definitions.

pub spec fn all_differ(texts: [Str]) -> Bool {
  every j in 0..texts.size {
    every i in 0..j { texts[i] != texts[j] }
  }
}

// Each of the map's texts is at the position that it gives, and nowhere else.
pub spec fn are_unique(texts: [Str], positions: Map<Str, Size>) -> Bool {
  every text, position in positions {
    position < texts.size and every at in 0..texts.size { (texts[at] == text) == (at == position) }
  }
}

pub spec fn is_repeated(texts: [Str], at: Int) -> Bool {
  0 <= at < texts.size and any other in 0..texts.size { other != at and texts[other] == texts[at] }
}

// Each text that has no keeper was wanted twice, or is the fallback of a name that went back.
spec fn losses_are_forced(wanted: [Str], fallbacks: [Str], keepers: Map<Str, Size>) -> Bool {
  fallbacks.size == wanted.size and every index in 0..wanted.size {
    keepers.has(wanted[index]) or is_repeated(wanted, index) or any other in 0..wanted.size {
      other != index and not keepers.has(wanted[other]) and fallbacks[other] == wanted[index]
    }
  }
}
