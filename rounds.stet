// Says, for the proofs, when a name reveals a part and when it stops. None of this is ever run.

import ./entry { Entry }

// The entries as they were at first, and at the start of each round.
pub spec data Rounds<Part: Owned + Key + Copy> {
  first: List<Entry<Part>>,
  starts: List<List<Entry<Part>>>,
}

// Its label is unlike every other, and isn't just a gap.
pub spec fn stands_alone<Part: Owned + Key + Copy>(entries: [Entry<Part>], index: Int) -> Bool {
  0 <= index < entries.size
    and entries[index].label.pieces != [:gap]
    and every other in 0..entries.size {
      other == index or entries[other].label != entries[index].label
    }
}

pub spec fn shows_one_more<Part: Owned + Key + Copy>(
  before: Entry<Part>,
  after: Entry<Part>,
) -> Bool {
  after.name == before.name and any at in 0..before.is_shown.size {
    not before.is_shown[at] and after.is_shown == before.is_shown.with_item_at(at, true)
  }
}

pub spec fn has_stood_alone<Part: Owned + Key + Copy>(starts: [[Entry<Part>]], index: Int) -> Bool {
  any round in 0..starts.size { stands_alone(starts[round], index) }
}

// Whether rounds that started as in `starts` lead from `first` to `last`. In each round, a name
// that has ever stood alone stays as it is, and every other name shows exactly one more part. This
// doesn't say which part.
pub spec fn leads_to<Part: Owned + Key + Copy>(
  first: [Entry<Part>],
  starts: [[Entry<Part>]],
  last: [Entry<Part>],
) -> Bool {
  decreases starts.size

  // The names stay the same, and one that stands alone from the first never changes.
  claim if result {
    last.size == first.size and every index in 0..first.size {
      last[index].name == first[index].name
        and if stands_alone(first, index) {
          identical(last[index], first[index])
            and (starts.is_empty() or has_stood_alone(starts, index))
        }
    }
  }

  before = starts.last() else return identical(last, first)
  leads_to(first, starts[..starts.size - 1], before)
    and last.size == before.size
    and every index in 0..last.size {
      if has_stood_alone(starts, index) {
        identical(last[index], before[index])
      } else {
        shows_one_more(before[index], last[index])
      }
    }
}
