// Partition refinement. In each round, the names whose labels look alike form a group. A name that
// stands alone keeps its label for good, and each of the others reveals one more part.
//
// A part's depth is how far it is from the end of its name that's tried first.

must only panic explicitly

import ./entry { Entry, whole_label_is_unique }
import ./rounds { Rounds, has_stood_alone, leads_to, shows_one_more, stands_alone }
import ./values { End, Label }

// The names that have the same label in one round. `is_shared` says, by depth, where they all have
// the same part as the entry at `first`. It's empty for a group of one, which shares nothing.
type Group { first: Size, is_alone: Bool = true, is_shared: List<Bool> = [] }

// Reveals parts until the entries' labels all differ, and returns the index of each label's entry.
// If this were `pub`, every user would have to prove its `proved require` for their own part type.
internal fn refine<Part: Owned + Key + Copy>(
  edit entries: [Entry<Part>],
  from: End,
) -> Map<Label<Part>, Size> {
  proved require are_distinct(entries)
  claim never panics
  claim terminates
  claim only_revealed(old entries, entries)
  claim owners_are_right(entries, result)
  claim every index in 0..entries.size { is_settled(entries, result, index) }
  claim every label, _ in result { label.pieces != [:gap] }
  claim any past: Rounds<Part> {
    identical(past.first, old entries) and leads_to(past.first, past.starts, entries)
  }

  var owners = Map<Label<Part>, Size>()
  var unsettled: List<Size> = List.filled_by(entries.size, index => index)
  spec var past = Rounds<Part> { first: entries, starts: [] }

  // Each round costs every unsettled name a hidden part, and no list has this many items.
  spec var rounds_left = 1 << 57
  while not unsettled.is_empty() {
    // A user's release needs this said plainly, here and in `run_round`, to prove its `require`.
    invariant every index in unsettled { index < entries.size }
    invariant only_revealed(old entries, entries) and is_between_rounds(entries, owners, unsettled)
    invariant identical(past.first, old entries) and leads_to(past.first, past.starts, entries)
    invariant every index in 0..entries.size {
      unsettled.has(index) != has_stood_alone(past.starts, index)
    }

    invariant every index in unsettled { entries[index].is_shown.count_of(false) < rounds_left }
    decreases rounds_left

    spec past = Rounds<Part> { ..past, starts: past.starts + [entries] }
    unsettled = run_round(edit entries, edit owners, unsettled, from)
    spec rounds_left -= 1
  }

  owners
}

// Settles each unsettled name that stands alone. The others each reveal a part, and are returned.
fn run_round<Part: Owned + Key + Copy>(
  edit entries: [Entry<Part>],
  edit owners: Map<Label<Part>, Size>,
  unsettled: [Size],
  from: End,
) -> List<Size> {
  require every index in unsettled { index < entries.size }
  proved require are_distinct(entries), is_between_rounds(entries, owners, unsettled)
  claim never panics
  claim every index in result { index < entries.size }
  claim only_revealed(old entries, entries) and is_between_rounds(entries, owners, result)
  claim every index in 0..entries.size {
    result.has(index) == (unsettled.has(index) and not stands_alone(old entries, index))
  }

  claim every index in 0..entries.size {
    if result.has(index) {
      shows_one_more((old entries)[index], entries[index])
    } else {
      identical(entries[index], (old entries)[index])
    }
  }

  // The groups are made afresh, since names from two of them can come to look alike.
  groups = group_by_label(entries, unsettled, from)
  var remaining = List<Size>()
  for done, index in unsettled {
    invariant every other in remaining { other < entries.size }
    invariant only_revealed(old entries, entries) and owners_are_right(entries, owners)
    invariant every other in remaining {
      every k in done..unsettled.size { other < unsettled[k] }
    }

    invariant every other in 0..entries.size {
      remaining.has(other) or unsettled[done..].has(other) or is_settled(entries, owners, other)
    }

    invariant every _, other in owners {
      not remaining.has(other) and not unsettled[done..].has(other)
    }

    invariant every other in 0..entries.size {
      remaining.has(other)
        == (unsettled[..done].has(other) and not stands_alone(old entries, other))
    }

    invariant every other in 0..entries.size {
      if remaining.has(other) {
        shows_one_more((old entries)[other], entries[other])
      } else {
        identical(entries[other], (old entries)[other])
      }
    }

    prove identical(entries[index], (old entries)[index])

    // A name with nothing left to reveal has to settle, so it had better stand alone.
    prove if not entries[index].is_shown.has(false) { stands_alone(old entries, index) } by {
      prove every other in 0..entries.size {
        other == index or (old entries)[other].label != entries[index].label
      } by {
        whole_label_is_unique(entries[index], (old entries)[other])
      }
    }

    prove if stands_alone(old entries, index) { not owners.has(entries[index].label) }
    prove stands_alone(old entries, index)
      == (groups.get(entries[index].label) is some(found)
        and found.is_alone
        and entries[index].label.pieces != [:gap]
        and not owners.has(entries[index].label))

    edit entry = entries[index]
    group = groups.get(entry.label) else panic("every unsettled name is in a group")

    // A label that's only a gap would say nothing, so it doesn't count as standing alone.
    can_settle = group.is_alone and entry.is_shown.has(true) and not owners.has(entry.label)
    if not can_settle and next_to_reveal(entry.is_shown, group.is_shared, from) is some(at) {
      entry.reveal_part(at)
      remaining.push(index)
    } else {
      owners[entry.label] = index
    }
  }

  remaining
}

fn group_by_label<Part: Owned + Key + Copy>(
  entries: [Entry<Part>],
  indexes: [Size],
  from: End,
) -> Map<Label<Part>, Group> {
  proved require is_ascending(indexes), every index in indexes { index < entries.size }
  claim every index in indexes {
    result.get(entries[index].label) is some(group)
      and group.is_alone == every other in indexes {
        other == index or entries[other].label != entries[index].label
      }
  }

  var groups = Map<Label<Part>, Group>()
  for done, index in indexes {
    // A user's `claim never panics` is proved only if this stays apart from the next invariant.
    invariant every _, group in groups { group.first < entries.size }
    invariant every label, group in groups {
      indexes[..done].has(group.first)
        and entries[group.first].label == label
        and group.is_alone == every other in indexes[..done] {
          other == group.first or entries[other].label != label
        }
    }

    invariant every other in indexes[..done] { groups.has(entries[other].label) }

    entry = entries.get(index) else panic("each index is an entry's")
    if edit groups.get(entry.label) is some(group) {
      first = entries.get(group.first) else panic("a group starts with an entry")
      group.join(first.name, entry.name, from)
    } else {
      groups[entry.label] = Group { first: index }
    }
  }

  groups
}

fn Group.join<Part: Equal>(edit self, first: [Part], name: [Part], from: End) {
  if @is_alone { @is_shared = List.filled(first.size, true) }
  @is_alone = false
  @is_shared.truncate(min(first.size, name.size))
  for depth in 0..@is_shared.size {
    if first[from.position(depth, first.size)] != name[from.position(depth, name.size)] {
      @is_shared[depth] = false
    }
  }
}

// Returns the position of the nearest hidden part that the group doesn't share, or none if nothing
// is hidden. If all that's hidden is shared, as when a name is the tail of the others, it's the
// farthest one, which shows where the name runs out.
fn next_to_reveal(is_shown: [Bool], is_shared: [Bool], from: End) -> Size? {
  claim (result is none) == not is_shown.has(false)
  claim if result is some(at) { at < is_shown.size and not is_shown[at] }

  var farthest: Size? = none
  for depth in 0..is_shown.size {
    invariant if farthest is none {
      every at in 0..is_shown.size {
        is_shown[at] or (if from is :first { at } else { is_shown.size - 1 - at }) >= depth
      }
    }

    at = from.position(depth, is_shown.size)
    if is_shown[at] { continue }
    if depth >= is_shared.size or not is_shared[depth] { return at }
    farthest = at
  }

  farthest
}

// The claims above are written in terms of these definitions.

pub spec fn are_distinct<Part: Owned + Key + Copy>(entries: [Entry<Part>]) -> Bool {
  every j in 0..entries.size {
    every i in 0..j { entries[i].name != entries[j].name }
  }
}

// The names are the same, and all that was shown still is.
pub spec fn only_revealed<Part: Owned + Key + Copy>(
  before: [Entry<Part>],
  after: [Entry<Part>],
) -> Bool {
  after.size == before.size and every index in 0..before.size {
    after[index].name == before[index].name and every at in 0..before[index].name.size {
      if before[index].is_shown[at] { after[index].is_shown[at] }
    }
  }
}

pub spec fn owners_are_right<Part: Owned + Key + Copy>(
  entries: [Entry<Part>],
  owners: Map<Label<Part>, Size>,
) -> Bool {
  every label, index in owners { index < entries.size and entries[index].label == label }
}

pub spec fn is_settled<Part: Owned + Key + Copy>(
  entries: [Entry<Part>],
  owners: Map<Label<Part>, Size>,
  index: Int,
) -> Bool {
  0 <= index < entries.size and owners.get(entries[index].label) is some(owner) and owner == index
}

// Every name is either settled, on a label that isn't just a gap, or else is listed once in
// `unsettled`.
spec fn is_between_rounds<Part: Owned + Key + Copy>(
  entries: [Entry<Part>],
  owners: Map<Label<Part>, Size>,
  unsettled: [Size],
) -> Bool {
  owners_are_right(entries, owners)
    and is_ascending(unsettled)
    and (every index in unsettled { index < entries.size })
    and (every index in 0..entries.size {
      unsettled.has(index) or is_settled(entries, owners, index)
    })
    and every label, index in owners { not unsettled.has(index) and label.pieces != [:gap] }
}

spec fn is_ascending(indexes: [Size]) -> Bool {
  every j in 0..indexes.size {
    every i in 0..j { indexes[i] < indexes[j] }
  }
}
