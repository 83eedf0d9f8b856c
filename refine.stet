// Partition refinement. In each round, the names whose labels look alike form a group. A name that
// stands alone keeps its label for good, and each of the others reveals one more part.
//
// A part's depth is how far it is from the end of its name that's tried first.

must only panic explicitly

import ./entry { Entry, whole_label_is_unique }
import ./label { Label }

// The end of a name whose parts are revealed first, and at which names are lined up to compare
// them.
pub type End = first | last

fn End.position(self, depth: Size, size: Size) -> Size {
  require depth < size

  match self {
    :first => depth
    :last => size - 1 - depth
  }
}

// The names that have the same label in one round. `is_shared` says, by depth, where they all have
// the same part as the entry at `first`. It's empty for a group of one, which shares nothing.
type Group { first: Size, is_alone: Bool = true, is_shared: List<Bool> = [] }

// Reveals parts until the entries' labels all differ, and returns the index of each label's entry.
pub fn refine<Part: Owned + Key + Copy>(
  edit entries: [Entry<Part>],
  from: End,
) -> Map<Label<Part>, Size> {
  proved require are_distinct(entries)
  claim never panics
  claim terminates
  claim only_revealed(old entries, entries)
  claim owners_are_right(entries, result)
  claim every index in 0..entries.size { is_settled(entries, result, index) }
  claim every label, _ in result { label.pieces != [:gap] }

  var owners = Map<Label<Part>, Size>()
  var unsettled: List<Size> = List.filled_by(entries.size, index => index)

  // Each round costs every unsettled name a hidden part, and no list has this many items.
  spec var rounds_left = 1 << 57
  while not unsettled.is_empty() {
    invariant only_revealed(old entries, entries) and owners_are_right(entries, owners)
    invariant is_ascending(unsettled) and every index in unsettled { index < entries.size }
    invariant every index in 0..entries.size {
      unsettled.has(index) or is_settled(entries, owners, index)
    }

    invariant every _, index in owners { not unsettled.has(index) }
    invariant every index in unsettled { entries[index].is_shown.count_of(false) < rounds_left }
    invariant rounds_left >= 0
    decreases rounds_left

    // The groups are made afresh, since names from two of them can come to look alike.
    groups = group_by_label(entries, unsettled, from)
    var remaining = List<Size>()
    for done, index in unsettled {
      invariant only_revealed(old entries, entries) and owners_are_right(entries, owners)
      invariant is_ascending(remaining) and every other in remaining { other < entries.size }
      invariant every other in remaining {
        every k in done..unsettled.size { other < unsettled[k] }
      }

      invariant every other in 0..entries.size {
        remaining.has(other) or unsettled[done..].has(other) or is_settled(entries, owners, other)
      }

      invariant every _, other in owners {
        not remaining.has(other) and not unsettled[done..].has(other)
      }

      invariant every k in done..unsettled.size { groups.has(entries[unsettled[k]].label) }
      invariant every k in done..unsettled.size {
        entries[unsettled[k]].is_shown.count_of(false) < rounds_left
      }

      invariant every other in remaining {
        entries[other].is_shown.count_of(false) < rounds_left - 1
      }

      // A name with nothing left to reveal has to settle, so its label had better be free.
      prove if not entries[index].is_shown.has(false) { not owners.has(entries[index].label) } by {
        if owners.get(entries[index].label) is some(owner) {
          whole_label_is_unique(entries[index], entries[owner])
        }
      }

      edit entry = entries[index]
      group = groups.get(entry.label) else panic("every unsettled name is in a group")

      // A label that's only a gap would say nothing, so it doesn't count as standing alone.
      stands_alone = group.is_alone and entry.is_shown.has(true) and not owners.has(entry.label)
      if not stands_alone and next_to_reveal(entry.is_shown, group.is_shared, from) is some(at) {
        entry.reveal_part(at)
        remaining.push(index)
      } else {
        owners[entry.label] = index
      }
    }

    unsettled = remaining
    spec rounds_left -= 1
  }

  owners
}

fn group_by_label<Part: Owned + Key + Copy>(
  entries: [Entry<Part>],
  indexes: [Size],
  from: End,
) -> Map<Label<Part>, Group> {
  proved require every index in indexes { index < entries.size }
  claim every index in indexes { result.has(entries[index].label) }

  var groups = Map<Label<Part>, Group>()
  for index in indexes {
    invariant every _, group in groups { group.first < entries.size }

    entry = entries.get(index) else panic("each index is an entry's")
    if edit groups.get(entry.label) is some(group) {
      first = entries.get(group.first) else panic("a group starts with an entry")
      group.join(first.name, entry.name, from)
    } else {
      groups[entry.label] = Group { first: index }
    }
  }

  groups
}

fn Group.join<Part: Equal>(edit self, first: [Part], name: [Part], from: End) {
  if @is_alone { @is_shared = List.filled(first.size, true) }
  @is_alone = false
  @is_shared.truncate(min(first.size, name.size))
  for depth in 0..@is_shared.size {
    if first[from.position(depth, first.size)] != name[from.position(depth, name.size)] {
      @is_shared[depth] = false
    }
  }
}

// Returns the position of the nearest hidden part that the group doesn't share, or none if nothing
// is hidden. If all that's hidden is shared, as when a name is the tail of the others, it's the
// farthest one, which shows where the name runs out.
fn next_to_reveal(is_shown: [Bool], is_shared: [Bool], from: End) -> Size? {
  claim (result is none) == not is_shown.has(false)
  claim if result is some(at) { at < is_shown.size and not is_shown[at] }

  var farthest: Size? = none
  for depth in 0..is_shown.size {
    invariant if farthest is none {
      every at in 0..is_shown.size {
        is_shown[at] or (if from is :first { at } else { is_shown.size - 1 - at }) >= depth
      }
    }

    at = from.position(depth, is_shown.size)
    if is_shown[at] { continue }
    if depth >= is_shared.size or not is_shared[depth] { return at }
    farthest = at
  }

  farthest
}

// The claims above are written in terms of these definitions.

pub spec fn are_distinct<Part: Owned + Key + Copy>(entries: [Entry<Part>]) -> Bool {
  every j in 0..entries.size {
    every i in 0..j { entries[i].name != entries[j].name }
  }
}

// The names are the same, and all that was shown still is.
pub spec fn only_revealed<Part: Owned + Key + Copy>(
  before: [Entry<Part>],
  after: [Entry<Part>],
) -> Bool {
  after.size == before.size and every index in 0..before.size {
    after[index].name == before[index].name and every at in 0..before[index].name.size {
      if before[index].is_shown[at] { after[index].is_shown[at] }
    }
  }
}

pub spec fn owners_are_right<Part: Owned + Key + Copy>(
  entries: [Entry<Part>],
  owners: Map<Label<Part>, Size>,
) -> Bool {
  every label, index in owners { index < entries.size and entries[index].label == label }
}

pub spec fn is_settled<Part: Owned + Key + Copy>(
  entries: [Entry<Part>],
  owners: Map<Label<Part>, Size>,
  index: Int,
) -> Bool {
  0 <= index < entries.size and owners.get(entries[index].label) is some(owner) and owner == index
}

spec fn is_ascending(indexes: [Size]) -> Bool {
  every j in 0..indexes.size {
    every i in 0..j { indexes[i] < indexes[j] }
  }
}
