// Partition refinement. In each round, the names whose labels look alike form a group. A name that
// stands alone keeps its label for good, and each of the others reveals one more part.
//
// A part's depth is how far it is from the end of its name that's tried first.

must only panic explicitly

import ./entry { Entry }
import ./label { Label }

// The end of a name whose parts are revealed first, and at which names are lined up to compare
// them.
pub type End = first | last

fn End.position(self, depth: Size, size: Size) -> Size {
  require depth < size

  match self {
    :first => depth
    :last => size - 1 - depth
  }
}

// The names that have the same label in one round. `is_shared` says, by depth, where they all have
// the same part as the entry at `first`. It's empty for a group of one, which shares nothing.
type Group { first: Size, is_alone: Bool = true, is_shared: List<Bool> = [] }

// Reveals parts until the entries' labels all differ, and returns the index of each label's entry.
// The names have to be distinct.
pub fn refine<Part: Owned + Key + Copy>(
  edit entries: [Entry<Part>],
  from: End,
) -> Map<Label<Part>, Size> {
  var owners = Map<Label<Part>, Size>()
  var unsettled: List<Size> = List.filled_by(entries.size, index => index)
  while not unsettled.is_empty() {
    // The groups are made afresh, since names from two of them can come to look alike.
    groups = group_by_label(entries, unsettled, from)
    var remaining = List<Size>()
    for index in unsettled {
      edit entry = entries[index]
      group = groups.get(entry.label) else panic("every unsettled name is in a group")
      stands_alone = group.is_alone and entry.is_shown.has(true) and not owners.has(entry.label)
      if not stands_alone and next_to_reveal(entry.is_shown, group.is_shared, from) is some(at) {
        entry.reveal_part(at)
        remaining.push(index)
      } else {
        owners[entry.label] = index
      }
    }

    unsettled = remaining
  }

  owners
}

fn group_by_label<Part: Owned + Key + Copy>(
  entries: [Entry<Part>],
  indexes: [Size],
  from: End,
) -> Map<Label<Part>, Group> {
  var groups = Map<Label<Part>, Group>()
  for index in indexes {
    entry = entries[index]
    if edit groups.get(entry.label) is some(group) {
      group.join(entries[group.first].name, entry.name, from)
    } else {
      groups[entry.label] = Group { first: index }
    }
  }

  groups
}

fn Group.join<Part: Equal>(edit self, first: [Part], name: [Part], from: End) {
  if @is_alone { @is_shared = List.filled(first.size, true) }
  @is_alone = false
  @is_shared.truncate(min(first.size, name.size))
  for depth in 0..@is_shared.size {
    if first[from.position(depth, first.size)] != name[from.position(depth, name.size)] {
      @is_shared[depth] = false
    }
  }
}

// Returns the position of the nearest hidden part that the group doesn't share, or none if nothing
// is hidden. If all that's hidden is shared, as when a name is the tail of the others, it's the
// farthest one, which shows where the name runs out.
fn next_to_reveal(is_shown: [Bool], is_shared: [Bool], from: End) -> Size? {
  var farthest: Size? = none
  for depth in 0..is_shown.size {
    at = from.position(depth, is_shown.size)
    if is_shown[at] { continue }
    if depth >= is_shared.size or not is_shared[depth] { return at }
    farthest = at
  }

  farthest
}
