// Short, distinct labels for paths and other names that have several parts.
//
// A label is its name with some parts hidden behind gaps. No two names in a set have the same one,
// so it resolves back to its name.

pub module

must only panic explicitly

import ./entry as entry_module
import ./label as label_module
import ./refine as refinement
import ./style as style_module

pub type BadQuotes = style_module.BadQuotes
pub type BadStyle = style_module.BadStyle
pub type End = refinement.End
pub type Entry<Part: Owned + Key + Copy> = entry_module.Entry<Part>
pub type Label<Part: Owned> = label_module.Label<Part>
pub type Piece<Part: Owned> = label_module.Piece<Part>
pub type Style = style_module.Style

// A set of names and their labels. It never changes, since one more name can change other labels.
// `entries` has each name once, in ascending order.
pub type Labels<Part: Owned + Key + Copy + Ordered> {
  pub readonly entries: List<Entry<Part>>,
  owners: Map<Label<Part>, Size>,
}

// Finds a label for each name. A name that's given twice counts once. `is_required(name, at)` says
// whether the part at that position must always show, and `from` is the end that's tried first.
pub fn Labels.new(
  names: [List<Part>],
  is_required: fn([Part], Int) -> Bool,
  from: End = :last,
) -> Labels<Part> {
  var distinct = names.sorted()
  distinct.dedup()

  var entries = List<Entry<Part>>()
  for name in take distinct { entries.push(Entry.new(name, is_required)) }
  owners = refinement.refine(edit entries, from)
  Labels { entries, owners }
}

// Returns none if the name isn't in the set.
pub fn Labels.label_of(self, name: [Part]) -> read Label<Part>? {
  entry = try @entries.get(@entries.partition_point(entry => entry.name[..] < name))
  if entry.name == name { entry.label } else { none }
}

// Returns the name that has exactly this label, or none if no name in the set does.
pub fn Labels.resolve(self, label: Label<Part>) -> [Part]? { @entries[try @owners.get(label)].name }

// Does the whole job for names that are text. It splits each one at the style's separator, and
// returns the printed labels in the order of `names`.
pub fn shorten(
  names: [Text],
  style: Style,
  is_required: fn([Text], Int) -> Bool,
  from: End = :last,
) -> List<Text> {
  split_names = names.map(name => style.split(name))
  labels = Labels.new(split_names, is_required, from)
  split_names.map(name => style.format(labels.label_of(name) else panic("every name has a label")))
}

// Three common choices for `is_required`.

pub fn last_part<Part>(name: [Part], at: Int) -> Bool { at == name.size - 1 }
pub fn first_part<Part>(_name: [Part], at: Int) -> Bool { at == 0 }
pub fn no_part<Part>(_name: [Part], _at: Int) -> Bool { false }
