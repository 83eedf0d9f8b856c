// Fits labels to a width, which is counted in a terminal's columns.

must only panic explicitly

import unicode { display_width }
import ./clashes { settle_clashes, unique_texts }
import ./clip { clip_to_fit }
import ./ends { is_print_of, print_labels }
import ./entry { Entry }
import ./fill { fill_to_fit }
import ./showing { shows_label }
import ./style { Style }
import ./values { End, Title }
import ./wholes { is_other_name, spells_another }
import ./widths { fits }

// `all` has a title for each name, in the order that the names were given.
pub type Titles { pub readonly all: List<Title>, names: Map<Text, Text> }

internal fn Titles.new(names: [Text], take all: List<Title>) -> Titles {
  require all.size == names.size
  claim result.all == old all
  claim every title in result.all { result.names.has(title.text) }
  claim every text, name in result.names {
    any at in 0..names.size { result.all[at].text == text and names[at] == name }
  }

  var owners = Map<Text, Text>()
  for at, title in all { owners[title.text] = names[at] }

  Titles { all, names: owners }
}

// Returns the whole name whose title is exactly this text, or none if no name in the set has it.
pub fn Titles.resolve(self, title: Str) -> Str? {
  claim never panics
  claim terminates

  (try @names.get(title))[..]
}

// Returns a different title for each entry. `names` has their names as they were given.
internal fn fit_entries(
  entries: [Entry<Text>],
  names: [Text],
  style: Style,
  is_required: fn([Text], Int) -> Bool,
  width: Int,
  from: End,
  fill: Bool,
  trim_ends: Bool,
) -> List<Title> {
  claim result.size == entries.size
  claim if every j in 0..entries.size {
    every i in 0..j { entries[i].label != entries[j].label }
  } {
    every j in 0..result.size {
      every i in 0..j { result[i].text != result[j].text }
    }
  }

  claim every at, title in result {
    not spells_another(title.text, entries[at].name, names, style)
  }

  claim every title in result { title.is_too_wide == (display_width(title.text) > width) }
  claim if print_labels(entries, names, style, trim_ends) returns labels {
    every at, title in result {
      if title.is_too_wide { title.text == labels[at] }
    }
  }

  claim every at, title in result {
    shows_label(title.text, entries[at], style, is_required, trim_ends)
  }

  labels = print_labels(entries, names, style, trim_ends)
  picks = List.filled_by(entries.size, at => {
    pick_title(entries[at], labels[at], style, is_required, width, from, fill, trim_ends)
  })

  // End marks may tell two picks apart. If they have their marks already, picking again can't help.
  unique = if trim_ends { unique_texts(picks) } else { Map<Text, Size>() }
  known = Set.of(names)
  wanted = List.filled_by(entries.size, at => {
    entry = entries[at]
    first = picks[at]
    is_repeated = trim_ends and not unique.has(first)
    if not is_repeated and not is_other_name(first, entry.name, known, style) { return first }

    second = pick_title(entry, labels[at], style, is_required, width, from, fill, trim_ends: false)
    if is_other_name(second, entry.name, known, style) { copy labels[at] } else { second }
  })

  settle_clashes(wanted, labels).map(text => Title { text, is_too_wide: not fits(text, width) })
}

// Returns the first that fits of filled, the label and clipped, or else the label. `label` is what
// `shorten` answers, so `trim_ends` only decides the end marks of a filled or clipped title.
fn pick_title(
  entry: Entry<Text>,
  label: Str,
  style: Style,
  is_required: fn([Text], Int) -> Bool,
  width: Int,
  from: End,
  fill: Bool,
  trim_ends: Bool,
) -> Text {
  claim display_width(result) <= width or result == label
  claim result == label or shows_label(result, entry, style, is_required, trim_ends)

  if fill and fill_to_fit(entry, style, from, width, trim_ends) is some(filled) { return filled }
  if fits(label, width) { return label }

  // A label that had to keep its end marks would clash again if it were clipped without them.
  is_trimmed = trim_ends and label != style.format(entry.label)
  clip_to_fit(entry, style, is_required, width, is_trimmed) else label
}
