// Short, distinct labels for paths and other names that have several parts.
//
// A label is its name with some parts hidden behind gaps. No two names in a set have the same one,
// so it resolves back to its name.

pub module

must only panic explicitly

import unicode { display_width }
import ./answers { choose_answers }
import ./ends { is_print_of, printed_trimmed }
import ./entry as entry_module
import ./proofs/order { names_are_ordered }
import ./refine as refinement
import ./rounds { Rounds, leads_to }
import ./showing { shows_label }
import ./style as style_module { printed, printed_whole, tokens }
import ./titles as titles_module { FitOptions, fit_entries }
import ./values

pub type BadQuotes = values.BadQuotes
pub type BadStyle = values.BadStyle
pub type BadWidth = values.BadWidth
pub type End = values.End
pub type Entry<Part: Owned + Key + Copy> = entry_module.Entry<Part>
pub type Label<Part: Owned> = values.Label<Part>
pub type Piece<Part: Owned> = values.Piece<Part>
pub type Style = style_module.Style
pub type Title = values.Title
pub type Titles = titles_module.Titles

// A set of names and their labels. It never changes, since one more name can change other labels.
// `entries` has each name once, in ascending order.
pub type Labels<Part: Owned + Key + Copy + Ordered> {
  pub readonly entries: List<Entry<Part>>,
  owners: Map<Label<Part>, Size>,
}
  claim every j in 0..@entries.size {
    every i in 0..j { @entries[i].name < @entries[j].name }
  }
  claim refinement.owners_are_right(@entries, @owners)
  claim every index in 0..@entries.size { refinement.is_settled(@entries, @owners, index) }
  claim every entry in @entries { entry.label.pieces != [:gap] }

// Finds a label for each name. A name that's given twice counts once. `is_required(name, at)` says
// whether the part at that position must always show, and `from` is the end that's tried first.
pub fn Labels.new(
  names: [List<Part>],
  is_required: fn([Part], Int) -> Bool,
  from: End = :last,
) -> Labels<Part> {
  claim every name in names { result.entries.any(entry => entry.name == name) }
  claim every entry in result.entries { names.has(entry.name) }
  claim every entry in result.entries {
    every at in 0..entry.name.size {
      if is_required(entry.name, at) { entry.is_shown[at] }
    }
  }

  // A name starts with just its required parts, and stops revealing as soon as it stands alone.
  claim any past: Rounds<Part> {
    leads_to(past.first, past.starts, result.entries) and every entry in past.first {
      every at in 0..entry.name.size { entry.is_shown[at] == is_required(entry.name, at) }
    }
  }

  // The work sees only the sorted set, so the caller's order can't affect it.
  label_distinct(sorted_distinct(names), is_required, from)
}

fn label_distinct<Part: Owned + Key + Copy + Ordered>(
  take distinct: List<List<Part>>,
  is_required: fn([Part], Int) -> Bool,
  from: End,
) -> Labels<Part> {
  proved require every j in 0..distinct.size {
    every i in 0..j { distinct[i] < distinct[j] }
  }

  var entries = List<Entry<Part>>()
  spec all = distinct
  for done, name in take distinct {
    invariant entries.size == done and every index in 0..done { entries[index].name == all[index] }
    invariant every entry in entries {
      every at in 0..entry.name.size { entry.is_shown[at] == is_required(entry.name, at) }
    }

    entries.push(Entry.new(name, is_required))
  }

  owners = refinement.refine(edit entries, from)
  Labels { entries, owners }
}

internal fn sorted_distinct<Part: Owned + Copy + Ordered>(names: [List<Part>]) -> List<List<Part>> {
  claim every j in 0..result.size {
    every i in 0..j { result[i] < result[j] }
  }

  claim (every name in names { result.has(name) }) and every name in result { names.has(name) }

  // Sorting only works if the order is a valid one.
  prove every a in names {
    every b in names {
      every c in names {
        not (a < b and b < a) and if a < c { a < b or b < c }
      }
    }
  } by {
    // This spares a long search when the parts are a user's own records.
    names_are_ordered(a, b, c)
  }

  var distinct = names.sorted()
  prove every j in 0..distinct.size {
    every i in 0..j { not (distinct[j] < distinct[i]) }
  }

  distinct.dedup()
  prove every j in 0..distinct.size {
    every i in 0..j { not (distinct[j] < distinct[i]) }
  }

  // Neighbors differ now, so no name can come back later.
  prove every j in 0..distinct.size {
    every i in 0..j { distinct[i] < distinct[j] }
  } by {
    // A name comes after its neighbor, since they differ.
    prove distinct[j - 1] != distinct[j]
    names_are_ordered(distinct[j - 1], distinct[j], distinct[j])

    // No earlier name comes after that neighbor, so none is equal to this one.
    prove i == j - 1 or not (distinct[j - 1] < distinct[i])
    names_are_ordered(distinct[i], distinct[j], distinct[j])
  }

  distinct
}

// Returns none if the name isn't in the set.
pub fn Labels.label_of(self, name: [Part]) -> read Label<Part>? {
  claim every entry in @entries {
    if entry.name == name { result == entry.label }
  }

  claim if result is not none { @entries.any(entry => entry.name == name) }

  entry = try @entries.get(@position_of(name))
  if entry.name == name { entry.label } else { none }
}

// Returns where the name is in `entries`, or where it would go.
fn Labels.position_of(self, name: [Part]) -> Int {
  claim every at, entry in @entries {
    if entry.name == name { result == at }
  }

  @entries.partition_point(entry => entry.name[..] < name)
}

// Takes a value for each entry. Returns what `output` makes of each name's value, in the order of
// `names`.
fn Labels.in_order_of<Part, Value, Output>(
  self,
  names: [List<Part>],
  values: [Value],
  output: fn(Value) -> Output,
) -> List<Output> {
  claim result.size == names.size
  claim every at, name in names {
    every index, entry in @entries {
      if entry.name == name and index < values.size { identical(result[at], output(values[index])) }
    }
  }

  names.map(name => output(values.get(@position_of(name)) else panic("every name has an entry")))
}

// Returns the name that has exactly this label, or none if no name in the set does.
pub fn Labels.resolve(self, label: Label<Part>) -> [Part]? {
  claim never panics
  claim every entry in @entries {
    if entry.label == label { result == entry.name[..] }
  }

  claim if result is not none { @entries.any(entry => entry.label == label) }

  // Only a claim shows that this index is in range, and a user's release can't use one for a guard.
  entry = @entries.get(try @owners.get(label)) else panic("each label's owner is an entry")
  entry.name
}

// Does the whole job for names that are text. It splits each one at the style's separator, and
// returns the printed labels in the order of `names`. With `trim_ends`, it leaves off a gap at the
// start or the end of each, unless that would make it another name's answer, or another name.
pub fn shorten(
  names: [Text],
  style: Style,
  is_required: fn([Text], Int) -> Bool,
  from: End = :last,
  trim_ends: Bool = false,
) -> List<Text> {
  claim result.size == names.size

  // Each answer is the label of the name that's in the same position.
  claim if not trim_ends
      and Labels.new(names.map(name => style.split(name)), is_required, from) returns labels {
    every at, name in names {
      labels.label_of(style.split(name)) is some(label) and result[at] == style.format(label)
    }
  }

  // With `trim_ends`, it's either that, or that without its end marks.
  claim if trim_ends
      and Labels.new(names.map(name => style.split(name)), is_required, from) returns labels {
    every at, name in names {
      labels.label_of(style.split(name)) is some(label)
        and is_print_of(result[at], label, style, trim_ends)
    }
  }

  // An answer keeps its end marks only if it would be another name, or another's answer, without
  // them.
  claim if trim_ends
      and Labels.new(names.map(name => style.split(name)), is_required, from) returns labels {
    every at, name in names {
      labels.label_of(style.split(name)) is some(label)
        and (result[at] == printed_trimmed(style, label)
          or (any other in names {
            other != name and printed_whole(style, other) == printed_trimmed(style, label)
          })
          or any other in labels.entries {
            other.name != style.split(name)
              and printed_trimmed(style, other.label) == printed_trimmed(style, label)
          })
    }
  }

  // Two answers are the same only if their names are.
  claim every j in 0..names.size {
    every i in 0..j { (result[i] == result[j]) == (names[i] == names[j]) }
  }

  // No answer is another name, printed whole.
  claim every at, answer in result {
    every name in names {
      if answer == printed_whole(style, name) { name == names[at] }
    }
  }

  split_names = names.map(name => style.split(name))
  labels = Labels.new(split_names, is_required, from)
  answers = choose_answers(labels.entries, names, style, trim_ends)
  labels.in_order_of(split_names, answers, answer => copy answer.text)
}

// Like `shorten`, but it fits each label to `width` columns of a terminal, if it can. With `fill`,
// it uses any spare room to reveal more parts. With `trim_ends`, the end marks take no room.
pub fn fit(
  names: [Text],
  style: Style,
  is_required: fn([Text], Int) -> Bool,
  width: Int,
  from: End = :last,
  fill: Bool = false,
  trim_ends: Bool = false,
) -> Titles fails BadWidth {
  claim fails == (width < 1)
  claim if succeeds { result.all.size == names.size }

  // Two titles are the same only if their names are, and just those titles resolve.
  claim if succeeds {
    every j in 0..names.size {
      every i in 0..j {
        (result.all[i].text == result.all[j].text) == (names[i] == names[j])
      }
    }
  }

  claim if succeeds {
    every at, name in names { result.resolve(result.all[at].text) == name[..] }
  }

  claim if succeeds {
    every text: Text {
      result.resolve(text) is none or result.all.any(title => title.text == text)
    }
  }

  // No title is another name, printed whole.
  claim if succeeds {
    every at, title in result.all {
      every name in names {
        if title.text == printed_whole(style, name) { name == names[at] }
      }
    }
  }

  // A title either fits, or is what `shorten` answers and is marked too wide.
  claim if succeeds {
    every title in result.all { title.is_too_wide == (display_width(title.text) > width) }
  }

  claim if succeeds and shorten(names, style, is_required, from, trim_ends) returns printed_labels {
    every at, title in result.all {
      if title.is_too_wide { title.text == printed_labels[at] }
    }
  }

  // A title shows every part that the label shows, in order, and a required part shows whole.
  claim if succeeds and shorten(names, style, is_required, from) returns printed_labels {
    every at, title in result.all {
      any entry: Entry<Text> {
        entry.name == style.split(names[at])
          and printed(style, tokens(entry.label)) == printed_labels[at]
          and (every part in 0..entry.name.size {
            if is_required(entry.name, part) { entry.is_shown[part] }
          })
          and shows_label(title.text, entry, style, is_required, trim_ends)
      }
    }
  }

  if width < 1 { fail BadWidth { width } }

  split_names = names.map(name => style.split(name))
  labels = Labels.new(split_names, is_required, from)
  options = FitOptions { width, from, fill, trim_ends }
  titles = fit_entries(labels.entries, names, style, is_required, options)
  all = labels.in_order_of(split_names, titles, title => copy title)
  spec positions = split_names.map(name => labels.position_of(name))
  prove every at, position in positions {
    0 <= position < titles.size and labels.entries[position].name == split_names[at]
  }

  prove every at, position in positions { all[at] == titles[position] }
  Titles.new(names, all)
}

// Three common choices for `is_required`.

pub fn last_part<Part>(name: [Part], at: Int) -> Bool { at == name.size - 1 }
pub fn first_part<Part>(_name: [Part], at: Int) -> Bool { at == 0 }
pub fn no_part<Part>(_name: [Part], _at: Int) -> Bool { false }
