// Fits labels to a width, which is counted in a terminal's columns.

must only panic explicitly

import unicode { display_width }
import ./answers { Answer, choose_answers, texts_of }
import ./clashes { settle_clashes, unique_texts }
import ./clip { clip_to_fit }
import ./ends { EndMarks }
import ./entry { Entry }
import ./fill { fill_to_fit }
import ./showing { shows_label }
import ./style { Style }
import ./values { End, Title }
import ./wholes { is_other_name, spells_another }
import ./widths { fits }

// `all` has a title for each name, in the order that the names were given.
pub type Titles { pub readonly all: List<Title>, names: Map<Text, Text> }

internal fn Titles.new(names: [Text], take all: List<Title>) -> Titles {
  require all.size == names.size
  claim result.all == old all
  claim every title in result.all { result.names.has(title.text) }
  claim every text, name in result.names {
    any at in 0..names.size { result.all[at].text == text and names[at] == name }
  }

  var owners = Map<Text, Text>()
  for at, title in all { owners[title.text] = names[at] }

  Titles { all, names: owners }
}

// Returns the whole name whose title is exactly this text, or none if no name in the set has it.
pub fn Titles.resolve(self, title: Str) -> Str? {
  claim never panics
  claim terminates

  (try @names.get(title))[..]
}

// What the caller asked of `fit`.
internal data FitOptions { width: Int, from: End, fill: Bool, trim_ends: Bool }

// Returns a different title for each entry. `names` has their names as they were given.
internal fn fit_entries(
  entries: [Entry<Text>],
  names: [Text],
  style: Style,
  is_required: fn([Text], Int) -> Bool,
  options: FitOptions,
) -> List<Title> {
  claim result.size == entries.size
  claim if every j in 0..entries.size {
    every i in 0..j { entries[i].label != entries[j].label }
  } {
    every j in 0..result.size {
      every i in 0..j { result[i].text != result[j].text }
    }
  }

  claim every at, title in result {
    not spells_another(title.text, entries[at].name, names, style)
  }

  claim every title in result {
    title.is_too_wide == (display_width(title.text) > options.width)
  }

  claim if choose_answers(entries, names, style, options.trim_ends) returns answers {
    every at, title in result {
      if title.is_too_wide { title.text == answers[at].text }
    }
  }

  claim every at, title in result {
    shows_label(title.text, entries[at], style, is_required, options.trim_ends)
  }

  answers = choose_answers(entries, names, style, options.trim_ends)
  known = Set.of(names)

  end_marks: EndMarks = if options.trim_ends { :left_off } else { :kept }
  first_picks = List.filled_by(entries.size, at => {
    pick_title(entries[at], answers[at], style, is_required, options, end_marks)
  })

  // A name whose pick is also another's, or is another name, picks once more with its end marks.
  picks_again = who_picks_again(first_picks, entries, known, style, end_marks)
  second_picks = List.filled_by(entries.size, at => {
    if picks_again[at] {
      pick_title(entries[at], answers[at], style, is_required, options, :kept)
    } else {
      copy first_picks[at]
    }
  })

  // A pick that's still another name becomes the answer.
  wanted: List<Str> = List.filled_by(entries.size, at => {
    misleads = picks_again[at] and is_other_name(second_picks[at], entries[at].name, known, style)
    if misleads { answers[at].text[..] } else { second_picks[at][..] }
  })

  // Names with the same title all go back to their answers, until no two match.
  goes_back = settle_clashes(wanted, texts_of(answers))
  List.filled_by(entries.size, at => {
    text = if goes_back[at] { answers[at].text[..] } else { wanted[at] }
    Title { text, is_too_wide: not fits(text, options.width) }
  })
}

// Returns whether each entry has to pick again. `end_marks` is how they picked the first time.
fn who_picks_again(
  picks: [Text],
  entries: [Entry<Text>],
  names: Set<Text>,
  style: Style,
  end_marks: EndMarks,
) -> List<Bool> {
  require picks.size == entries.size
  claim result.size == entries.size
  claim every at, entry in entries {
    result[at] or not spells_another(picks[at], entry.name, names.keys(), style)
  }

  // Repeated picks that had their end marks would come out the same, so those aren't looked for.
  unique = if end_marks is :left_off {
    some(unique_texts(picks.map(pick => pick[..])))
  } else {
    none
  }

  List.filled_by(entries.size, at => {
    is_repeated = unique is some(texts) and not texts.has(picks[at])
    is_repeated or is_other_name(picks[at], entries[at].name, names, style)
  })
}

// Returns the first that fits of filled, the answer and clipped, or else the answer. `end_marks` is
// only for a filled or clipped title, since the answer has been printed already.
fn pick_title(
  entry: Entry<Text>,
  answer: Answer,
  style: Style,
  is_required: fn([Text], Int) -> Bool,
  options: FitOptions,
  end_marks: EndMarks,
) -> Text {
  claim display_width(result) <= options.width or result == answer.text
  claim result == answer.text
    or shows_label(result, entry, style, is_required, end_marks is :left_off)

  FitOptions { width, from, fill, .. } = options
  if fill and fill_to_fit(entry, style, from, width, end_marks) is some(filled) { return filled }
  if fits(answer.text, width) { return answer.text }

  // An answer that had to keep its end marks would clash again if it were clipped without them.
  clip_marks = if answer.end_marks is :kept { EndMarks.kept } else { end_marks }
  clip_to_fit(entry, style, is_required, width, clip_marks) else answer.text
}
