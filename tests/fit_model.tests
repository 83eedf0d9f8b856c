// Checks the rules for titles, and compares `fit` with a slow model, at every width that matters.

import labels { End, Entry, Label, Labels, Piece, Style, Title, fit, shorten }
import random
import unicode { display_width, graphemes }
import ../patterns { Letter }

type Required = nothing | first | last | odd

fn Required.covers(self, name: [Text], at: Int) -> Bool {
  match self {
    :nothing => false
    :first => at == 0
    :last => at == name.size - 1
    :odd => (at + name[0].size) % 2 == 1
  }
}

type Request { style: Style, required: Required, from: End, fill: Bool, trim_ends: Bool }

// Takes a name's parts, with none for each that's hidden.
fn Request.print(self, parts: [Text?], trim_ends: Bool = false) -> Text {
  var pieces = List<Piece<Text>>()
  for at, part in parts {
    is_between = parts[..at].any(p => p is not none) and parts[at..].any(p => p is not none)
    if part is some(text) {
      pieces.push(:part(text))
    } else if pieces.last() is not some(:gap) and (is_between or not trim_ends) {
      pieces.push(:gap)
    }
  }

  @style.format(Label { pieces })
}

fn Request.print_whole(self, name: Str) -> Text {
  @print(@style.split(name).map(part => some(part)))
}

fn Request.clip(self, part: Text, k: Int) -> Text {
  characters = graphemes(part).list()
  if k > characters.size { return part }
  clipped = characters[..k].join("") + @style.gap + characters[characters.size - k..].join("")
  if display_width(@print([clipped])) < display_width(@print([part])) { clipped } else { part }
}

// Lists every title that a name could have, best first: filled, the label, and then clipped.
fn Request.choices(self, entry: Entry<Text>, label: Text, trim_ends: Bool) -> List<Text> {
  name = entry.name
  positions = List.filled_by(name.size, at => at)
  shown: List<Text?> = positions.map(at => if entry.is_shown[at] { some(name[at]) } else { none })

  var choices: List<Text> = [label], filled = copy shown
  for at in if @from is :first { positions } else { positions.reversed() } {
    if @fill and filled[at] is none {
      filled[at] = name[at]
      choices.insert(0, @print(filled, trim_ends))
    }
  }

  is_trimmed = trim_ends and label == @print(shown, trim_ends: true)
  for k in reverse 2..name.sum(part => part.size) + 2 {
    clipped = positions.map(at => {
      shown[at].map(part => if @required.covers(name, at) { part } else { @clip(part, k) })
    })

    choices.push(@print(clipped, is_trimmed))
  }

  choices
}

fn another_has(texts: [Text], own: Size, text: Text) -> Bool {
  texts[..own].has(text) or texts[own + 1..].has(text)
}

// What a name picks from the first time, and what it picks from if it has to pick again.
type Choices { first: List<Text>, second: List<Text> }

fn pick(choices: [Text], label: Text, width: Int) -> Text {
  choices.first_where(text => display_width(text) <= width) else label
}

fn model(choices: [Choices], labels: [Text], wholes: [Text], width: Int) -> List<Text> {
  picks = List.filled_by(labels.size, index => pick(choices[index].first, labels[index], width))
  var titles = copy picks
  for index, label in labels {
    if another_has(picks, index, picks[index]) or another_has(wholes, index, picks[index]) {
      titles[index] = pick(choices[index].second, label, width)
    }

    if another_has(wholes, index, titles[index]) { titles[index] = label }
  }

  while Set.of(titles).size < titles.size {
    round = copy titles
    for index, title in round {
      if round.count(other => other == title) > 1 { titles[index] = labels[index] }
    }
  }

  titles
}

fn Request.check(self, names: [Text]) {
  distinct = Set.of(names).keys()
  found =
    Labels.new(names.map(name => @style.split(name)), (n, at) => @required.covers(n, at), @from)
  labels = shorten(distinct, @style, (name, at) => @required.covers(name, at), @from, @trim_ends)
  choices = List.filled_by(distinct.size, index => {
    name = @style.split(distinct[index])
    entry = found.entries.first_where(e => e.name == name) else panic("no entry")
    Choices {
      first: @choices(entry, labels[index], @trim_ends),
      second: @choices(entry, labels[index], trim_ends: false),
    }
  })

  wholes = distinct.map(name => @print_whole(name))
  for index, label in labels { expect not another_has(wholes, index, label) }

  every_choice = Set.of(choices.flat_map(choice => choice.first + choice.second))
  widest = every_choice.map(text => display_width(text)).max() else 0

  // The model sees each name once, and `fit` sees them in another order, with repeats.
  asked = names.reversed() + names.first_items(2)
  for width in 1..=widest + 1 {
    titles = fit(asked, @style, (n, at) => @required.covers(n, at), width, @from, @fill, @trim_ends)
    expected = model(choices, labels, wholes, width)
    expect titles.all.size == asked.size
    for at, title in titles.all {
      index = distinct.find(asked[at]) else panic("no such name")
      expect not another_has(wholes, index, title.text)
      if @fill and display_width(wholes[index]) <= width { expect title.text == wholes[index] }
      expect title.text == expected[index]
      expect titles.resolve(title.text) == asked[at][..]
      expect title.is_too_wide == (display_width(title.text) > width)
      if title.is_too_wide { expect title.text == labels[index] }
    }

    for text in every_choice {
      expect (titles.resolve(text) is none) == not expected.has(text)
    }
  }
}

// Some of these marks are wide, take no room, run into a part, or join an emoji beside them.
const marks: List<(Text, Text)> = [
  ("/", "…"),
  ("/", "*"),
  ("/", "[...]"),
  ("::", ":*"),
  ("東", "\t"),
  ("\u{200d}", "👍"),
  ("👍", "\u{200d}"),
  ("🏽", "❤"),
]

// The plain texts come first, so that a short stretch of this list gives parts that look alike.
const plain_texts: List<Text> = ["b", "ab", "abab"]
const letters = plain_texts + Letter.all.map(letter => copy letter.text)

// The names are built from a few parts, so that they share some and can clip alike.
test "awkward names get the model's titles" (seed: u32, required: Required, from: End, fill: Bool) {
  var rng = random.new(Int(seed))
  for (separator, gap) in marks {
    alphabet = letters[..1 + rng.below(letters.size)]
    words = List.filled_by(4, _ => {
      List.filled_by(rng.below(9), _ => alphabet[rng.below(alphabet.size)]).join("")
    })

    names = List.filled_by(rng.below(6), _ => {
      List.filled_by(1 + rng.below(5), _ => words[rng.below(words.size)]).join(separator)
    })

    for trim_ends in [false, true] {
      Request { style: Style(separator, gap), required, from, fill, trim_ends }.check(names)
    }
  }
}

// The first two words clip to the third, and names this short are often inside one another.
test "names that can spell each other get the model's titles" (
  seed: u32,
  required: Required,
  from: End,
  fill: Bool,
) {
  words: List<Text> = ["abcdefg", "abCdEfg", "ab…fg", "f"]
  var rng = random.new(Int(seed))
  for _ in 0..10 {
    names = List.filled_by(2 + rng.below(4), _ => {
      List.filled_by(1 + rng.below(4), _ => words[rng.below(words.size)]).join("/")
    })

    for trim_ends in [false, true] {
      Request { style: Style("/"), required, from, fill, trim_ends }.check(names)
    }
  }
}

// Trying every width against the model takes cubic time, so long names have tests of their own.
type ShortName = Text where it.size <= 40
type FewNames = List<ShortName> where it.size <= 4

test "any short names get the model's titles" (
  names: FewNames,
  required: Required,
  from: End,
  fill: Bool,
) {
  for trim_ends in [false, true] {
    Request { style: Style("/"), required, from, fill, trim_ends }.check(
      names.map(name => copy name)
    )
  }
}

test "every set of names whose clips and labels can match gets the model's titles" {
  parts: List<Text> = ["abcxyzdef", "abcXYZdef", "abc…def", "ab…ef", "abCxyzDef"]
  request = Request {
    style: Style("/"),
    required: each(Required.all),
    from: each(End.all),
    fill: each(false, true),
    trim_ends: each(false, true),
  }

  for chosen in 1..1 << parts.size {
    positions = List.filled_by(parts.size, at => at).filter(at => ((chosen >> at) & 1) == 1)
    request.check(positions.map(at => "{parts[at]}/f"))
  }
}

test "every set of names that are each other's heads and tails gets the model's titles" {
  names: List<Text> = ["abcdefg/f", "x/abcdefg/f", "y/x/abcdefg/f", "abcdefg", "abcdefg/f/x", "x/f"]
  request = Request {
    style: Style("/"),
    required: each(Required.all),
    from: each(End.all),
    fill: each(false, true),
    trim_ends: true,
  }

  for chosen in 1..1 << names.size {
    positions = List.filled_by(names.size, at => at).filter(at => ((chosen >> at) & 1) == 1)
    request.check(positions.map(at => copy names[at]))
  }
}
