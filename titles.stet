// Fits labels to a width, which is counted in a terminal's columns.

must only panic explicitly

import unicode { display_width }
import ./entry { Entry }
import ./style { Style }

// A title that's too wide is its name's printed label.
pub data Title { text: Text, is_too_wide: Bool }

// `all` has a title for each name, in the order that the names were given.
pub type Titles { pub readonly all: List<Title>, names: Map<Text, Text> }

// The width was below 1.
pub data BadWidth { width: Int }

BadWidth is Shown {
  fn text(self) -> Text { "the width has to be at least 1 column, but it's {@width}" }
}

internal fn Titles.new(names: [Text], take all: List<Title>) -> Titles {
  require all.size == names.size

  var owners = Map<Text, Text>()
  for at, title in all { owners[title.text] = names[at] }
  Titles { all, names: owners }
}

// Returns the whole name whose title is exactly this text, or none if no name in the set has it.
pub fn Titles.resolve(self, title: Str) -> Str? { (try @names.get(title))[..] }

// Returns a title for each entry.
internal fn fit_entries(entries: [Entry<Text>], style: Style, width: Int) -> List<Title> {
  entries.map(entry => {
    text = style.format(entry.label)
    Title { is_too_wide: not fits(text, width), text }
  })
}

fn fits(title: Str, width: Int) -> Bool { display_width(title) <= width }
