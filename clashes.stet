// Keeps titles distinct. Names that come out with the same title all go back to their labels, which
// may be the titles of other names in turn.

must only panic explicitly

// Takes the title that each name wants and its printed label, and returns the one that it gets.
internal fn settle_clashes(wanted: [Text], labels: [Text]) -> List<Text> {
  require labels.size == wanted.size

  var keepers = unique_texts(wanted)
  for index, title in wanted {
    if keepers.has(title) { continue }

    // A label can push out just one name, so following that chain does the work of all the rounds.
    var loser = index
    while keepers.swap_remove(labels.get(loser) else panic("each name has a label")) is some(next) {
      loser = next
    }
  }

  List.filled_by(wanted.size, index => {
    copy (if keepers.has(wanted[index]) { wanted[index] } else { labels[index] })
  })
}

// Returns each text that appears just once, with its position.
fn unique_texts(texts: [Text]) -> Map<Text, Size> {
  var unique = Map<Text, Size>(), repeated = Set<Text>()
  for index, text in texts {
    if unique.swap_remove(text) is not none {
      repeated.add(text)
    } else if not repeated.has(text) {
      unique[text] = index
    }
  }

  unique
}
