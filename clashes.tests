// Returns the text that each name ends up with.
fn settled(wanted: [Text], fallbacks: [Text]) -> List<Text> {
  goes_back = settle_clashes(wanted.map(text => text[..]), fallbacks.map(text => text[..]))
  List.filled_by(wanted.size, at => copy (if goes_back[at] { fallbacks[at] } else { wanted[at] }))
}

test "names that want different texts get them" {
  expect settled(["x", "b", "y"], ["a", "b", "c"]) == ["x", "b", "y"]
}

test "all the names that want one text go back to their fallbacks" {
  expect settled(["x", "y", "x", "x"], ["a", "b", "c", "d"]) == ["a", "y", "c", "d"]
  expect settled(["b", "b"], ["a", "b"]) == ["a", "b"]
}

test "a name that goes back pushes out the one that wanted its fallback, in either order" {
  expect settled(["x", "x", "b", "c"], ["a", "b", "c", "d"]) == ["a", "b", "c", "d"]
  expect settled(["c", "b", "x", "x"], ["d", "c", "b", "a"]) == ["d", "c", "b", "a"]
}

test "a name may have a fallback that its owner doesn't use" {
  expect settled(["b", "a", "d", "x"], ["a", "b", "c", "d"]) == ["b", "a", "d", "x"]
}

test "every choice of four names ends as it would in rounds" {
  fallbacks: List<Text> = ["0", "1", "2", "3"]
  for choice in 0..6.pow(4) {
    wanted = List.filled_by(4, index => "{choice / 6.pow(index) % 6}")
    var texts = copy wanted
    while Set.of(texts).size < 4 {
      round = copy texts
      for index, text in round {
        if round.count(other => other == text) > 1 { texts[index] = fallbacks[index] }
      }
    }

    expect settled(wanted, fallbacks) == texts
  }
}
