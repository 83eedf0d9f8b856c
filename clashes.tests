test "names that want different titles get them" {
  expect settle_clashes(["x", "b", "y"], ["a", "b", "c"]) == ["x", "b", "y"]
}

test "all the names that want one title go back to their labels" {
  expect settle_clashes(["x", "y", "x", "x"], ["a", "b", "c", "d"]) == ["a", "y", "c", "d"]
  expect settle_clashes(["b", "b"], ["a", "b"]) == ["a", "b"]
}

test "a name that goes back pushes out the one that wanted its label, in either order" {
  expect settle_clashes(["x", "x", "b", "c"], ["a", "b", "c", "d"]) == ["a", "b", "c", "d"]
  expect settle_clashes(["c", "b", "x", "x"], ["d", "c", "b", "a"]) == ["d", "c", "b", "a"]
}

test "a name may have a label that its owner doesn't use" {
  expect settle_clashes(["b", "a", "d", "x"], ["a", "b", "c", "d"]) == ["b", "a", "d", "x"]
}

test "every choice of four names ends as it would in rounds" {
  labels: List<Text> = ["0", "1", "2", "3"]
  for choice in 0..6.pow(4) {
    wanted = List.filled_by(4, index => "{choice / 6.pow(index) % 6}")
    var titles = copy wanted
    while Set.of(titles).size < 4 {
      round = copy titles
      for index, title in round {
        if round.count(other => other == title) > 1 { titles[index] = labels[index] }
      }
    }

    expect settle_clashes(wanted, labels) == titles
  }
}
