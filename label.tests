test "each hidden stretch becomes one gap" {
  label = abbreviate([1, 2, 3, 4, 5, 6], [false, false, true, true, false, true])
  expect label.pieces == [:gap, :part(3), :part(4), :gap, :part(6)]
}

test "a name that's all shown has no gap, and one that's all hidden has only that" {
  expect abbreviate([1, 2], [true, true]).pieces == [:part(1), :part(2)]
  expect abbreviate([1, 2], [false, false]).pieces == [:gap]
}

test "a name with no parts has an empty label" {
  expect abbreviate(List<Int>(), []).pieces.is_empty()
}
