test "a fixed unknown starts with only its value" {
  choices = Choices.open(3, 2, Map.of([(1, 0)], entry => entry))
  expect choices.rows == [[0, 1], [0], [0, 1]]
  expect choices.settled(1) == 0 and choices.settled(0) is none
  expect choices.holder(0, 2) == 1 and choices.holder(0, 1) is none
}

test "a value that doesn't exist can't be fixed" {
  expect Choices.open(1, 2, Map.of([(0, 7)], entry => entry)).is_stuck()
}

test "the unknown with the fewest values is split first" {
  choices = Choices { rows: [[4], [1, 2, 3], [5, 6]] }
  expect choices.tightest() == 2
  (first, rest) = choices.split(1)
  expect first.rows == [[4], [1], [5, 6]] and rest.rows == [[4], [2, 3], [5, 6]]
}

test "a value that only one unknown can take is given to it" {
  choices = Choices { rows: [[0, 1], [0, 1, 2], [0, 1]] }
  expect choices.with_every_value_used(3).rows == [[0, 1], [2], [0, 1]]
}
