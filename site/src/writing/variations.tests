// 0 and 1 are prefixes, 2 and 3 are nouns, and 4 is a plural that can be left off.
const phrases: List<NumberedPhrase> = [[[0, 2]], [[1, 2]], [[0, 3]], [[0, 2, 4]]]

fn with_likelihood(likelihood: Likelihood) -> List<NumberedPhrase> {
  variations(phrases, [[], [], [], []], 5)
    .filter(it => it.likelihood == likelihood)
    .map(it => it.words)
}

test "a piece is swapped for one that has stood in the same slot" {
  expect with_likelihood(:follows_a_pattern) == [[[1, 3]], [[1, 2, 4]], [[0, 3, 4]]]
}

test "leaving out a piece that's never been left out is doubtful" {
  expect with_likelihood(:doubtful).has([[2, 4]])
}

test "no variation is empty, or repeats a phrase or another variation" {
  all = (variations(phrases, [[], [], [], []], 5).map(it => it.words) + phrases).map(
    words => words.flatten().sorted()
  )
  expect Set.of(all).size == all.size and not all.has([])
}

test "a phrase of one piece can only be lengthened" {
  expect variations([[[0]], [[1]]], [[], []], 2).map(it => it.words)
    == [[[0], [0]], [[0], [1]], [[1], [1]]]
}
