import ./helpers { finished, pairs }
import ./model { Recipe, Small, all_solutions, in_order }

test "the search finishes, and finds what trying everything finds" (recipe: Recipe) {
  puzzle = recipe.puzzle()
  expect in_order(finished(puzzle).found) == in_order(all_solutions(puzzle))
}

test "with roles, the search finds what trying everything finds" (recipe: Recipe, seed: Int) {
  puzzle = recipe.puzzle_with_roles(seed)
  expect in_order(finished(puzzle).found) == in_order(all_solutions(puzzle))
}

test "a pinned search finds just the solutions with that pair and that meaning" (
  recipe: Recipe,
  translation: Small,
  meaning: Small,
) {
  puzzle = recipe.puzzle()
  var pins = Pins {}
  pins.translation_of[0] = translation
  pins.meaning_of[1] = meaning
  expected = all_solutions(puzzle).filter(solution => {
    (solution.translation_of.first() else translation) == translation
      and solution.meaning_of[1] == meaning
  })

  expect in_order(finished(puzzle, pins: pins).found) == in_order(expected)
}

// Each phrase is one piece, so any pairing will do.
fn single_words(count: Size) -> Puzzle {
  words = List.filled_by(count, word => List.filled(1, word))
  Puzzle { phrases: words, translations: words, piece_count: count, meaning_count: count }
}

test "a finished search counts the solutions" {
  expect finished(single_words(1)).verdict_on(single_words(1)) == :unambiguous
  expect finished(single_words(4)).verdict_on(single_words(4)) == :ambiguous(24)
  lopsided = Puzzle { ..single_words(2), translations: [[0], [0]] }
  expect finished(lopsided).verdict_on(lopsided) == :impossible
}

test "a search that's stopped after its first solution doesn't call that the only one" {
  puzzle = single_words(3)
  var search = Search(puzzle)
  while search.found.is_empty() { search.step() }
  expect search.verdict_on(puzzle) == :undecided
  while search.found.size < 2 { search.step() }
  expect search.verdict_on(puzzle) == :undecided and search.found.size == 2
}

test "a search says nothing about another puzzle, or if it had help" {
  expect finished(single_words(1)).verdict_on(single_words(2)) == :undecided

  helped = finished(single_words(2), pins: pairs([(0, 0)]))
  expect helped.found.size == 1 and helped.verdict_on(single_words(2)) == :undecided
}
