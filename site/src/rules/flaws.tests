import ./model { Recipe, all_solutions }

fn flaw_of(
  phrases: List<List<Int>>,
  translations: List<List<Int>>,
  synonyms: Bool = false,
) -> Flaw? {
  find_flaw(Puzzle {
    phrases,
    translations,
    piece_count: Size((phrases.flatten().max() else -1) + 1),
    meaning_count: Size((translations.flatten().max() else -1) + 1),
    allows_synonyms: synonyms,
  })
}

test "each kind of flaw is found" {
  expect flaw_of([[0], [1]], [[0]]) == :unequal_lists
  expect flaw_of([[0], [0, 1]], [[0], [0, 1, 1]]) == :unequal_sizes(2)
  expect flaw_of([[0, 1], [0, 2]], [[0, 1], [0, 1]]) == :too_many_pieces
  expect flaw_of([[0, 1], [0, 1]], [[0, 1], [0, 2]]) == :too_many_meanings
  expect flaw_of([[0, 1], [0, 2], [0, 1]], [[0, 1], [0, 2], [1, 2]]) == :unmatched_piece(0)
}

test "with synonyms, spare pieces are no flaw" {
  expect flaw_of([[0, 1], [0, 2]], [[0, 1], [0, 1]], synonyms: true) is none
}

test "a puzzle that can be solved has no flaw" (recipe: Recipe) {
  expect find_flaw(recipe.puzzle()) is none or all_solutions(recipe.puzzle()).is_empty()
}
