import ./clashes { Clash, find_clashes }
import ./helpers { pairs }
import ./model { Recipe, Small, all_solutions }

fn outlook(puzzle: Puzzle, pins: Pins, reasoning: Reasoning, steps: Int = 100_000) -> Outlook {
  var search = Search(puzzle, pins: pins)
  search.run(steps)
  Outlook.of(search, reasoning)
}

// The phrases are "a b", "b c", "c d" and "c e". Only d and e could trade meanings.
fn fork() -> Puzzle {
  phrases: List<List<Int>> = [[0, 1], [1, 2], [2, 3], [2, 4]]
  Puzzle { phrases, translations: phrases, piece_count: 5, meaning_count: 5 }
}

test "looking ahead forces pairs that going step by step doesn't" {
  expect [0, 1, 2, 3].all(phrase => outlook(fork(), Pins {}, :step_by_step).forced(phrase) is none)
  ahead = outlook(fork(), Pins {}, :look_ahead)
  expect [0, 1, 2, 3].map(phrase => ahead.forced(phrase) else -1) == [0, 1, -1, -1]
  expect ahead.options.meanings.rows == [[0], [1], [2], [3, 4], [3, 4]]
}

test "a search that's half done doesn't make its one solution look forced" {
  expect outlook(fork(), Pins {}, :look_ahead, steps: 2).forced(2) is none
}

test "looking ahead leaves exactly what some solution uses" (recipe: Recipe, translation: Small) {
  puzzle = recipe.puzzle()
  if puzzle.phrases.is_empty() { return }
  solutions = all_solutions(puzzle).filter(solution => solution.translation_of[0] == translation)
  ahead = outlook(puzzle, pairs([(0, translation)]), :look_ahead)
  expect ahead.is_dead_end == solutions.is_empty()
  if ahead.is_dead_end { return }

  for piece, meanings in ahead.options.meanings.rows {
    expect Set.of(meanings) == Set.of(solutions.map(solution => solution.meaning_of[piece]))
  }

  for phrase, translations in ahead.options.translations.rows {
    expect Set.of(translations)
      == Set.of(solutions.map(solution => solution.translation_of[phrase]))
  }
}

test "the later of two pairs that contradict each other is blamed, and is then left out" {
  pins = pairs([(2, 2), (3, 0)])
  expect find_clashes(fork(), pins)
    == [Clash { phrase: 3, translation: 0, cause: :no_meaning_for(2) }]

  stuck = outlook(fork(), pins, :step_by_step)
  expect stuck.is_dead_end and stuck.forced(1) is none
  expect stuck.options.meanings.rows[2] == [2, 3]
}

test "with roles, nothing that a solution uses is crossed out, and looking ahead leaves no more" (
  recipe: Recipe,
  seed: Int,
  translation: Small,
) {
  puzzle = recipe.puzzle_with_roles(seed)
  if puzzle.phrases.is_empty() { return }
  solutions = all_solutions(puzzle).filter(solution => solution.translation_of[0] == translation)
  ahead = outlook(puzzle, pairs([(0, translation)]), :look_ahead)
  step = outlook(puzzle, pairs([(0, translation)]), :step_by_step)
  expect ahead.is_dead_end == solutions.is_empty()
  if ahead.is_dead_end { return }

  for piece, meanings in ahead.options.meanings.rows {
    expect Set.of(meanings) == Set.of(solutions.map(solution => solution.meaning_of[piece]))
    expect meanings.all(meaning => step.options.meanings.rows[piece].has(meaning))
  }

  for phrase, translations in ahead.options.translations.rows {
    expect Set.of(translations) == Set.of(solutions.map(it => it.translation_of[phrase]))
    expect translations.all(at => step.options.translations.rows[phrase].has(at))
  }
}
