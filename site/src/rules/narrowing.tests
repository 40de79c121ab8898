import ./helpers { pairs }
import ./roles { Grammar, Parts }

// The phrases are "dog", "dog plural", "cat plural" and "cat my", with the pieces 0 to 3 in that
// order. The meanings are numbered differently: my, plural, cat, dog.
fn animals() -> Puzzle {
  Puzzle {
    phrases: [[0], [0, 1], [2, 1], [2, 3]],
    translations: [[2, 0], [3], [2, 1], [3, 1]],
    piece_count: 4,
    meaning_count: 4,
  }
}

fn narrowed(puzzle: Puzzle, pins: Pins) -> Options { narrow(puzzle, Options.open(puzzle, pins)) }

fn stepped(puzzle: Puzzle, pins: Pins) -> Options {
  narrow_one_step(puzzle, Options.open(puzzle, pins))
}

test "one forced pair leads to the next" {
  options = narrowed(animals(), Pins {})
  expect options.translations.rows == [[1], [3], [2], [0]]
  expect options.meanings.rows == [[3], [1], [2], [0]]
}

test "one step finds the pairs that are forced next, and stops there" {
  expect stepped(animals(), Pins {}).translations.rows == [[1], [0, 2, 3], [0, 2, 3], [0, 2, 3]]
  expect stepped(animals(), pairs([(0, 1)])).translations.rows == [[1], [3], [0, 2], [0, 2]]
}

test "step by step, a piece is narrowed only by the phrases that are paired" {
  chain = Puzzle {
    ..animals(),
    phrases: [[0, 1], [2, 1], [2, 3]],
    translations: [[2, 0], [2, 1], [3, 1]],
  }

  expect stepped(chain, Pins {}).meanings.rows[1] == [0, 1, 2, 3]
  expect narrowed(chain, Pins {}).meanings.rows[1] == [1, 2]

  options = stepped(chain, pairs([(1, 1)]))
  expect options.meanings.rows == [[0, 3], [1, 2], [1, 2], [0, 3]]
  expect options.translations.rows == [[0, 2], [1], [0, 2]]
}

test "a wrong pair leaves something with no option" {
  expect narrowed(animals(), pairs([(1, 0)])).is_stuck()
}

test "each objection names its cause" {
  puzzle = animals()
  open = Options.open(puzzle, Pins { ..pairs([(2, 2)]), meaning_of: Map.of([(0, 3)], pin => pin) })
  expect objection(puzzle, open, 0, 0) == :different_sizes
  expect objection(puzzle, open, 1, 2) == :taken_by(2)
  expect objection(puzzle, open, 1, 0) == :unexplained_piece(0)
  expect objection(puzzle, open, 1, 3) is none

  both_are_cat = Options { ..open, meanings: Choices { rows: [[3], [1], [2], [2]] } }
  expect objection(puzzle, both_are_cat, 3, 0) == :unexplained_piece(2)

  neither_is_my = Options { ..open, meanings: Choices { rows: [[3], [1], [2], [1, 2]] } }
  expect objection(puzzle, neither_is_my, 3, 0) == :unexplained_meaning(0)
}

// "dog cat sees", "cat dog sees" and "dog sleeps", each beside its translation. The pieces and the
// meanings are numbered in that order.
fn sentences(has_free_order: Bool = false) -> Puzzle {
  rows: List<List<Int>> = [[0, 1, 2], [1, 0, 2], [0, 3]]
  parts: List<Parts> = [
    Parts { subject: [0], object: [1], verb: [2] },
    Parts { subject: [1], object: [0], verb: [2] },
    Parts { subject: [0], verb: [3] },
  ]
  starts_word = rows.map(row => row.map(_ => true))
  Puzzle {
    phrases: rows,
    translations: rows,
    piece_count: 4,
    meaning_count: 4,
    grammar: Grammar { starts_word, parts, has_free_order },
  }
}

test "the word order says what a piece means, unless it's free" {
  expect narrowed(sentences(), Pins {}).meanings.rows == [[0], [1], [2], [3]]
  expect narrowed(sentences(has_free_order: true), Pins {}).meanings.rows
    == [[0], [1, 2], [1, 2], [3]]
}

test "step by step, the word order comes only from the phrases that are paired" {
  expect stepped(sentences(), pairs([(2, 2)])).meanings.rows[1] == [1, 2]

  // With the subject before the verb, "cat" and "sees" may still trade meanings.
  options = stepped(sentences(), pairs([(2, 2), (0, 0)]))
  expect options.meanings.rows == [[0], [1, 2], [1, 2], [3]]
  expect stepped(sentences(), pairs([(2, 2), (0, 0), (1, 1)])).meanings.rows == [[0], [1], [2], [3]]
}
