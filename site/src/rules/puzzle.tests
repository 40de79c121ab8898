// The phrases are "a b", "a c" and "b", so a is 0, b is 1 and c is 2.
fn small_puzzle() -> Puzzle {
  Puzzle {
    phrases: [[0, 1], [0, 2], [1]],
    translations: [[2], [0, 1], [2, 1]],
    piece_count: 3,
    meaning_count: 3,
  }
}

test "a solution has to make every phrase say its translation" {
  puzzle = small_puzzle()
  expect puzzle.is_solved_by(Solution { translation_of: [2, 1, 0], meaning_of: [1, 2, 0] })
  expect not puzzle.is_solved_by(Solution { translation_of: [1, 2, 0], meaning_of: [1, 2, 0] })
  expect not puzzle.is_solved_by(Solution { translation_of: [2, 1, 0], meaning_of: [0, 2, 1] })
}

test "an answer of the wrong shape is no solution" {
  puzzle = small_puzzle()
  expect not puzzle.is_solved_by(Solution { translation_of: [2, 1], meaning_of: [1, 2, 0] })
  expect not puzzle.is_solved_by(Solution { translation_of: [2, 1, 3], meaning_of: [1, 2, 0] })
  expect not puzzle.is_solved_by(Solution { translation_of: [2, 1, 0], meaning_of: [1, 2] })
}

test "two phrases can't share a translation, even if they're alike" {
  twins = Puzzle { phrases: [[0], [0]], translations: [[0], [0]], piece_count: 1, meaning_count: 1 }
  expect twins.is_solved_by(Solution { translation_of: [1, 0], meaning_of: [0] })
  expect not twins.is_solved_by(Solution { translation_of: [0, 0], meaning_of: [0] })
}

test "two pieces share a meaning only if the puzzle allows synonyms" {
  strict = Puzzle { phrases: [[0, 1]], translations: [[0, 0]], piece_count: 2, meaning_count: 1 }
  shared = Solution { translation_of: [0], meaning_of: [0, 0] }
  expect not strict.is_solved_by(shared)
  expect Puzzle { ..strict, allows_synonyms: true }.is_solved_by(shared)
}

test "a piece that's said twice supplies its meaning twice" {
  expect reads_as([0, 0, 1], [5, 6], [5, 6, 5])
  expect not reads_as([0, 0, 1], [5, 6], [5, 6, 6])
}

// The phrases are "a b c" and "a d", and each piece means its own number.
fn sentences(
  first: Parts,
  second: Parts,
  is_free: Bool = false,
  b_starts_word: Bool = true,
) -> Bool {
  Puzzle {
    phrases: [[0, 1, 2], [0, 3]],
    translations: [[2, 0, 1], [3, 0]],
    piece_count: 4,
    meaning_count: 4,
    grammar: Grammar {
      starts_word: [[true, b_starts_word, true], [true, true]],
      parts: [first, second],
      has_free_order: is_free,
    },
  }.is_solved_by(Solution { translation_of: [0, 1], meaning_of: [0, 1, 2, 3] })
}

test "all phrases put their parts in one order, unless that's free" {
  first = Parts { subject: [0], object: [1], verb: [2] }
  expect sentences(first, Parts { subject: [0], verb: [3] }) and sentences(first, Parts {})
  expect not sentences(first, Parts { verb: [0], subject: [3] })
  expect sentences(first, Parts { verb: [0], subject: [3] }, is_free: true)
}

test "a phrase skips the parts that it lacks" {
  first = Parts { subject: [0], object: [1], other: [2] }
  expect sentences(first, Parts { other: [0], verb: [3] })
  expect not sentences(first, Parts { other: [0], subject: [3] })
}

test "a part is whole words that stand together, in any order" {
  is_free = each(false, true)
  expect sentences(
    Parts { subject: [1, 0], verb: [2] },
    Parts {},
    is_free: is_free,
    b_starts_word: false,
  )
  expect not sentences(
    Parts { subject: [0], verb: [1, 2] },
    Parts {},
    is_free: is_free,
    b_starts_word: false,
  )
  expect not sentences(Parts { subject: [0, 2], verb: [1] }, Parts {}, is_free: is_free)
}
