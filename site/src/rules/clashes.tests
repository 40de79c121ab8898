import random
import ./helpers { pairs }
import ./model { Recipe, all_solutions, can_be_suited, parts_of, sequences, ways_to_say }
import ./puzzle { numbers_below }
import ./roles { Grammar, Parts, Role }

test "the pairs of a solution never clash" (recipe: Recipe) {
  solution = all_solutions(recipe.puzzle()).first() else return
  var pins = Pins {}
  for phrase, translation in solution.translation_of { pins.translation_of[phrase] = translation }
  expect find_clashes(recipe.puzzle(), pins).is_empty()
}

test "the pairs of a solution with roles never clash" (recipe: Recipe, seed: Int) {
  puzzle = recipe.puzzle_with_roles(seed)
  solution = all_solutions(puzzle).first() else return
  var pins = Pins {}
  for phrase, translation in solution.translation_of { pins.translation_of[phrase] = translation }
  expect find_clashes(puzzle, pins).is_empty()
}

// One phrase of up to nine pieces, and a translation that it could have if roles didn't count.
fn lone_pair(edit rng: random.Rng) -> Puzzle {
  allows_synonyms = rng.chance(0.5)
  meanings = List.filled_by(4, piece => if allows_synonyms { rng.below(4) } else { piece })
  phrase = List.filled_by(rng.between(1, 9), _ => rng.below(4))
  tags = phrase.map(piece => meanings[piece])
  Puzzle {
    phrases: [phrase],
    translations: [tags],
    piece_count: 4,
    meaning_count: 4,
    allows_synonyms,
    grammar: Grammar {
      starts_word: [List.filled_by(phrase.size, at => at == 0 or rng.chance(0.8))],
      parts: [parts_of(tags, tags.map(_ => Role.all[rng.below(3)]))],
    },
  }
}

test "a lone pair is blamed on roles just when no meanings let its words say its parts" (
  seed: Int,
) {
  var rng = random.new(seed)
  for _ in 0..5 {
    puzzle = lone_pair(edit rng)
    is_possible = sequences(4, 4, puzzle.allows_synonyms)
      .any(meaning_of => not ways_to_say(puzzle, 0, 0, meaning_of).is_empty())
    causes = find_clashes(puzzle, pairs([(0, 0)])).map(clash => clash.cause)
    expect (puzzle, causes) == (puzzle, if is_possible { [] } else { [Cause.own_roles] })
  }
}

test "repeated pieces that each fit a part's tags, but not all at once, are a clash" {
  // The subject is "a a b b c c", and has three of each of two tags.
  puzzle = Puzzle {
    phrases: [[0, 0, 1, 1, 2, 2, 3, 4]],
    translations: [[0, 0, 0, 1, 1, 1, 0, 1]],
    piece_count: 5,
    meaning_count: 2,
    allows_synonyms: true,
    grammar: Grammar {
      starts_word: [[true, false, false, false, false, false, true, true]],
      parts: [Parts { subject: [0, 0, 0, 1, 1, 1], verb: [0, 1] }],
    },
  }

  expect find_clashes(puzzle, pairs([(0, 0)])).map(it => it.cause) == [:own_roles]
}

// Each translation starts out as its own phrase's, in order, and slips then spoil some. As in a
// half-written puzzle, there may be more pieces than meanings, or fewer.
fn with_slips(edit rng: random.Rng, rows: Size, piece_count: Size) -> Puzzle {
  allows_synonyms = rng.chance(0.5)
  meaning_count = piece_count - rng.below(2)
  meanings = List.filled_by(piece_count, piece => {
    if allows_synonyms and rng.chance(0.4) {
      rng.below(meaning_count)
    } else {
      piece % meaning_count
    }
  })

  phrases =
    List.filled_by(rows, _ => List.filled_by(rng.between(1, 5), _ => rng.below(piece_count)))
  var translations = phrases.map(phrase => phrase.map(piece => meanings[piece]))
  var order = Role.all.list(), parts = List<Parts>()
  rng.shuffle(edit order)
  for edit tags in translations {
    if rng.chance(0.2) { tags[rng.below(tags.size)] = rng.below(meaning_count) }
    if rng.chance(0.02) { _ = tags.pop() }
    if rng.chance(0.2) { rng.shuffle(edit tags) }
    roles = tags.map(_ => rng.below(4)).sorted().map(at => order[at])
    parts.push(if rng.chance(0.2) { Parts {} } else { parts_of(tags, roles) })
  }

  starts_word = phrases.map(it => List.filled_by(it.size, at => at == 0 or rng.chance(0.95)))
  grammar = Grammar { starts_word, parts, has_free_order: rng.chance(0.5) }
  Puzzle {
    phrases,
    translations,
    piece_count,
    meaning_count,
    allows_synonyms,
    grammar: if rng.chance(0.6) { grammar } else { none },
  }
}

test "a pair clashes just if no meanings suit it and her earlier pairs that don't clash" (
  seed: Int,
) {
  var rng = random.new(seed)
  puzzle = with_slips(edit rng, rng.between(2, 12), rng.between(3, 8))
  var made = numbers_below(puzzle.phrases.size).map(row => (row, row))
  rng.shuffle(edit made)
  made.truncate(made.size - rng.below(2))

  var agreed = List<(Int, Int)>(), expected = List<Int>()
  for pair in made {
    if can_be_suited(puzzle, agreed + [pair], List.filled(puzzle.piece_count, -1)) {
      agreed.push(pair)
    } else {
      expected.push(pair.0)
    }
  }

  expect find_clashes(puzzle, pairs(made)).map(clash => clash.phrase) == expected
}

// Each phrase is paired with the translation beside it, and pieces may share a meaning.
fn causes_in_order(phrases: List<List<Int>>, translations: List<List<Int>>) -> List<(Int, Cause)> {
  puzzle = Puzzle {
    phrases,
    translations,
    piece_count: 150,
    meaning_count: 150,
    allows_synonyms: true,
  }

  find_clashes(puzzle, pairs(numbers_below(phrases.size).map(row => (row, row))))
    .map(clash => (clash.phrase, clash.cause))
}

test "a clash that takes trying is found, in however many ways the other pairs can be suited" {
  // No two of the last three pieces can mean the same, and they have two tags among them.
  twins = List.filled_by(22, row => [row / 2 * 2, row / 2 * 2 + 1, 149].list())
  triangle: List<List<Int>> = [[30, 31, 149], [31, 32, 149], [32, 30, 149]]
  tags = List.filled(3, [30, 31, 149].list())
  expect causes_in_order(twins + triangle, twins + tags) == [(24, :tags_with_earlier)]
  expect causes_in_order(triangle + twins, tags + twins) == [(2, :tags_with_earlier)]
}

test "a pair that no meanings suit by itself isn't blamed on earlier ones" {
  expect causes_in_order([[0, 0, 1, 1, 2, 2]], [[0, 0, 0, 1, 1, 1]]) == [(0, :own_tags)]
}

test "a pair that's too slow to decide isn't called a clash" {
  var rng = random.new(1)
  phrases = List.filled_by(8, _ => rng.sample(numbers_below(40), 24))
  translations = phrases.map(phrase => phrase.map(piece => piece % 5))
  puzzle = Puzzle {
    phrases,
    translations,
    piece_count: 40,
    meaning_count: 5,
    allows_synonyms: true,
  }

  pins = pairs(numbers_below(8).map(row => (row, row)))
  expect try_meanings(puzzle, pairs_made(puzzle, pins)) == :too_slow
  expect find_clashes(puzzle, pins).is_empty()
}
