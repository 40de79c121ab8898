// A piece has to occur as often as its meaning is tagged, in each pair and in the whole puzzle.
// With synonyms it may occur less often, since another piece can make up the difference.
import ./choices { Choices }
import ./puzzle { Puzzle, Solution, are_distinct, occurrences, pairs_one_to_one, says, solves }

// Whether a piece could have this meaning, if the phrase went with these tags. Without synonyms
// that also says something about a piece that isn't in the phrase: it can't mean any of the tags.
pub fn fits(puzzle: Puzzle, phrase: [Int], tags: [Int], piece: Int, meaning: Int) -> Bool {
  can_match(puzzle, occurrences(phrase, piece), occurrences(tags, meaning))
}

// Whether a piece could have this meaning, however the phrases are paired.
pub fn fits_overall(puzzle: Puzzle, piece: Int, meaning: Int) -> Bool {
  claim every solution: Solution {
    if solves(solution, puzzle) and solution.meaning_of.get(piece) == meaning { result }
  } by {
    totals_agree(puzzle, solution, piece, meaning)
  }

  can_match(
    puzzle,
    puzzle.phrases.sum(phrase => occurrences(phrase, piece)),
    puzzle.translations.sum(tags => occurrences(tags, meaning)),
  )
}

// Pieces that have the same meanings left compete for them. If two could each be "in" or "basket",
// the translation needs two such tags.
pub fn has_enough_tags(phrase: [Int], tags: [Int], meanings: Choices, wanted: [Int]) -> Bool {
  claim every meaning_of: List<Int> {
    if says(phrase, meaning_of, tags) and meanings.allows(meaning_of) { result }
  } by {
    competitors_are_tagged(phrase, meaning_of, tags, meanings, wanted)
  }

  phrase.count(piece => meanings.rows[piece] == wanted) <= tags.count(tag => wanted.has(tag))
}

fn can_match(puzzle: Puzzle, said: Int, tagged: Int) -> Bool {
  said == tagged or (puzzle.allows_synonyms and said < tagged)
}

// Every pair of a solution passes the test of `fits`.
pub proof fn solutions_fit(puzzle: Puzzle, piece: Int, meaning: Int) {
  claim every solution: Solution {
    if solves(solution, puzzle) and solution.meaning_of.get(piece) == meaning {
      every at, phrase in puzzle.phrases {
        fits(puzzle, phrase, puzzle.translations[solution.translation_of[at]], piece, meaning)
      }
    }
  } by {
    prove every at, phrase in puzzle.phrases {
      fits(puzzle, phrase, puzzle.translations[solution.translation_of[at]], piece, meaning)
    } by {
      counts_agree(
        phrase,
        solution.meaning_of,
        puzzle.translations[solution.translation_of[at]],
        piece,
      )
    }
  }
}

pub proof fn counts_agree(phrase: [Int], meaning_of: [Int], tags: [Int], piece: Int) {
  require says(phrase, meaning_of, tags) and 0 <= piece < meaning_of.size

  spec meaning = meaning_of[piece]
  claim occurrences(phrase, piece) <= occurrences(tags, meaning)
  claim if are_distinct(meaning_of) { occurrences(phrase, piece) == occurrences(tags, meaning) }
}

proof fn competitors_are_tagged(
  phrase: [Int],
  meaning_of: [Int],
  tags: [Int],
  meanings: Choices,
  wanted: [Int],
) {
  require says(phrase, meaning_of, tags) and meanings.allows(meaning_of)
  claim phrase.count(piece => meanings.rows[piece] == wanted) <= tags.count(tag => wanted.has(tag))

  spec glossed = phrase.map(piece => meaning_of[piece])
  prove is_permutation(glossed, tags)
  prove glossed.count(tag => wanted.has(tag)) == tags.count(tag => wanted.has(tag))
}

// The counts agree pair by pair, and putting the translations in another order keeps their total.
proof fn totals_agree(puzzle: Puzzle, solution: Solution, piece: Int, meaning: Int) {
  require solves(solution, puzzle) and solution.meaning_of.get(piece) == meaning

  spec said = puzzle.phrases.sum(phrase => occurrences(phrase, piece))
  spec tagged = puzzle.translations.sum(tags => occurrences(tags, meaning))
  claim said <= tagged and (puzzle.allows_synonyms or said == tagged)

  spec in_phrases = puzzle.phrases.map(phrase => occurrences(phrase, piece))
  spec in_translations = puzzle.translations.map(tags => occurrences(tags, meaning))
  spec reordered = solution.translation_of.map(at => in_translations.get(at) else 0)
  solutions_fit(puzzle, piece, meaning)
  reordering_keeps_sum(in_translations, solution.translation_of)
  sum_is_at_most(in_phrases, reordered)
}

pub proof fn reordering_keeps_sum(numbers: [Int], order: [Int]) {
  require pairs_one_to_one(order, numbers.size, numbers.size)
  claim order.map(at => numbers.get(at) else 0).sum() == numbers.sum()

  spec in_order = range_list(0, numbers.size)
  prove every at in 0..numbers.size { order.count_of(at) == 1 and in_order.count_of(at) == 1 }

  // Both lists have the same places, so they pick out the same numbers.
  prove is_permutation(order, in_order)
  permutation_sum(order, in_order, at => numbers.get(at) else 0)
}

proof fn sum_is_at_most(a: [Int], b: [Int]) {
  require a.size == b.size and every at in 0..a.size { a[at] <= b[at] }
  claim a.sum() <= b.sum()

  if a.size > 0 { sum_is_at_most(a[..a.size - 1], b[..b.size - 1]) }
}
