// Reasons why a puzzle has no solution, which can be seen just by counting. A search could take
// hours to reach the same conclusion, and couldn't tell the writer what to mend.
import ./counting { fits_overall, reordering_keeps_sum }
import ./puzzle { Puzzle, Solution, numbers_below, solves }

pub type Flaw =
  | unequal_lists
  // The phrases with this many pieces aren't as many as the translations with this many tags.
  | unequal_sizes(size: Int)
  | too_many_pieces
  | too_many_meanings
  // No meaning is tagged as often as this piece occurs.
  | unmatched_piece(piece: Int)

pub fn find_flaw(puzzle: Puzzle) -> Flaw? {
  claim if result is not none {
    every solution: Solution { not solves(solution, puzzle) }
  }

  if puzzle.phrases.size != puzzle.translations.size { return :unequal_lists }
  if unequal_size(puzzle) is some(size) { return :unequal_sizes(size) }
  if has_too_many_pieces(puzzle) { return :too_many_pieces }
  if has_too_many_meanings(puzzle) { return :too_many_meanings }
  for piece in 0..puzzle.piece_count {
    if is_unmatched(puzzle, piece) { return :unmatched_piece(piece) }
  }

  none
}

pub fn count_of_size(lists: [List<Int>], size: Int) -> Int {
  lists.count(list => list.size == size)
}

fn unequal_size(puzzle: Puzzle) -> Int? {
  claim every solution: Solution {
    if solves(solution, puzzle) { result is none }
  } by {
    if result is some(size) { sizes_agree(puzzle, solution, size) }
  }

  for phrase in puzzle.phrases {
    size = phrase.size
    if count_of_size(puzzle.phrases, size) != count_of_size(puzzle.translations, size) {
      return size
    }
  }

  none
}

fn has_too_many_pieces(puzzle: Puzzle) -> Bool {
  claim every solution: Solution {
    if solves(solution, puzzle) { not result }
  } by {
    if not puzzle.allows_synonyms {
      pigeonhole_in_range(solution.meaning_of, meaning => meaning, 0, puzzle.meaning_count)
    }
  }

  not puzzle.allows_synonyms and puzzle.piece_count > puzzle.meaning_count
}

fn has_too_many_meanings(puzzle: Puzzle) -> Bool {
  claim every solution: Solution {
    if solves(solution, puzzle) { not result }
  } by {
    if result { each_meaning_has_a_piece(puzzle, solution) }
  }

  puzzle.meaning_count > puzzle.piece_count and numbers_below(puzzle.meaning_count)
    .all(meaning => { puzzle.translations.any(tags => tags.has(meaning)) })
}

fn is_unmatched(puzzle: Puzzle, piece: Int) -> Bool {
  require 0 <= piece < puzzle.piece_count
  claim every solution: Solution {
    if solves(solution, puzzle) { not result }
  } by {
    prove fits_overall(puzzle, piece, solution.meaning_of[piece])
  }

  for meaning in 0..puzzle.meaning_count {
    if fits_overall(puzzle, piece, meaning) { return false }
  }

  true
}

proof fn sizes_agree(puzzle: Puzzle, solution: Solution, size: Int) {
  require solves(solution, puzzle)
  claim count_of_size(puzzle.phrases, size) == count_of_size(puzzle.translations, size)

  spec in_phrases = puzzle.phrases.map(phrase => Int(phrase.size == size))
  spec in_translations = puzzle.translations.map(tags => Int(tags.size == size))
  reordering_keeps_sum(in_translations, solution.translation_of)
  prove solution.translation_of.map(at => in_translations.get(at) else 0) == in_phrases
}

proof fn each_meaning_has_a_piece(puzzle: Puzzle, solution: Solution) {
  require solves(solution, puzzle)
  require every meaning in 0..puzzle.meaning_count {
    any tags in puzzle.translations { tags.has(meaning) }
  }

  claim puzzle.meaning_count <= puzzle.piece_count

  spec meanings = range_list(0, puzzle.meaning_count)
  prove every tags in puzzle.translations {
    every tag in tags { solution.meaning_of.has(tag) }
  }

  pigeonhole_in_range(
    meanings,
    meaning => solution.meaning_of.find(meaning) else 0,
    0,
    puzzle.piece_count,
  )
}
