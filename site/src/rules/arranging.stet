// What roles rule out before the meanings are settled. The search never tries the word orders in
// turn, so one solution is found once however many of them fit it.
import ./choices { Choices }
import ./counting { counts_agree, fits, solutions_fit }
import ./narrowing { Evidence, Options, has_same_solutions, unexplained }
import ./puzzle { Puzzle, Solution, follows, says, says_parts, solves }
import ./roles { Order, Role, all_orders, lists_all_orders }

// Each of the solution's phrases says its parts in one of these orders.
pub spec fn stays_within(solution: Solution, puzzle: Puzzle, orders: [Order]) -> Bool {
  every phrase, translation in solution.translation_of {
    any order in orders {
      says_parts(puzzle, phrase, translation, solution.meaning_of, order)
    }
  }
}

pub spec fn are_enough(orders: [Order], puzzle: Puzzle, options: Options) -> Bool {
  every solution: Solution {
    if solves(solution, puzzle) and options.allows(solution) {
      stays_within(solution, puzzle, orders)
    }
  }
}

// The word orders that the phrases could still have.
pub fn orders_left(puzzle: Puzzle, options: Options, evidence: Evidence) -> List<Order> {
  claim are_enough(result, puzzle, options)

  proof lists_all_orders()
  if not puzzle.has_one_order() { return all_orders }
  all_orders.filter(order => suits_every_phrase(puzzle, options, evidence, order))
}

fn suits_every_phrase(puzzle: Puzzle, options: Options, evidence: Evidence, order: [Role]) -> Bool {
  claim every solution: Solution {
    if solves(solution, puzzle) and options.allows(solution) and follows(solution, puzzle, order) {
      result
    }
  }

  for phrase, translations in options.translations.rows {
    if evidence == :paired_phrases and translations.size > 1 { continue }
    if not translations.any(at => could_say(puzzle, options.meanings, phrase, at, order)) {
      return false
    }
  }

  true
}

pub fn narrow_translations_by_roles(
  puzzle: Puzzle,
  take options: Options,
  orders: [Order],
) -> Options {
  proved require are_enough(orders, puzzle, options)
  claim has_same_solutions(puzzle, result, options)
  claim result.total() <= options.total()

  if puzzle.grammar is none { return options }
  rows = List.filled_by(options.translations.rows.size, phrase => {
    options.translations.rows[phrase].filter(translation => {
      orders.any(order => could_say(puzzle, options.meanings, phrase, translation, order))
    })
  })

  Options { ..options, translations: Choices { rows } }
}

pub fn narrow_meanings_by_roles(
  puzzle: Puzzle,
  take options: Options,
  orders: [Order],
  evidence: Evidence,
) -> Options {
  proved require are_enough(orders, puzzle, options)
  claim has_same_solutions(puzzle, result, options)
  claim result.total() <= options.total()

  if puzzle.grammar is none { return options }
  rows = List.filled_by(options.meanings.rows.size, piece => {
    options.meanings.rows[piece].filter(meaning => {
      could_play_its_roles(puzzle, options, orders, evidence, piece, meaning)
    })
  })

  Options { ..options, meanings: Choices { rows } }
}

// Each phrase that has the piece has to put it in a part that has the meaning.
fn could_play_its_roles(
  puzzle: Puzzle,
  options: Options,
  orders: [Order],
  evidence: Evidence,
  piece: Int,
  meaning: Int,
) -> Bool {
  claim every solution: Solution {
    if solves(solution, puzzle)
        and options.allows(solution)
        and stays_within(solution, puzzle, orders) {
      result or solution.meaning_of.get(piece) != meaning
    }
  }

  proof solutions_fit(puzzle, piece, meaning)
  for phrase, translations in options.translations.rows {
    if evidence == :paired_phrases and translations.size > 1 { continue }
    pieces = puzzle.phrases[phrase]
    if not pieces.has(piece) { continue }
    has_place = translations.any(at => {
      fits(puzzle, pieces, puzzle.translations[at], piece, meaning)
        and orders.any(order => fits_parts(puzzle, phrase, at, order, piece, meaning))
    })

    if not has_place { return false }
  }

  true
}

// Whether the phrase could say the translation's parts in this order, with the meanings left.
pub fn could_say(
  puzzle: Puzzle,
  meanings: Choices,
  phrase: Int,
  translation: Int,
  order: [Role],
) -> Bool {
  claim every solution: Solution {
    if solves(solution, puzzle)
        and meanings.allows(solution.meaning_of)
        and says_parts(puzzle, phrase, translation, solution.meaning_of, order) {
      result
    }
  }

  puzzle.every_part(phrase, translation, order, (pieces, tags) => {
    unexplained(puzzle, pieces, tags, meanings) is none
  })
}

// Whether a piece could have this meaning, if the phrase said the translation's parts in this
// order.
fn fits_parts(
  puzzle: Puzzle,
  phrase: Int,
  translation: Int,
  order: [Role],
  piece: Int,
  meaning: Int,
) -> Bool {
  claim every solution: Solution {
    if solves(solution, puzzle)
        and solution.meaning_of.get(piece) == meaning
        and says_parts(puzzle, phrase, translation, solution.meaning_of, order) {
      result
    }
  }

  puzzle.every_part(phrase, translation, order, (pieces, tags) => {
    prove every solution: Solution {
      if solves(solution, puzzle)
          and solution.meaning_of.get(piece) == meaning
          and says(pieces, solution.meaning_of, tags) {
        fits(puzzle, pieces, tags, piece, meaning)
      }
    } by {
      counts_agree(pieces, solution.meaning_of, tags, piece)
    }

    fits(puzzle, pieces, tags, piece, meaning)
  })
}
