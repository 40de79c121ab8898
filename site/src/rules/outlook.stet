// What follows from the pairs that the writer has made: what each piece could still mean, and which
// other pairs are forced.
import ./arranging { could_say_all, roles_rule_out }
import ./choices { Choices }
import ./counting { fits, solutions_fit }
import ./narrowing { Options, Pins, keeps, narrow, narrow_one_step }
import ./puzzle { Puzzle, Solution, numbers_below, solves }
import ./search { Search }

// Step by step is how a person would reason. Looking ahead uses the search, and so knows more.
pub type Reasoning = step_by_step | look_ahead

// At a dead end, no solution keeps the writer's pins.
pub data Outlook { options: Options, is_dead_end: Bool }

pub fn Outlook.of(search: Search, reasoning: Reasoning) -> Outlook {
  // Nothing that a solution needs is ever crossed out, and no dead end is a false alarm.
  claim every solution: Solution {
    if solves(solution, search.puzzle) and keeps(solution, search.pins) {
      result.options.allows(solution) and not result.is_dead_end
    }
  }

  (puzzle, open) = (search.puzzle, Options.open(search.puzzle, search.pins))
  options = match reasoning {
    :step_by_step => narrow_one_step(puzzle, open)
    :look_ahead if search.is_finished() => used_by(search.found, open)
    :look_ahead => narrow(puzzle, open)
  }

  if options.is_stuck() or (search.is_finished() and search.found.is_empty()) {
    // The pairs that agree with each other still say something, which helps in finding the mistake.
    meanings = compare_pairs(puzzle, search.pins).meanings
    return Outlook { options: Options { ..open, meanings }, is_dead_end: true }
  }

  Outlook { options, is_dead_end: false }
}

// Keeps just the options that some solution uses.
fn used_by(solutions: [Solution], options: Options) -> Options {
  claim every solution in solutions {
    if options.allows(solution) { result.allows(solution) }
  }

  Options {
    translations: options.translations.used_by(solutions.map(solution => solution.translation_of)),
    meanings: options.meanings.used_by(solutions.map(solution => solution.meaning_of)),
  }
}

// The translation that a phrase has to have.
pub fn Outlook.forced(self, phrase: Int) -> Int? {
  claim every solution: Solution {
    if result is some(translation) and @options.allows(solution) {
      solution.translation_of.get(phrase) == translation
    }
  }

  if @is_dead_end { none } else { @options.translations.settled(phrase) }
}

// A pair that's wrong by itself, or that contradicts those made before it.
pub data Clash { key phrase: Int, translation: Int, cause: Cause }
pub type Cause = different_sizes | own_roles | no_meaning_for(piece: Int) | roles_with_earlier

pub data Comparison { meanings: Choices, clashes: List<Clash> }

// Compares the writer's pairs with each other, in the order that she made them. It ignores the rows
// that aren't paired, so it works on a puzzle that's half written or has no solution.
pub fn compare_pairs(puzzle: Puzzle, pins: Pins) -> Comparison {
  // If some solution keeps her pins, its meanings are all left, and no pair is blamed.
  claim every solution: Solution {
    if solves(solution, puzzle) and keeps(solution, pins) {
      result.meanings.allows(solution.meaning_of) and result.clashes.is_empty()
    }
  }

  var meanings = List.filled(puzzle.piece_count, numbers_below(puzzle.meaning_count))
  var seen = List<Int>(), agreed = List<(Int, Int)>(), clashes = List<Clash>()
  for phrase, translation in pins.translation_of {
    invariant meanings.size == puzzle.piece_count
    invariant every pair in agreed {
      0 <= pair.0 < puzzle.phrases.size and pins.translation_of.get(pair.0) == pair.1
    }

    invariant every solution: Solution {
      if solves(solution, puzzle) and keeps(solution, pins) {
        clashes.is_empty() and every piece, row in meanings { row.has(solution.meaning_of[piece]) }
      }
    }

    pieces = puzzle.phrases.get(phrase) else continue
    tags = puzzle.translations.get(translation) else continue
    narrowed = List.filled_by(meanings.size, piece => {
      meanings[piece].filter(meaning => fits(puzzle, pieces, tags, piece, meaning))
    })

    prove every solution: Solution {
      if solves(solution, puzzle) and keeps(solution, pins) {
        every piece, row in narrowed { row.has(solution.meaning_of[piece]) }
      }
    } by {
      prove every piece, row in narrowed { row.has(solution.meaning_of[piece]) } by {
        solutions_fit(puzzle, piece, solution.meaning_of[piece])
      }
    }

    if pieces.size != tags.size {
      clashes.push(Clash { phrase, translation, cause: :different_sizes })
    } else if roles_rule_out(puzzle, phrase, translation) {
      clashes.push(Clash { phrase, translation, cause: :own_roles })
    } else if (first_stuck(pieces, narrowed) else first_stuck(seen, narrowed)) is some(piece) {
      clashes.push(Clash { phrase, translation, cause: :no_meaning_for(piece) })
    } else if not could_say_all(
      puzzle,
      Choices { rows: narrowed },
      copy agreed + [(phrase, translation)],
    ) {
      clashes.push(Clash { phrase, translation, cause: :roles_with_earlier })
    } else {
      meanings = narrowed
      agreed.push((phrase, translation))
      seen.extend(pieces)
    }
  }

  Comparison { meanings: Choices { rows: meanings }, clashes }
}

fn first_stuck(pieces: [Int], meanings: [List<Int>]) -> Int? {
  pieces.first_where(piece => meanings[piece].is_empty())
}
