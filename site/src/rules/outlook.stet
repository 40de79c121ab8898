// What follows from the pairs that the writer has made: what each piece could still mean, and which
// other pairs are forced.
import ./choices { Choices }
import ./counting { fits, solutions_fit }
import ./narrowing { Options, Pins, keeps, narrow, narrow_one_step }
import ./puzzle { Puzzle, Solution, numbers_below, solves }
import ./search { Search }
import ./suiting { NumberedPair, suits, solutions_suit, suits_fewer, try_meanings }

// Step by step is how a person would reason. Looking ahead uses the search, and so knows more.
pub type Reasoning = step_by_step | look_ahead

// At a dead end, no solution keeps the writer's pins.
pub data Outlook { options: Options, is_dead_end: Bool }

pub fn Outlook.of(search: Search, reasoning: Reasoning) -> Outlook {
  // Nothing that a solution needs is ever crossed out, and no dead end is a false alarm.
  claim every solution: Solution {
    if solves(solution, search.puzzle) and keeps(solution, search.pins) {
      result.options.allows(solution) and not result.is_dead_end
    }
  }

  (puzzle, open) = (search.puzzle, Options.open(search.puzzle, search.pins))
  options = match reasoning {
    :step_by_step => narrow_one_step(puzzle, open)
    :look_ahead if search.is_finished() => used_by(search.found, open)
    :look_ahead => narrow(puzzle, open)
  }

  if options.is_stuck() or (search.is_finished() and search.found.is_empty()) {
    // The pairs that agree with each other still say something, which helps in finding the mistake.
    meanings = compare_pairs(puzzle, search.pins).meanings
    return Outlook { options: Options { ..open, meanings }, is_dead_end: true }
  }

  Outlook { options, is_dead_end: false }
}

// Keeps just the options that some solution uses.
fn used_by(solutions: [Solution], options: Options) -> Options {
  claim every solution in solutions {
    if options.allows(solution) { result.allows(solution) }
  }

  Options {
    translations: options.translations.used_by(solutions.map(solution => solution.translation_of)),
    meanings: options.meanings.used_by(solutions.map(solution => solution.meaning_of)),
  }
}

// The translation that a phrase has to have.
pub fn Outlook.forced(self, phrase: Int) -> Int? {
  claim every solution: Solution {
    if result is some(translation) and @options.allows(solution) {
      solution.translation_of.get(phrase) == translation
    }
  }

  if @is_dead_end { none } else { @options.translations.settled(phrase) }
}

// A pair that's wrong by itself, or that contradicts those made before it.
pub data Clash { key phrase: Int, translation: Int, cause: Cause }

pub type Cause =
  | different_sizes
  | own_roles
  | no_meaning_for(piece: Int)
  | own_tags
  | tags_with_earlier
  | roles_with_earlier

pub data Comparison { meanings: Choices, clashes: List<Clash> }

// Compares the writer's pairs with each other, in the order that she made them. It ignores the rows
// that aren't paired, so it works on a puzzle that's half written or has no solution.
pub fn compare_pairs(puzzle: Puzzle, pins: Pins) -> Comparison {
  // If some solution keeps her pins, its meanings are all left, and no pair is blamed.
  claim every solution: Solution {
    if solves(solution, puzzle) and keeps(solution, pins) {
      result.meanings.allows(solution.meaning_of) and result.clashes.is_empty()
    }
  }

  // Even if there's no solution, a pair isn't blamed while some meanings suit it and those before.
  claim every clash in result.clashes { is_deserved(clash, puzzle, pairs_made(puzzle, pins)) }

  made = pairs_made(puzzle, pins)

  // Usually nothing clashes, and one trial shows that.
  all_suit = try_meanings(puzzle, made) == :suited
  var meanings = List.filled(puzzle.piece_count, numbers_below(puzzle.meaning_count))
  var seen = List<Int>(), agreed = List<NumberedPair>(), clashes = List<Clash>()
  for at, NumberedPair { phrase, translation } in made {
    // So meanings that suit all the pairs so far suit the agreed ones too.
    invariant every pair in agreed { made[..at].has(pair) }
    invariant meanings.size == puzzle.piece_count
    invariant every solution: Solution {
      if solves(solution, puzzle) and keeps(solution, pins) {
        clashes.is_empty() and every piece, row in meanings { row.has(solution.meaning_of[piece]) }
      }
    }

    (pieces, tags) = (puzzle.phrases[phrase], puzzle.translations[translation])
    narrowed = List.filled_by(meanings.size, piece => {
      meanings[piece].filter(meaning => fits(puzzle, pieces, tags, piece, meaning))
    })

    prove every solution: Solution {
      if solves(solution, puzzle) and keeps(solution, pins) {
        every piece, row in narrowed { row.has(solution.meaning_of[piece]) }
      }
    } by {
      prove every piece, row in narrowed { row.has(solution.meaning_of[piece]) } by {
        solutions_fit(puzzle, piece, solution.meaning_of[piece])
      }
    }

    together = agreed + [made[at]]
    if all_suit or try_meanings(puzzle, together) != :unsuited {
      meanings = narrowed
      agreed = together
      seen.extend(pieces)
    } else {
      prove every meaning_of: List<Int> { not suits(meaning_of, puzzle, made[..at + 1]) } by {
        if suits(meaning_of, puzzle, made[..at + 1]) {
          suits_fewer(meaning_of, puzzle, made[..at + 1], together)
        }
      }

      prove every solution: Solution {
        not (solves(solution, puzzle) and keeps(solution, pins))
      } by {
        if solves(solution, puzzle) and keeps(solution, pins) {
          solutions_suit(solution, puzzle, together)
        }
      }

      stuck = first_stuck(pieces, narrowed) else first_stuck(seen, narrowed)
      clashes.push(Clash { phrase, translation, cause: cause_of_clash(puzzle, together, stuck) })
    }
  }

  Comparison { meanings: Choices { rows: meanings }, clashes }
}

fn pairs_made(puzzle: Puzzle, pins: Pins) -> List<NumberedPair> {
  claim every pair in result {
    0 <= pair.phrase < puzzle.phrases.size
      and pins.translation_of.get(pair.phrase) == pair.translation
  }

  pins.translation_of
    .map((phrase, translation) => NumberedPair { phrase, translation })
    .filter(
      pair => 0 <= pair.phrase < puzzle.phrases.size
        and 0 <= pair.translation < puzzle.translations.size
    )
}

spec fn is_deserved(clash: Clash, puzzle: Puzzle, made: [NumberedPair]) -> Bool {
  any at in 0..made.size {
    made[at] == NumberedPair { phrase: clash.phrase, translation: clash.translation }
      and every meaning_of: List<Int> { not suits(meaning_of, puzzle, made[..at + 1]) }
  }
}

fn first_stuck(pieces: [Int], meanings: [List<Int>]) -> Int? {
  pieces.first_where(piece => meanings[piece].is_empty())
}

// No meanings suit these pairs, and the last is to blame. Roles are the cause only if it would do
// without them.
fn cause_of_clash(puzzle: Puzzle, pairs: [NumberedPair], stuck: Int?) -> Cause {
  last = pairs[pairs.size - 1]
  if puzzle.phrases[last.phrase].size != puzzle.translations[last.translation].size {
    return :different_sizes
  }

  without_roles = Puzzle { ..puzzle, grammar: none }
  can_supply_tags = try_meanings(without_roles, [last]) != :unsuited
  if can_supply_tags and try_meanings(puzzle, [last]) == :unsuited { return :own_roles }
  if stuck is some(piece) { return :no_meaning_for(piece) }
  if not can_supply_tags { return :own_tags }
  if try_meanings(without_roles, pairs) == :unsuited {
    :tags_with_earlier
  } else {
    :roles_with_earlier
  }
}
