// What follows from the pairs that the writer has made: what each piece could still mean, and which
// other pairs are forced.
import ./clashes { agreeing, pairs_made }
import ./narrowing { Options, Pins, keeps, narrow, narrow_one_step }
import ./puzzle { Puzzle, Solution, solves }
import ./search { Search }
import ./suiting { meanings_left_by }

// Step by step is how a person would reason. Looking ahead uses the search, and so knows more.
pub type Reasoning = step_by_step | look_ahead

// At a dead end, no solution keeps the writer's pins.
pub data Outlook { options: Options, is_dead_end: Bool }

pub fn Outlook.of(search: Search, reasoning: Reasoning) -> Outlook {
  // Nothing that a solution needs is ever crossed out, and no dead end is a false alarm.
  claim every solution: Solution {
    if solves(solution, search.puzzle) and keeps(solution, search.pins) {
      result.options.allows(solution) and not result.is_dead_end
    }
  }

  (puzzle, open) = (search.puzzle, Options.open(search.puzzle, search.pins))
  options = match reasoning {
    :step_by_step => narrow_one_step(puzzle, open)
    :look_ahead if search.is_finished() => used_by(search.found, open)
    :look_ahead => narrow(puzzle, open)
  }

  if options.is_stuck() or (search.is_finished() and search.found.is_empty()) {
    // The pairs that agree with each other still say something, which helps in finding the mistake.
    meanings = meanings_left_by(puzzle, agreeing(puzzle, pairs_made(puzzle, search.pins)))
    return Outlook { options: Options { ..open, meanings }, is_dead_end: true }
  }

  Outlook { options, is_dead_end: false }
}

// Keeps just the options that some solution uses.
fn used_by(solutions: [Solution], options: Options) -> Options {
  claim every solution in solutions {
    if options.allows(solution) { result.allows(solution) }
  }

  Options {
    translations: options.translations.used_by(solutions.map(solution => solution.translation_of)),
    meanings: options.meanings.used_by(solutions.map(solution => solution.meaning_of)),
  }
}

// The translation that a phrase has to have.
pub fn Outlook.forced(self, phrase: Int) -> Int? {
  claim every solution: Solution {
    if result is some(translation) and @options.allows(solution) {
      solution.translation_of.get(phrase) == translation
    }
  }

  if @is_dead_end { none } else { @options.translations.settled(phrase) }
}
