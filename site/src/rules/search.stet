// The search for every solution. It goes a step at a time, so that the page can stop it at any
// point, and its claims say what's known at each of those points.
import ./flaws { find_flaw }
import ./narrowing { Options, Pins, keeps, narrow }
import ./puzzle { Puzzle, Solution, solves }

pub type Search {
  pub readonly puzzle: Puzzle,
  pub readonly pins: Pins,
  pub readonly found: List<Solution>,
  pub readonly steps: Int,
  // The possibilities that haven't been explored yet.
  pending: List<Options>,
}
  // All that's been found is a solution, and none is listed twice.
  claim every solution in @found { solves(solution, @puzzle) and keeps(solution, @pins) }
  claim every later in 0..@found.size {
    every earlier in 0..later { @found[earlier] != @found[later] }
  }
  // No solution is ever lost. Each has been found, or is still to be explored.
  claim every solution: Solution {
    if solves(solution, @puzzle) and keeps(solution, @pins) {
      @found.has(solution) or any options in @pending { options.allows(solution) }
    }
  }
  claim every options in @pending {
    every solution: Solution {
      if solves(solution, @puzzle) and options.allows(solution) { keeps(solution, @pins) }
    }
  }

// A search for the solutions that keep these pins.
pub fn Search.new(puzzle: Puzzle, pins: Pins = Pins {}) -> Search {
  claim result.puzzle == puzzle and result.pins == pins

  var pending = List<Options>()
  if find_flaw(puzzle) is none {
    pending.push(Options.open(puzzle, pins).in_search_order(puzzle))
  }

  Search { puzzle, pins, found: [], steps: 0, pending }
}

pub fn Search.is_finished(self) -> Bool {
  claim if result {
    every solution: Solution {
      @found.has(solution) == (solves(solution, @puzzle) and keeps(solution, @pins))
    }
  }

  @pending.is_empty()
}

// Explores one possibility. That drops it, finds a solution in it, or divides it in two.
pub fn Search.step(edit self) {
  claim @puzzle == old @puzzle and @pins == old @pins

  // Each step ends, and leaves less to do. So every search finishes if it's allowed to go on.
  claim terminates
  claim old @is_finished() or 0 <= @work_left() < old @work_left()

  next = @pending.pop() else return
  options = narrow(@puzzle, next)
  @steps += 1
  if options.is_stuck() { return }

  if options.split() is some((first, rest)) {
    proof smaller_is_a_third(first.total(), next.total())
    proof smaller_is_a_third(rest.total(), next.total())
    @pending.push(rest)
    @pending.push(first)
    return
  }

  solution = options.only_answer()
  if @puzzle.is_solved_by(solution) and not @found.has(solution) { @found.push(solution) }
}

// At least as many steps as are still needed. Dividing a possibility gives two smaller ones, which
// together count for at most two thirds of it.
spec fn Search.work_left(self) -> Int { @pending.sum(options => three_to_the(options.total())) }

spec fn three_to_the(power: Int) -> Int {
  claim result >= 1

  if power <= 0 { 1 } else { 3 * three_to_the(power - 1) }
}

proof fn smaller_is_a_third(smaller: Int, larger: Int) {
  require 0 <= smaller < larger
  claim 3 * three_to_the(smaller) <= three_to_the(larger)

  if smaller < larger - 1 { smaller_is_a_third(smaller, larger - 1) }
}

// Takes at most this many steps.
pub fn Search.run(edit self, steps: Int) {
  for _ in 0..steps {
    if @is_finished() { return }
    @step()
  }
}

pub type Verdict =
  | impossible
  | unambiguous
  | ambiguous(solutions: Int)
  | undecided  // The search hasn't finished, had help or is of another puzzle.

// What the search says about a puzzle as a solver would get it, with nothing pinned. A search of
// some other puzzle, such as the one before the latest edit, says nothing.
pub fn Search.verdict_on(self, puzzle: Puzzle) -> Verdict {
  claim match result {
    :impossible => every solution: Solution { not solves(solution, puzzle) }
    :unambiguous => @is_finished() and @found.size == 1 and is_all_solutions(@found, puzzle)
    :ambiguous(count) => count == @found.size and count > 1 and is_all_solutions(@found, puzzle)
    :undecided => @puzzle != puzzle or not @pins.is_empty() or not @is_finished()
  }

  claim if result != :undecided { @puzzle == puzzle and @pins.is_empty() }
  claim if not @is_finished() { result == :undecided }

  // The harm would be to publish a puzzle that has two answers.
  claim if result == :unambiguous {
    every a: Solution {
      every b: Solution {
        if solves(a, puzzle) and solves(b, puzzle) { a == b }
      }
    }
  }

  if @puzzle != puzzle or not @pins.is_empty() or not @is_finished() { return :undecided }
  match @found.size {
    0 => :impossible
    1 => :unambiguous
    count => :ambiguous(count)
  }
}

pub spec fn is_all_solutions(solutions: [Solution], puzzle: Puzzle) -> Bool {
  every solution: Solution { solutions.has(solution) == solves(solution, puzzle) }
}
