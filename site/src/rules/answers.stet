// Which of the solutions that were found is shown as the writer's, and which as its rivals.
import ./choices { Fixed, has_fixed }
import ./narrowing { Pins, keeps }
import ./puzzle { Puzzle, Solution, follows, solves }
import ./roles { Grammar, Order, Role, is_order }
import ./search { Search }

// Until her pins single one out, the first solution that keeps them stands in for her answer. If
// none has been found, any solution does.
pub fn answer_from(pinned: Search, unaided: Search) -> Solution? {
  claim (result is none) == (pinned.found.is_empty() and unaided.found.is_empty())
  claim if result is some(answer) and pinned.puzzle == unaided.puzzle {
    solves(answer, unaided.puzzle) and (pinned.found.is_empty() or keeps(answer, pinned.pins))
  }

  pinned.found.first() else unaided.found.first()
}

// Whether the answer can be called hers.
pub fn is_chosen(pinned: Search) -> Bool {
  claim if result {
    not pinned.found.is_empty() and every other: Solution {
      (solves(other, pinned.puzzle) and keeps(other, pinned.pins)) == (other == pinned.found[0])
    }
  }

  not pinned.pins.is_empty() and pinned.is_finished() and pinned.found.size == 1
}

pub fn rivals_of(answer: Solution, unaided: Search) -> List<Solution> {
  claim every rival in result { solves(rival, unaided.puzzle) and rival != answer }
  claim if unaided.is_finished() and unaided.pins.is_empty() {
    every other: Solution {
      if solves(other, unaided.puzzle) { other == answer or result.has(other) }
    }
  }

  unaided.found.filter(solution => solution != answer)
}

pub fn agrees_with(answer: Solution, pins: Pins) -> Bool {
  claim result == keeps(answer, pins)

  matches(answer.translation_of, pins.translation_of)
    and matches(answer.meaning_of, pins.meaning_of)
}

fn matches(values: [Int], fixed: Fixed) -> Bool {
  claim result == has_fixed(values, fixed)

  for at, value in values {
    if fixed.get(at) is some(pinned) and pinned != value { return false }
  }

  true
}

// A settled order has only the roles that are in use.
pub type WordOrder = settled(List<Role>) | unsettled | free

// It's none for a puzzle with no roles.
pub fn word_order(puzzle: Puzzle, solution: Solution) -> WordOrder? {
  claim match (puzzle.grammar, result) {
    (none, none) => true
    (some(grammar), some(:free)) => grammar.has_free_order
    (some(grammar), some(:settled(roles))) =>
      not grammar.has_free_order and is_only_order(roles, grammar, solution, puzzle)
    (some(grammar), some(:unsettled)) => not grammar.has_free_order
      and every roles: List<Role> { not is_only_order(roles, grammar, solution, puzzle) }
    else => false
  }

  grammar = try puzzle.grammar
  if grammar.has_free_order { return :free }
  orders = puzzle.orders_open_to(solution)
  first = orders.first() else return :unsettled
  roles = grammar.in_use(first)
  if orders.all(order => grammar.in_use(order) == roles) { :settled(roles) } else { :unsettled }
}

// Some order fits the solution, and each that does puts the roles in use like this.
spec fn is_only_order(roles: [Role], grammar: Grammar, solution: Solution, puzzle: Puzzle) -> Bool {
  (any order: Order { is_order(order) and follows(solution, puzzle, order) })
    and every order: Order {
      if is_order(order) and follows(solution, puzzle, order) {
        order.filter(role => grammar.uses(role)) == roles
      }
    }
}
