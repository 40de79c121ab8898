// The solution that the writer means, and the others that her evidence allows.
import ../rules/answers
import ../rules/puzzle { Solution }
import ../writing/adopting
import ../writing/gaps { first_gap }
import ./desk
import ./searches

pub live answer = answers.answer_from(searches.pinned.search, searches.unaided.search)
pub live is_answer_chosen = answers.is_chosen(searches.pinned.search)

// The list would churn while a search runs, so it waits for them to stop.
pub live rivals: List<Solution> = if is_ready() and @answer is some(answer) {
  answers.rivals_of(answer, searches.unaided.search)
} else {
  []
}

fn is_ready() -> Bool {
  first_gap(desk.draft) is none
    and not searches.unaided.is_running
    and not (searches.pinned.is_running and searches.pinned.search.found.is_empty())
}

var turns = 0
pub live shown_at = @turns.floor_mod(max(@rivals.size, 1))
pub live shown: Solution? = @rivals.get(@shown_at)

var wants_comparison = false

// The answer and the rival, while they're both drawn on the board.
pub live compared: (Solution, Solution)? = if @wants_comparison { both() } else { none }

fn both() -> (Solution, Solution)? { (try @answer, try @shown) }

pub fn turn(by: Int) { @turns = @shown_at + by }

pub fn compare(is_on: Bool) { @wants_comparison = is_on }

pub fn adopt(solution: Solution) { desk.change(draft => adopting.adopt(edit draft, solution)) }

task start_over {
  restart on desk.puzzle, desk.pins

  @turns = 0
  @wants_comparison = false
}
