// Which of the solutions that were found is shown as the writer's, and which as its rivals.
import ./choices { Fixed, has_fixed }
import ./narrowing { Pins, keeps }
import ./puzzle { Solution, solves }
import ./search { Search }

// Until her pins single one out, the first solution that keeps them stands in for her answer. If
// none has been found, any solution does.
pub fn answer_from(pinned: Search, unaided: Search) -> Solution? {
  claim (result is none) == (pinned.found.is_empty() and unaided.found.is_empty())
  claim if result is some(answer) and pinned.puzzle == unaided.puzzle {
    solves(answer, unaided.puzzle) and (pinned.found.is_empty() or keeps(answer, pinned.pins))
  }

  pinned.found.first() else unaided.found.first()
}

// Whether the answer can be called hers.
pub fn is_chosen(pinned: Search) -> Bool {
  claim if result {
    not pinned.found.is_empty() and every other: Solution {
      (solves(other, pinned.puzzle) and keeps(other, pinned.pins)) == (other == pinned.found[0])
    }
  }

  not pinned.pins.is_empty() and pinned.is_finished() and pinned.found.size == 1
}

pub fn rivals_of(answer: Solution, unaided: Search) -> List<Solution> {
  claim every rival in result { solves(rival, unaided.puzzle) and rival != answer }
  claim if unaided.is_finished() and unaided.pins.is_empty() {
    every other: Solution {
      if solves(other, unaided.puzzle) { other == answer or result.has(other) }
    }
  }

  unaided.found.filter(solution => solution != answer)
}

pub fn agrees_with(answer: Solution, pins: Pins) -> Bool {
  claim result == keeps(answer, pins)

  matches(answer.translation_of, pins.translation_of)
    and matches(answer.meaning_of, pins.meaning_of)
}

fn matches(values: [Int], fixed: Fixed) -> Bool {
  claim result == has_fixed(values, fixed)

  for at, value in values {
    if fixed.get(at) is some(pinned) and pinned != value { return false }
  }

  true
}
