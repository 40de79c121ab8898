// How the open draft stands. The verdict, the handout's warning and the answer key all go by this,
// so that none of them decides for itself that a puzzle has one answer.
import unicode
import ../rules/puzzle { Solution, solves }
import ../rules/search { Search, is_all_solutions }
import ./gaps { Gap, first_gap }
import ./look_alikes { LookAlikes, find_look_alikes }
import ./numbering { Numbered }
import ./spelling

pub type Interruption = by_writer | by_limit

pub type Standing =
  | not_ready(Gap)
  | searching(found: Int)
  | interrupted(cause: Interruption, found: Int)
  | impossible
  | unambiguous
  // The pieces and tags allow one solution, but the handout allows another.
  | ambiguous_on_paper(LookAlikes)
  | ambiguous(solutions: Int)

pub fn Standing.of(numbered: Numbered, search: Search, interruption: Interruption?) -> Standing {
  spec puzzle = numbered.puzzle
  spec is_fair = search.puzzle == puzzle and search.pins.is_empty()
  spec is_done = is_fair and search.is_finished() and is_all_solutions(search.found, puzzle)
  claim (result is :not_ready(_)) == (first_gap(numbered.draft) is not none)
  claim match result {
    :not_ready(gap) => first_gap(numbered.draft) == gap
    :searching(found) => if is_fair {
      not search.is_finished() and interruption is none and found == search.found.size
    } else {
      found == 0
    }
    :interrupted(cause, found) =>
      is_fair and not search.is_finished() and interruption == cause and found == search.found.size
    :impossible => is_done and search.found.is_empty()
    :unambiguous => is_done and search.found.size == 1
    :ambiguous_on_paper(rows) =>
      is_done and search.found.size == 1 and find_look_alikes(numbered.draft) == rows
    :ambiguous(count) => is_done and count == search.found.size and count > 1
  }

  claim if result == :unambiguous { find_look_alikes(numbered.draft) is none }

  // The harm would be to publish a puzzle that has a second answer, or a blank row.
  claim if result == :unambiguous {
    every a: Solution {
      every b: Solution {
        if solves(a, puzzle) and solves(b, puzzle) { a == b }
      }
    }
  }

  claim if result == :unambiguous {
    not puzzle.phrases.is_empty()
      and (every pieces in puzzle.phrases { not pieces.is_empty() })
      and (every tags in puzzle.translations { not tags.is_empty() })
      and every row in numbered.draft.translations { not unicode.trim(row.text).is_empty() }
  }

  // The search reads the tags and a solver reads the words, so the tags have to be for those words.
  claim if result == :unambiguous {
    every row in numbered.draft.translations {
      spelling.reading(row.text) == spelling.reading(row.tagged_words())
    }
  }

  // The search leaves out the roles of a row that has only some.
  claim if result == :unambiguous {
    every row in numbered.draft.translations {
      row.uses.all(use => use.role is none) or row.has_all_roles()
    }
  }

  // A solver has only the handout, where two rows that read the same could trade places.
  claim if result == :unambiguous {
    numbered.draft.translations.all_distinct(row => row.text)
      and numbered.draft.phrases.all_distinct(row => spelling.undivided(row.text))
  }

  if first_gap(numbered.draft) is some(gap) { return :not_ready(gap) }
  match search.verdict_on(numbered.puzzle) {
    :impossible => :impossible
    :unambiguous => match find_look_alikes(numbered.draft) {
      some(rows) => :ambiguous_on_paper(rows)
      none => :unambiguous
    }
    :ambiguous(count) => :ambiguous(count)
    :undecided if search.puzzle != numbered.puzzle or not search.pins.is_empty() => :searching(0)
    :undecided => match interruption {
      some(cause) => :interrupted(cause, search.found.size)
      none => :searching(search.found.size)
    }
  }
}
