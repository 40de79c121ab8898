// The order in which a translation lists its tags is never evidence.
import ./puzzle { Puzzle, Solution, says, says_parts, solves }
import ./roles { Order, Parts, Role }

pub proof fn relisting_keeps_solutions(puzzle: Puzzle, relisted: Puzzle, solution: Solution) {
  require is_relisting(puzzle, relisted) and solves(solution, puzzle)
  claim solves(solution, relisted)

  spec meaning_of = solution.meaning_of
  prove every at, phrase in puzzle.phrases {
    says(phrase, meaning_of, relisted.translations[solution.translation_of[at]])
  } by {
    says_in_any_order(
      phrase,
      meaning_of,
      puzzle.translations[solution.translation_of[at]],
      relisted.translations[solution.translation_of[at]],
    )
  }

  if puzzle.grammar is not none {
    prove every order: Order {
      every phrase, translation in solution.translation_of {
        if says_parts(puzzle, phrase, translation, meaning_of, order) {
          says_parts(relisted, phrase, translation, meaning_of, order)
        }
      }
    }
  }
}

// They differ only in the order of each translation's tags, and of each part's.
spec fn is_relisting(a: Puzzle, b: Puzzle) -> Bool {
  a.phrases == b.phrases
    and a.piece_count == b.piece_count
    and a.meaning_count == b.meaning_count
    and a.allows_synonyms == b.allows_synonyms
    and a.translations.size == b.translations.size
    and (every at, tags in a.translations { is_permutation(tags, b.translations[at]) })
    and match (a.grammar, b.grammar) {
      (none, none) => true
      (some(ours), some(theirs)) => ours.starts_word == theirs.starts_word
        and ours.has_free_order == theirs.has_free_order
        and every at, parts in ours.parts { are_same_parts(parts, theirs.parts[at]) }
      else => false
    }
}

spec fn are_same_parts(a: Parts, b: Parts) -> Bool {
  every role: Role { is_permutation(a.of(role), b.of(role)) }
}

proof fn says_in_any_order(phrase: [Int], meaning_of: [Int], tags: [Int], relisted: [Int]) {
  require says(phrase, meaning_of, tags) and is_permutation(tags, relisted)
  claim says(phrase, meaning_of, relisted)
}
