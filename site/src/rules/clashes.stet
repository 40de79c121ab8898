// Which of the writer's pairs clash, and why. They're compared with each other in the order that
// she made them. The rows that aren't paired don't count, so this works on a puzzle that's half
// written or has no solution.
import ./narrowing { Pins, keeps }
import ./puzzle { Puzzle, Solution, solves }
import ./suiting { NumberedPair, meanings_to_try, solutions_suit, suits, suits_fewer, try_meanings }

// A pair that's wrong by itself, or that contradicts those made before it.
pub data Clash { key phrase: Int, translation: Int, cause: Cause }

pub type Cause =
  | different_sizes
  | own_roles
  | no_meaning_for(piece: Int)
  | own_tags
  | tags_with_earlier
  | roles_with_earlier

pub fn find_clashes(puzzle: Puzzle, pins: Pins) -> List<Clash> {
  spec in_order = pairs_made(puzzle, pins)

  // If some solution keeps her pins, no pair is blamed.
  claim every solution: Solution {
    if solves(solution, puzzle) and keeps(solution, pins) { result.is_empty() }
  } by {
    if solves(solution, puzzle) and keeps(solution, pins) {
      prove every at in 0..in_order.size {
        suits(solution.meaning_of, puzzle, in_order[..at + 1])
      } by {
        solutions_suit(solution, puzzle, in_order[..at + 1])
      }
    }
  }

  // Even if there's no solution, a pair isn't blamed while some meanings suit it and those before.
  claim every clash in result { is_deserved(clash, puzzle, in_order) }

  made = pairs_made(puzzle, pins)
  agreed = agreeing(puzzle, made)
  var clashes = List<Clash>()
  for at, pair in made {
    if agreed.has(pair) { continue }
    cause = cause_of_clash(puzzle, made[..at].filter(earlier => agreed.has(earlier)), pair)
    clashes.push(Clash { phrase: pair.phrase, translation: pair.translation, cause })
  }

  clashes
}

spec fn is_deserved(clash: Clash, puzzle: Puzzle, made: [NumberedPair]) -> Bool {
  any at in 0..made.size {
    made[at] == NumberedPair { phrase: clash.phrase, translation: clash.translation }
      and every meaning_of: List<Int> { not suits(meaning_of, puzzle, made[..at + 1]) }
  }
}

// The earliest comes first.
pub fn pairs_made(puzzle: Puzzle, pins: Pins) -> List<NumberedPair> {
  claim every pair in result {
    0 <= pair.phrase < puzzle.phrases.size
      and pins.translation_of.get(pair.phrase) == pair.translation
  }

  pins.translation_of
    .map((phrase, translation) => NumberedPair { phrase, translation })
    .filter(pair => pair.is_in(puzzle))
}

// The pairs that don't clash. Each is tried together with the earlier ones that were kept.
pub fn agreeing(puzzle: Puzzle, made: [NumberedPair]) -> List<NumberedPair> {
  claim every at, pair in made {
    result.has(pair)
      or every meaning_of: List<Int> { not suits(meaning_of, puzzle, made[..at + 1]) }
  }

  // Usually nothing clashes, and one trial shows that.
  if try_meanings(puzzle, made) == :suited { return made.list() }

  var agreed = List<NumberedPair>()
  for at, pair in made {
    // So meanings that suit all the pairs so far suit the agreed ones too.
    invariant every kept in agreed { made[..at].has(kept) }

    together = agreed + [pair]
    if try_meanings(puzzle, together) != :unsuited {
      agreed = together
    } else {
      prove every meaning_of: List<Int> { not suits(meaning_of, puzzle, made[..at + 1]) } by {
        if suits(meaning_of, puzzle, made[..at + 1]) {
          suits_fewer(meaning_of, puzzle, made[..at + 1], together)
        }
      }
    }
  }

  agreed
}

// No meanings suit this pair and the earlier ones. Roles are the cause only if it would do without
// them.
fn cause_of_clash(puzzle: Puzzle, earlier: List<NumberedPair>, pair: NumberedPair) -> Cause {
  if puzzle.phrases[pair.phrase].size != puzzle.translations[pair.translation].size {
    return :different_sizes
  }

  without_roles = Puzzle { ..puzzle, grammar: none }
  can_supply_tags = try_meanings(without_roles, [pair]) != :unsuited
  if can_supply_tags and try_meanings(puzzle, [pair]) == :unsuited { return :own_roles }

  // One of its own pieces is named before one of an earlier pair's.
  if stuck_piece(puzzle, [pair] + earlier) is some(piece) { return :no_meaning_for(piece) }
  if not can_supply_tags { return :own_tags }
  if try_meanings(without_roles, earlier + [pair]) == :unsuited {
    :tags_with_earlier
  } else {
    :roles_with_earlier
  }
}

// The first of the pairs' pieces that has no meaning to try.
fn stuck_piece(puzzle: Puzzle, pairs: [NumberedPair]) -> Int? {
  left = meanings_to_try(puzzle, pairs)
  pairs
    .flat_map(pair => puzzle.phrases[pair.phrase])
    .first_where(piece => left.rows[piece].is_empty())
}
