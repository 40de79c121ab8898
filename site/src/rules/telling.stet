// Whether an extra phrase tells the writer's answer from a rival.
import ./counting { reordering_keeps_sum }
import ./puzzle {
  Puzzle, Solution, follows, keeps_roles, occurrences, reads_as, reads_in_order, says,
  says_in_order, solves,
}
import ./roles { Order, Parts, Role, all_orders, is_order }

// The tags that a phrase has in a solution.
pub fn tags_in(solution: Solution, phrase: [Int]) -> List<Int> {
  phrase.map(piece => solution.meaning_of[piece])
}

// The role of each piece of each phrase, in an order that fits the solution. A phrase whose
// translation has no roles gets an empty list.
pub fn roles_in(solution: Solution, puzzle: Puzzle) -> List<List<Role>> {
  grammar = puzzle.grammar else return puzzle.phrases.map(_ => [])
  orders = puzzle.orders_open_to(solution)
  List.filled_by(puzzle.phrases.size, at => {
    parts = grammar.parts[solution.translation_of[at]]
    order = orders.first_where(order => {
      reads_in_order(puzzle.phrases[at], grammar.starts_word[at], solution.meaning_of, parts, order)
    }) else panic("a solution keeps its roles")

    order.flat_map(role => List.filled(parts.of(role).size, role))
  })
}

// A phrase and its translation, which could be added as a pair. Its words count only if it has
// parts.
pub data Extra {
  phrase: List<Int>,
  tags: List<Int>,
  starts_word: List<Bool> = [],
  parts: Parts = Parts {},
}

// All that a solution says about phrases that aren't in the puzzle.
pub data Language { meaning_of: List<Int>, orders: List<Order> }

pub fn Language.of(solution: Solution, puzzle: Puzzle) -> Language {
  claim is_language_of(result, solution, puzzle)

  Language { meaning_of: solution.meaning_of, orders: puzzle.orders_open_to(solution) }
}

pub spec fn is_language_of(language: Language, solution: Solution, puzzle: Puzzle) -> Bool {
  language.meaning_of == solution.meaning_of and every order: Order {
    language.orders.has(order)
      == (is_order(order) and (not puzzle.has_one_order() or follows(solution, puzzle, order)))
  }
}

pub spec fn accepts(language: Language, extra: Extra) -> Bool {
  says(extra.phrase, language.meaning_of, extra.tags) and any order in language.orders {
    says_in_order(extra.phrase, extra.starts_word, language.meaning_of, extra.parts, order)
  }
}

// Whether the rival would read the phrase in another way than its tags and roles say.
pub fn rules_out(extra: Extra, rival: Language) -> Bool {
  claim result == not accepts(rival, extra)

  not reads_as(extra.phrase, rival.meaning_of, extra.tags) or not rival.orders.any(order => {
    reads_in_order(extra.phrase, extra.starts_word, rival.meaning_of, extra.parts, order)
  })
}

// A rival is ruled out just if it's no longer a solution once the pair is added to it.
pub proof fn rules_out_exactly(
  puzzle: Puzzle,
  rival: Solution,
  language: Language,
  extra: Extra,
  longer: Puzzle,
  extended: Solution,
) {
  require solves(rival, puzzle) and is_language_of(language, rival, puzzle)
  require is_extension(longer, puzzle, extra)
  require extended.meaning_of == rival.meaning_of
  require extended.translation_of == rival.translation_of + [puzzle.translations.size]
  claim solves(extended, longer) == accepts(language, extra)

  prove is_order(all_orders[0])

  // The old rows keep their roles already, so it comes down to the new one.
  prove keeps_roles(extended, longer) == any order in language.orders {
    says_in_order(extra.phrase, extra.starts_word, rival.meaning_of, extra.parts, order)
  }
}

spec fn is_extension(longer: Puzzle, puzzle: Puzzle, extra: Extra) -> Bool {
  longer.phrases == puzzle.phrases + [extra.phrase]
    and longer.translations == puzzle.translations + [extra.tags]
    and longer.piece_count == puzzle.piece_count
    and longer.meaning_count == puzzle.meaning_count
    and longer.allows_synonyms == puzzle.allows_synonyms
    and match (puzzle.grammar, longer.grammar) {
      (none, none) => extra.parts == Parts {}
      (some(before), some(after)) => after.has_free_order == before.has_free_order
        and after.starts_word == before.starts_word + [extra.starts_word]
        and after.parts == before.parts + [extra.parts]
      else => false
    }
}

// The extra translation is shuffled in with the rest, so a rival that misreads its tags might
// hope to give it to some other phrase. It can't: no pairing of the longer puzzle works with the
// rival's meanings.
pub proof fn ruled_out_for_good(
  puzzle: Puzzle,
  rival: Solution,
  phrase: List<Int>,
  tags: List<Int>,
  longer: Puzzle,
  attempt: Solution,
) {
  require solves(rival, puzzle) and phrase.size == tags.size
  require longer.phrases == puzzle.phrases + [phrase]
  require longer.translations == puzzle.translations + [tags]
  require solves(attempt, longer) and attempt.meaning_of == rival.meaning_of
  claim says(phrase, rival.meaning_of, tags)

  prove every meaning: Int {
    times_said(phrase, rival.meaning_of, meaning) == occurrences(tags, meaning)
  } by {
    said_as_often_as_tagged(puzzle, rival, meaning)
    said_as_often_as_tagged(longer, attempt, meaning)
  }

  prove every piece in phrase { tags.has(rival.meaning_of[piece]) } by {
    prove times_said(phrase, rival.meaning_of, rival.meaning_of[piece]) > 0
  }
}

spec fn times_said(phrase: [Int], meaning_of: [Int], meaning: Int) -> Int {
  phrase.count(piece => meaning_of.get(piece) == meaning)
}

proof fn said_as_often_as_tagged(puzzle: Puzzle, solution: Solution, meaning: Int) {
  require solves(solution, puzzle)
  claim puzzle.phrases.sum(phrase => times_said(phrase, solution.meaning_of, meaning))
    == puzzle.translations.sum(tags => occurrences(tags, meaning))

  spec said = puzzle.phrases.map(phrase => times_said(phrase, solution.meaning_of, meaning))
  spec tagged = puzzle.translations.map(tags => occurrences(tags, meaning))
  reordering_keeps_sum(tagged, solution.translation_of)
  prove solution.translation_of.map(at => tagged.get(at) else 0) == said
}
