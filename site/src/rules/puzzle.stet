// What a puzzle is, and what counts as a solution of it. Everything here is known by its number.
// The words that the numbers stand for are in the writer's draft.
import ./roles { Grammar, Order, Parts, Role, all_orders, is_order, lists_all_orders }

// A phrase is a list of pieces, and a translation is a list of meanings.
pub data Puzzle {
  phrases: List<List<Int>>,
  translations: List<List<Int>>,
  piece_count: Size,
  meaning_count: Size,
  // Whether two different pieces may have the same meaning.
  allows_synonyms: Bool = false,
  // It's none if no translation has roles.
  grammar: Grammar? = none,
  // The translations, in an order that no shuffle changes. It only decides which solution is first.
  search_order: List<Int> = [],
}
  where are_below(phrases, piece_count)
    and are_below(translations, meaning_count)
    and covers(grammar, phrases.size, translations.size)

fn covers(grammar: Grammar?, phrases: Int, translations: Int) -> Bool {
  rows = grammar else return true
  rows.starts_word.size == phrases and rows.parts.size == translations
}

fn are_below(lists: [List<Int>], limit: Int) -> Bool {
  lists.all(list => list.all(number => 0 <= number < limit))
}

// One translation for each phrase, and one meaning for each piece, wherever that piece occurs.
pub data Solution { translation_of: List<Int>, meaning_of: List<Int> }

// This is the definition that every other rule is proved against.
pub spec fn solves(solution: Solution, puzzle: Puzzle) -> Bool {
  (translation_of, meaning_of) = (solution.translation_of, solution.meaning_of)
  pairs_one_to_one(translation_of, puzzle.phrases.size, puzzle.translations.size)
    and meaning_of.size == puzzle.piece_count
    and (every meaning in meaning_of { 0 <= meaning < puzzle.meaning_count })
    and (puzzle.allows_synonyms or are_distinct(meaning_of))
    and every at, phrase in puzzle.phrases {
      says(phrase, meaning_of, puzzle.translations[translation_of[at]])
    }
    and keeps_roles(solution, puzzle)
}

// Some one order suits all the phrases, or else each has an order of its own.
pub spec fn keeps_roles(solution: Solution, puzzle: Puzzle) -> Bool {
  grammar = puzzle.grammar else return true
  if grammar.has_free_order {
    every phrase, translation in solution.translation_of {
      any order: Order {
        is_order(order) and says_parts(puzzle, phrase, translation, solution.meaning_of, order)
      }
    }
  } else {
    any order: Order { is_order(order) and follows(solution, puzzle, order) }
  }
}

pub spec fn follows(solution: Solution, puzzle: Puzzle, order: [Role]) -> Bool {
  every phrase, translation in solution.translation_of {
    says_parts(puzzle, phrase, translation, solution.meaning_of, order)
  }
}

// The phrase says the translation's parts one after another, and each begins a word. A phrase has
// as many pieces as there are tags, so each part ends where a word does too.
pub spec fn says_parts(
  puzzle: Puzzle,
  phrase: Int,
  translation: Int,
  meaning_of: [Int],
  order: [Role],
) -> Bool {
  grammar = puzzle.grammar else return true
  0 <= phrase < puzzle.phrases.size
    and 0 <= translation < puzzle.translations.size
    and says_in_order(
      puzzle.phrases[phrase],
      grammar.starts_word[phrase],
      meaning_of,
      grammar.parts[translation],
      order,
    )
}

pub spec fn says_in_order(
  phrase: [Int],
  starts_word: [Bool],
  meaning_of: [Int],
  parts: Parts,
  order: [Role],
) -> Bool {
  every place, role in order {
    (tags, from) = (parts.of(role), order[..place].sum(earlier => parts.of(earlier).size))
    tags.is_empty()
      or (starts_word.get(from) == true
        and from + tags.size <= phrase.size
        and says(phrase[from..from + tags.size], meaning_of, tags))
  }
}

// Each phrase has one translation, and each translation belongs to exactly one phrase.
pub spec fn pairs_one_to_one(translation_of: [Int], phrases: Int, translations: Int) -> Bool {
  translation_of.size == phrases
    and phrases == translations
    and (every translation in translation_of { 0 <= translation < translations })
    and (every translation in 0..translations { translation_of.has(translation) })
    and are_distinct(translation_of)
}

pub spec fn are_distinct(numbers: [Int]) -> Bool {
  every a in 0..numbers.size {
    every b in 0..numbers.size { a == b or numbers[a] != numbers[b] }
  }
}

// The phrase's pieces supply each of the tags as often as it's listed, and nothing else. Their
// order doesn't matter.
pub spec fn says(phrase: [Int], meaning_of: [Int], tags: [Int]) -> Bool {
  phrase.size == tags.size
    and (every piece in phrase { 0 <= piece < meaning_of.size and tags.has(meaning_of[piece]) })
    and every meaning in tags {
      phrase.count(piece => meaning_of.get(piece) == meaning) == tags.count(tag => tag == meaning)
    }
}

pub fn Puzzle.is_solved_by(self, solution: Solution) -> Bool {
  claim result == solves(solution, self)

  (translation_of, meaning_of) = (solution.translation_of, solution.meaning_of)
  count = @phrases.size
  if translation_of.size != count or @translations.size != count { return false }
  if not translation_of.all(translation => 0 <= translation < count) { return false }
  if not numbers_below(count).all(translation => translation_of.has(translation)) { return false }
  if has_repeat(translation_of) { return false }

  if meaning_of.size != @piece_count { return false }
  if not meaning_of.all(meaning => 0 <= meaning < @meaning_count) { return false }
  if not @allows_synonyms and has_repeat(meaning_of) { return false }

  for at, phrase in @phrases {
    if not reads_as(phrase, meaning_of, @translations[translation_of[at]]) { return false }
  }

  proof lists_all_orders()
  grammar = @grammar else return true
  if not grammar.has_free_order {
    return all_orders.any(order => @is_followed_by(solution, order))
  }

  for phrase, translation in translation_of {
    if not all_orders.any(order => @reads_parts(phrase, translation, meaning_of, order)) {
      return false
    }
  }

  true
}

// Whether it has roles, and all of its phrases have to put them in the same order.
pub fn Puzzle.has_one_order(self) -> Bool {
  @grammar is some(grammar) and not grammar.has_free_order
}

// The orders that a solution's phrases leave open for another phrase.
pub fn Puzzle.orders_open_to(self, solution: Solution) -> List<Order> {
  claim every order: Order {
    result.has(order)
      == (is_order(order) and (not @has_one_order() or follows(solution, self, order)))
  }

  proof lists_all_orders()
  all_orders.filter(order => not @has_one_order() or @is_followed_by(solution, order))
}

fn Puzzle.is_followed_by(self, solution: Solution, order: [Role]) -> Bool {
  claim result == follows(solution, self, order)

  for phrase, translation in solution.translation_of {
    if not @reads_parts(phrase, translation, solution.meaning_of, order) { return false }
  }

  true
}

fn Puzzle.reads_parts(
  self,
  phrase: Int,
  translation: Int,
  meaning_of: [Int],
  order: [Role],
) -> Bool {
  claim result == says_parts(self, phrase, translation, meaning_of, order)

  @every_part(phrase, translation, order, (pieces, tags) => reads_as(pieces, meaning_of, tags))
}

pub fn reads_in_order(
  phrase: [Int],
  starts_word: [Bool],
  meaning_of: [Int],
  parts: Parts,
  order: [Role],
) -> Bool {
  claim result == says_in_order(phrase, starts_word, meaning_of, parts, order)

  every_part(
    phrase,
    starts_word,
    parts,
    order,
    (pieces, tags) => reads_as(pieces, meaning_of, tags),
  )
}

// Divides a phrase into these parts, in this order, and tests each part's pieces and tags. It's
// false if a part would start inside a word, or run past the phrase's end.
fn every_part(
  phrase: [Int],
  starts_word: [Bool],
  parts: Parts,
  order: [Role],
  passes: fn([Int], [Int]) -> Bool,
) -> Bool {
  for place, role in order {
    tags = parts.of(role)
    if tags.is_empty() { continue }
    from = order[..place].sum(earlier => parts.of(earlier).size)
    if starts_word.get(from) != true { return false }

    // They're copied, since a page that passes part of a list to `fits` runs it slower for every
    // puzzle.
    pieces = (phrase.slice(from, from + tags.size) else return false).list()
    if not passes(pieces, tags) { return false }
  }

  true
}

// The same for two of the puzzle's rows. Without roles there are no parts, so it's true.
pub fn Puzzle.every_part(
  self,
  phrase: Int,
  translation: Int,
  order: [Role],
  passes: fn([Int], [Int]) -> Bool,
) -> Bool {
  grammar = @grammar else return true
  every_part(
    @phrases[phrase],
    grammar.starts_word[phrase],
    grammar.parts[translation],
    order,
    passes,
  )
}

pub fn reads_as(phrase: [Int], meaning_of: [Int], tags: [Int]) -> Bool {
  claim result == says(phrase, meaning_of, tags)

  phrase.size == tags.size
    and phrase.all(piece => 0 <= piece < meaning_of.size and tags.has(meaning_of[piece]))
    and tags.all(meaning => {
      phrase.count(piece => meaning_of.get(piece) == meaning) == occurrences(tags, meaning)
    })
}

fn has_repeat(numbers: [Int]) -> Bool {
  claim result == not are_distinct(numbers)

  for at, number in numbers {
    if numbers[..at].has(number) { return true }
  }

  false
}

pub fn occurrences(numbers: [Int], wanted: Int) -> Int { numbers.count(number => number == wanted) }

pub fn numbers_below(count: Size) -> List<Int> {
  claim result == range_list(0, count)
  claim every number in 0..count { result.has(number) }

  List.filled_by(count, number => number)
}
