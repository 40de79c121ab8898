// What a puzzle is, and what counts as a solution of it. Everything here is known by its number.
// The words that the numbers stand for are in the writer's draft.

// A phrase is a list of pieces, and a translation is a list of meanings.
pub data Puzzle {
  phrases: List<List<Int>>,
  translations: List<List<Int>>,
  piece_count: Size,
  meaning_count: Size,
  // Whether two different pieces may have the same meaning.
  allows_synonyms: Bool = false,
} where are_below(phrases, piece_count) and are_below(translations, meaning_count)

fn are_below(lists: [List<Int>], limit: Int) -> Bool {
  lists.all(list => list.all(number => 0 <= number < limit))
}

// One translation for each phrase, and one meaning for each piece, wherever that piece occurs.
pub data Solution { translation_of: List<Int>, meaning_of: List<Int> }

// This is the definition that every other rule is proved against.
pub spec fn solves(solution: Solution, puzzle: Puzzle) -> Bool {
  (translation_of, meaning_of) = (solution.translation_of, solution.meaning_of)
  pairs_one_to_one(translation_of, puzzle.phrases.size, puzzle.translations.size)
    and meaning_of.size == puzzle.piece_count
    and (every meaning in meaning_of { 0 <= meaning < puzzle.meaning_count })
    and (puzzle.allows_synonyms or are_distinct(meaning_of))
    and every at, phrase in puzzle.phrases {
      says(phrase, meaning_of, puzzle.translations[translation_of[at]])
    }
}

// Each phrase has one translation, and each translation belongs to exactly one phrase.
pub spec fn pairs_one_to_one(translation_of: [Int], phrases: Int, translations: Int) -> Bool {
  translation_of.size == phrases
    and phrases == translations
    and (every translation in translation_of { 0 <= translation < translations })
    and (every translation in 0..translations { translation_of.has(translation) })
    and are_distinct(translation_of)
}

pub spec fn are_distinct(numbers: [Int]) -> Bool {
  every a in 0..numbers.size {
    every b in 0..numbers.size { a == b or numbers[a] != numbers[b] }
  }
}

// The phrase's pieces supply each of the tags as often as it's listed, and nothing else. Their
// order doesn't matter.
pub spec fn says(phrase: [Int], meaning_of: [Int], tags: [Int]) -> Bool {
  phrase.size == tags.size
    and (every piece in phrase { 0 <= piece < meaning_of.size and tags.has(meaning_of[piece]) })
    and every meaning in tags {
      phrase.count(piece => meaning_of.get(piece) == meaning) == tags.count(tag => tag == meaning)
    }
}

pub fn Puzzle.is_solved_by(self, solution: Solution) -> Bool {
  claim result == solves(solution, self)

  (translation_of, meaning_of) = (solution.translation_of, solution.meaning_of)
  count = @phrases.size
  if translation_of.size != count or @translations.size != count { return false }
  if not translation_of.all(translation => 0 <= translation < count) { return false }
  if not numbers_below(count).all(translation => translation_of.has(translation)) { return false }
  if has_repeat(translation_of) { return false }

  if meaning_of.size != @piece_count { return false }
  if not meaning_of.all(meaning => 0 <= meaning < @meaning_count) { return false }
  if not @allows_synonyms and has_repeat(meaning_of) { return false }

  for at, phrase in @phrases {
    if not reads_as(phrase, meaning_of, @translations[translation_of[at]]) { return false }
  }

  true
}

pub fn reads_as(phrase: [Int], meaning_of: [Int], tags: [Int]) -> Bool {
  claim result == says(phrase, meaning_of, tags)

  phrase.size == tags.size
    and phrase.all(piece => 0 <= piece < meaning_of.size and tags.has(meaning_of[piece]))
    and tags.all(meaning => {
      phrase.count(piece => meaning_of.get(piece) == meaning) == occurrences(tags, meaning)
    })
}

fn has_repeat(numbers: [Int]) -> Bool {
  claim result == not are_distinct(numbers)

  for at, number in numbers {
    if numbers[..at].has(number) { return true }
  }

  false
}

pub fn occurrences(numbers: [Int], wanted: Int) -> Int { numbers.count(number => number == wanted) }

pub fn numbers_below(count: Size) -> List<Int> {
  claim result == range_list(0, count)
  claim every number in 0..count { result.has(number) }

  List.filled_by(count, number => number)
}
