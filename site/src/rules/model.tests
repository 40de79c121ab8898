// Small generated puzzles, and two slow, obvious ways to solve a puzzle that share nothing with the
// search.
import random
import ./puzzle { Puzzle, Solution }
import ./roles { Grammar, Parts, Role }

pub type Small = Int where 0 <= it <= 3
pub type SmallPhrase = List<Small> where it.size <= 3

// Random tags would hardly ever have a solution. So the translations come from a dictionary, and a
// slip may then spoil one of them.
pub data Recipe {
  phrases: List<SmallPhrase>,
  dictionary: (Small, Small, Small, Small),
  allows_synonyms: Bool,
  slip: SmallPhrase?,
} where phrases.size <= 5

pub fn Recipe.puzzle(self) -> Puzzle {
  (a, b, c, d) = @dictionary
  meanings: List<Int> = if @allows_synonyms { [a, b, c, d] } else { [a, a + 1, a + 2, a + 3] }
  phrases = @phrases.map(phrase => phrase.map(piece => Int(piece)))
  var translations = phrases.map(phrase => phrase.map(piece => meanings[piece] % 4)).reversed()
  if @slip is some(slip) {
    translations.pop()
    translations.push(slip.map(meaning => Int(meaning)))
  }

  Puzzle {
    phrases,
    translations,
    piece_count: 4,
    meaning_count: 4,
    allows_synonyms: @allows_synonyms,
  }
}

// The same puzzle with its phrases divided into words, and with roles on most of its translations.
// They mostly follow one order, but a row may have its own, or a part that ends inside a word.
pub fn Recipe.puzzle_with_roles(self, seed: Int) -> Puzzle {
  var puzzle = @puzzle(), rng = random.new(seed), order = Role.all.list()
  rng.shuffle(edit order)
  starts_word = puzzle.phrases.map(it => List.filled_by(it.size, at => at == 0 or rng.chance(0.85)))
  var parts = List<Parts>()
  for edit tags in puzzle.translations {
    var places = List.filled_by(tags.size, _ => rng.below(4)).sorted()
    if rng.chance(0.2) { rng.shuffle(edit places) }
    parts.push(
      if rng.chance(0.15) { Parts {} } else { parts_of(tags, places.map(at => order[at])) }
    )
    rng.shuffle(edit tags)
  }

  Puzzle { ..puzzle, grammar: Grammar { starts_word, parts, has_free_order: rng.chance(0.3) } }
}

pub fn parts_of(tags: [Int], roles: [Role]) -> Parts {
  var parts = Parts {}
  for at, role in roles {
    match role {
      :subject => parts.subject.push(tags[at])
      :verb => parts.verb.push(tags[at])
      :object => parts.object.push(tags[at])
      :other => parts.other.push(tags[at])
    }
  }

  parts
}

// Gives each word a role in every way. For each way in which a part's words stand together and
// supply just its tags, it lists the roles as they come in the phrase.
pub fn ways_to_say(
  puzzle: Puzzle,
  phrase: Int,
  translation: Int,
  meaning_of: [Int],
) -> List<List<Role>> {
  grammar = puzzle.grammar else return [[]]
  parts = grammar.parts[translation]
  if parts == Parts {} { return [[]] }

  var words = List<List<Int>>(), ways = List<List<Role>>()
  for at, piece in puzzle.phrases[phrase] {
    if grammar.starts_word[phrase][at] { words.push([]) }
    words[words.size - 1].push(meaning_of[piece])
  }

  // A word can only belong to a part that has its meanings.
  var tries: List<List<Role>> = [[]]
  for word in words {
    roles = Role.all.filter(role => word.all(meaning => parts.of(role).has(meaning)))
    tries = tries.flat_map(start => roles.map(role => start + [role]))
  }

  for role_of_word in tries {
    var runs = copy role_of_word, supplied = List.filled(4, List<Int>())
    runs.dedup()
    for at, word in words { supplied[Int(role_of_word[at])].extend(word) }
    if Set.of(runs).size == runs.size
        and Role.all.all(role => supplied[Int(role)].sorted() == parts.of(role).sorted()) {
      ways.push(runs)
    }
  }

  ways
}

fn has_its_roles(solution: Solution, puzzle: Puzzle) -> Bool {
  pairs = List.filled_by(puzzle.phrases.size, phrase => (phrase, solution.translation_of[phrase]))
  have_their_roles(puzzle, pairs, solution.meaning_of)
}

fn have_their_roles(puzzle: Puzzle, pairs: [(Int, Int)], meaning_of: [Int]) -> Bool {
  grammar = puzzle.grammar else return true
  ways = pairs.map(((phrase, translation)) => ways_to_say(puzzle, phrase, translation, meaning_of))
  if ways.has([]) { return false }
  grammar.has_free_order or sequences(4, 4, false).any(rank => {
    ways.all(of_phrase => of_phrase.any(way => way.is_sorted_by(role => rank[Int(role)])))
  })
}

// Tries every dictionary with every order of the translations.
pub fn all_solutions(puzzle: Puzzle) -> List<Solution> {
  var solutions = List<Solution>()
  if puzzle.phrases.size != puzzle.translations.size { return solutions }

  for meaning_of in sequences(puzzle.piece_count, puzzle.meaning_count, puzzle.allows_synonyms) {
    glossed = puzzle.phrases.map(phrase => phrase.map(piece => meaning_of[piece]).sorted())
    tagged = puzzle.translations.map(tags => tags.sorted())
    if glossed.sorted() != tagged.sorted() { continue }
    for translation_of in sequences(tagged.size, tagged.size, false) {
      if translation_of.map(at => tagged[at]) == glossed {
        solutions.push(Solution { translation_of, meaning_of })
      }
    }
  }

  solutions.filter(solution => has_its_roles(solution, puzzle))
}

pub fn sequences(length: Int, limit: Int, may_repeat: Bool) -> List<List<Int>> {
  if length == 0 { return [[]] }
  var longer = List<List<Int>>()
  for start in sequences(length - 1, limit, may_repeat) {
    for next in 0..limit {
      if may_repeat or not start.has(next) { longer.push(start + [next]) }
    }
  }

  longer
}

// The same answers, for a puzzle whose dictionaries are too many to try. It gives the pieces their
// meanings in turn, and turns back once a phrase says something that no translation does.
pub fn solve_by_backtracking(puzzle: Puzzle) -> List<Solution> {
  if puzzle.phrases.size != puzzle.translations.size { return [] }
  completions(puzzle, puzzle.translations.map(tags => tags.sorted()), [])
    .filter(solution => has_its_roles(solution, puzzle))
}

fn completions(puzzle: Puzzle, tagged: [List<Int>], meaning_of: List<Int>) -> List<Solution> {
  glossed = puzzle.phrases
    .filter(phrase => phrase.all(piece => piece < meaning_of.size))
    .map(phrase => phrase.map(piece => meaning_of[piece]).sorted())
  if not glossed.all(tags => tagged.has(tags)) { return [] }
  if meaning_of.size == puzzle.piece_count {
    return pairings(glossed, tagged, [])
      .map(translation_of => Solution { translation_of, meaning_of })
  }

  var solutions = List<Solution>()
  for meaning in 0..puzzle.meaning_count {
    if puzzle.allows_synonyms or not meaning_of.has(meaning) {
      solutions.append(completions(puzzle, tagged, meaning_of + [meaning]))
    }
  }

  solutions
}

fn pairings(glossed: [List<Int>], tagged: [List<Int>], start: List<Int>) -> List<List<Int>> {
  if start.size == glossed.size { return [start] }
  var found = List<List<Int>>()
  for at, tags in tagged {
    if tags == glossed[start.size] and not start.has(at) {
      found.append(pairings(glossed, tagged, start + [at]))
    }
  }

  found
}

// Whether some meanings suit these pairs. It gives their pieces every meaning in turn, and turns
// back once a phrase says a tag too often. A piece with no meaning yet has -1.
pub fn can_be_suited(puzzle: Puzzle, pairs: [(Int, Int)], meaning_of: List<Int>) -> Bool {
  for (phrase, translation) in pairs {
    (pieces, tags) = (puzzle.phrases[phrase], puzzle.translations[translation])
    said = pieces.map(piece => meaning_of[piece]).filter(meaning => meaning >= 0)
    if pieces.size != tags.size { return false }
    if said.any(tag => said.count(it => it == tag) > tags.count(it => it == tag)) { return false }
  }

  piece = pairs.flat_map(pair => puzzle.phrases[pair.0]).first_where(it => meaning_of[it] < 0)
    else return have_their_roles(puzzle, pairs, meaning_of)
  for meaning in 0..puzzle.meaning_count {
    if meaning_of.has(meaning) and not puzzle.allows_synonyms { continue }
    var more = copy meaning_of
    more[piece] = meaning
    if can_be_suited(puzzle, pairs, more) { return true }
  }

  false
}

test "backtracking finds what trying everything finds" (recipe: Recipe) {
  puzzle = recipe.puzzle()
  expect in_order(solve_by_backtracking(puzzle)) == in_order(all_solutions(puzzle))
}

pub fn in_order(solutions: [Solution]) -> List<Solution> {
  solutions.sorted_by(solution => solution.translation_of + solution.meaning_of)
}
