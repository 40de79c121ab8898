// Turns a draft's words into the numbers that the rules work with, and back. Phrases and
// translations are numbered by their places in the draft.
import ../rules/narrowing { Pins }
import ../rules/outlook { compare_pairs }
import ../rules/puzzle { Puzzle, Solution }
import ./draft { Draft }
import ./spelling

// `pieces` and `meanings` have the name of each number.
pub data Numbered { puzzle: Puzzle, pieces: List<Text>, meanings: List<Text> }

pub fn number(draft: Draft) -> Numbered {
  (pieces, phrases) = number_names(draft.phrases.map(phrase => spelling.pieces(phrase.text)))
  (meanings, translations) = number_names(draft.translations.map(translation => translation.tags))
  puzzle = Puzzle {
    phrases,
    translations,
    piece_count: pieces.size,
    meaning_count: meanings.size,
    allows_synonyms: draft.allows_synonyms,
  }

  Numbered { puzzle, pieces, meanings }
}

// Lists the names once each, and replaces each with its place in that list. So a piece has the same
// number wherever it occurs, which is what gives it one meaning throughout.
fn number_names(lists: [List<Text>]) -> (List<Text>, List<List<Int>>) {
  claim are_different(result.0) and result.1.size == lists.size
  claim every row, list in lists {
    result.1[row].size == list.size
      and every at, name in list { is_number_of(result.1[row][at], name, result.0) }
  }

  names = first_spellings(lists.flatten())
  numbers = lists.map(list => list.map(name => number_of(name, names) else panic("it's listed")))
  (names, numbers)
}

spec fn is_number_of(number: Int, name: Str, names: [Text]) -> Bool {
  0 <= number < names.size and spelling.key(names[number]) == spelling.key(name)
}

spec fn are_different(names: [Text]) -> Bool {
  every a in 0..names.size {
    every b in 0..names.size { a == b or spelling.key(names[a]) != spelling.key(names[b]) }
  }
}

fn first_spellings(names: [Text]) -> List<Text> {
  claim are_different(result)

  var kept = List<Text>(), keys = Set<Text>()
  for name in names {
    invariant are_different(kept) and every other in kept { keys.has(spelling.key(other)) }

    if keys.add(spelling.key(name)) { kept.push(name) }
  }

  kept
}

// Keys take far longer to work out than names do to compare, and are seldom needed.
fn number_of(name: Str, names: [Text]) -> Int? {
  names.find(name) else names.find_where(other => spelling.key(other) == spelling.key(name))
}

// The number of a piece, however it's spelled.
pub fn Numbered.piece(self, spelled: Str) -> Int? { number_of(spelling.name(spelled), @pieces) }

pub fn distinct<T: Equal + Copy>(items: [T]) -> List<T> {
  claim result.all_distinct(item => item)

  var kept = List<T>()
  for item in items {
    if not kept.has(item) { kept.push(item) }
  }

  kept
}

// The pieces of one of the draft's phrases, word by word.
pub fn Numbered.words(self, phrase: Str) -> List<List<Int>> {
  spelling.words(phrase).map(word => word.filter_map(piece => @piece(piece)))
}

// A gloss whose piece or meaning has since been edited away is left out.
pub fn Numbered.pins(self, draft: Draft) -> Pins {
  var pins = Pins {}
  for pair in draft.pairs {
    phrase = draft.phrase_at(pair.phrase) else continue
    pins.translation_of[phrase] = draft.translation_at(pair.translation) else continue
  }

  for gloss in draft.glosses {
    piece = number_of(gloss.piece, @pieces) else continue
    pins.meaning_of[piece] = number_of(gloss.meaning, @meanings) else continue
  }

  pins
}

// Makes a solution the writer's own, in place of whatever she had decided.
pub fn Numbered.adopt(self, solution: Solution, edit draft: Draft) {
  draft.clear_answer()
  for phrase, translation in solution.translation_of {
    draft.pair(draft.phrases[phrase].id, draft.translations[translation].id)
  }

  // A meaning has to be chosen only where the pairs leave a choice.
  left = compare_pairs(@puzzle, @pins(draft)).meanings
  for piece, meaning in solution.meaning_of {
    if left.settled(piece) is none { draft.gloss(@pieces[piece], @meanings[meaning]) }
  }
}
