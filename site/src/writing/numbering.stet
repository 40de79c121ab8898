// Turns a draft's words into the numbers that the rules work with, and back. Phrases and
// translations are numbered by their places in the draft.
import ../rules/narrowing { Pins }
import ../rules/outlook { compare_pairs }
import ../rules/puzzle { Puzzle, Solution }
import ./draft { Draft }
import ./spelling

// `pieces` and `meanings` have the name of each number.
pub data Numbered { puzzle: Puzzle, pieces: List<Text>, meanings: List<Text> }

pub fn number(draft: Draft) -> Numbered {
  (pieces, phrases) = number_names(draft.phrases.map(phrase => spelling.pieces(phrase.text)))
  (meanings, translations) = number_names(draft.translations.map(translation => translation.tags))
  puzzle = Puzzle {
    phrases,
    translations,
    piece_count: pieces.size,
    meaning_count: meanings.size,
    allows_synonyms: draft.allows_synonyms,
  }

  Numbered { puzzle, pieces, meanings }
}

// Lists the names once each, and replaces each with its place in that list. So a piece has the same
// number wherever it occurs, which is what gives it one meaning throughout.
fn number_names(lists: [List<Text>]) -> (List<Text>, List<List<Int>>) {
  claim result.0.all_distinct(name => name) and result.1.size == lists.size
  claim every row, list in lists {
    result.1[row].size == list.size
      and every at, name in list { result.0.get(result.1[row][at]) == name }
  }

  names = distinct(lists.flatten())
  (names, lists.map(list => list.map(name => names.find(name) else panic("every name is listed"))))
}

pub fn distinct<T: Equal + Copy>(items: [T]) -> List<T> {
  claim result.all_distinct(item => item)

  var kept = List<T>()
  for item in items {
    if not kept.has(item) { kept.push(item) }
  }

  kept
}

// The pieces of one of the draft's phrases, word by word.
pub fn Numbered.words(self, phrase: Str) -> List<List<Int>> {
  spelling.words(phrase).map(word => word.filter_map(piece => @pieces.find(spelling.name(piece))))
}

// A gloss whose piece or meaning has since been edited away is left out.
pub fn Numbered.pins(self, draft: Draft) -> Pins {
  var pins = Pins {}
  for pair in draft.pairs {
    phrase = draft.phrase_at(pair.phrase) else continue
    pins.translation_of[phrase] = draft.translation_at(pair.translation) else continue
  }

  for gloss in draft.glosses {
    piece = @pieces.find(gloss.piece) else continue
    pins.meaning_of[piece] = @meanings.find(gloss.meaning) else continue
  }

  pins
}

// Makes a solution the writer's own, in place of whatever she had decided.
pub fn Numbered.adopt(self, solution: Solution, edit draft: Draft) {
  draft.clear_answer()
  for phrase, translation in solution.translation_of {
    draft.pair(draft.phrases[phrase].id, draft.translations[translation].id)
  }

  // A meaning has to be chosen only where the pairs leave a choice.
  left = compare_pairs(@puzzle, @pins(draft)).meanings
  for piece, meaning in solution.meaning_of {
    if left.settled(piece) is none { draft.gloss(@pieces[piece], @meanings[meaning]) }
  }
}
