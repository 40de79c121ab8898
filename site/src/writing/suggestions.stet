// Extra phrases that would tell the writer's answer from its rivals.
import unicode
import ../rules/puzzle { Solution }
import ../rules/search { Search, Verdict, is_all_solutions }
import ../rules/telling { rules_out, tags_in }
import ./draft { Draft, max_rows }
import ./numbering { Numbered }
import ./spelling
import ./variations { Change, Variation, Words, variations }

// The doubtful ones are there in case none of the likelier ones helps.
const most_likely = 5
const most_doubtful = 3

// Enough for a trial to finish when only a few solutions are left.
const trial_steps = 25

pub data Suggestion {
  phrase: Text,
  translation: Text,
  tags: List<Text>,
  is_doubtful: Bool,
  rivals_ruled_out: Int,
  // What a search says of the puzzle once this is added. A new phrase can make way for new
  // solutions, so ruling out every rival isn't enough.
  outcome: Verdict = :undecided,
}

// The best comes first, and each rules out at least one rival.
pub fn suggest(draft: Draft, answer: Solution, rivals: [Solution]) -> List<Suggestion> {
  numbered = numbering.number(draft)
  var best = shortlist(draft, numbered, answer, rivals).map(((variation, rivals_ruled_out)) => {
    tags = tags_in(answer, variation.words.flatten()).map(meaning => numbered.meanings[meaning])
    model = draft.translations[answer.translation_of[variation.source]].text
    Suggestion {
      phrase: spelling.divided(variation.words.map(word => word.map(at => numbered.pieces[at]))),
      translation: reword(model, variation.change, answer, numbered) else tags.join(" "),
      tags,
      is_doubtful: variation.likelihood == :doubtful,
      rivals_ruled_out,
    }
  })

  for edit suggestion in best {
    if rivals.size - suggestion.rivals_ruled_out < trial_steps / 2 {
      suggestion.outcome = try_out(suggestion, draft)
    }
  }

  // One that lets in as many solutions as it rules out is the last to be offered.
  best.sorted_by(suggestion => {
    left = solutions_left(suggestion.outcome) else rivals.size
    (left > rivals.size, suggestion.is_doubtful, left)
  })
}

fn shortlist(
  draft: Draft,
  numbered: Numbered,
  answer: Solution,
  rivals: [Solution],
) -> List<(Variation, Int)> {
  phrases: List<Words> = draft.phrases.map(phrase => numbered.words(phrase.text))
  taken = Set.of(numbered.puzzle.translations.map(tags => tags.sorted()))
  var useful = List<(Variation, Int)>()
  for variation in variations(phrases, numbered.puzzle.piece_count) {
    pieces = variation.words.flatten()
    tags = tags_in(answer, pieces)

    // Two translations with the same tags could always trade places.
    if taken.has(tags.sorted()) { continue }
    ruled_out = rivals.count(rival => rules_out(pieces, tags, rival))
    if ruled_out > 0 { useful.push((variation, ruled_out)) }
  }

  useful.sort_by(((_, ruled_out)) => -ruled_out)
  likely = useful.filter(((variation, _)) => variation.likelihood != :doubtful)
  doubtful = useful.filter(((variation, _)) => variation.likelihood == :doubtful)
  likely.first_items(most_likely).list() + doubtful.first_items(most_doubtful).list()
}

fn try_out(suggestion: Suggestion, draft: Draft) -> Verdict {
  var longer = draft
  if suggestion.add_to(edit longer) { short_search(longer) } else { :undecided }
}

// This is the other place where the page may promise a count of solutions.
fn short_search(draft: Draft) -> Verdict {
  claim if numbering.number(draft) returns numbered and solutions_left(result) is some(count) {
    any solutions: List<Solution> {
      solutions.size == count
        and are_all_different(solutions)
        and is_all_solutions(solutions, numbered.puzzle)
    }
  }

  puzzle = numbering.number(draft).puzzle
  var search = Search(puzzle)
  search.run(trial_steps)
  search.verdict_on(puzzle)
}

spec fn are_all_different(solutions: [Solution]) -> Bool {
  every later in 0..solutions.size {
    every earlier in 0..later { solutions[earlier] != solutions[later] }
  }
}

fn solutions_left(outcome: Verdict) -> Int? {
  match outcome {
    :unambiguous => 1
    :ambiguous(count) => count
    else => none
  }
}

// Adds the phrase and its translation as a pair. Returns false if the draft is full.
pub fn Suggestion.add_to(self, edit draft: Draft) -> Bool {
  if max(draft.phrases.size, draft.translations.size) >= max_rows { return false }
  var order = draft.translations.map(translation => translation.id)
  phrase = draft.add_phrase(@phrase) else return false
  translation = draft.add_translation(@translation, @tags) else return false
  draft.pair(phrase, translation)

  // At the end of its list, the translation would be right beside its phrase.
  order.insert(order.size / 2, translation)
  draft.order_translations(order)
  true
}

// Makes the same change to a translation as was made to its phrase, as "red boats" becomes
// "red birds". It's none unless exactly one word is the tag that has to go, or that with an ending.
fn reword(model: Str, change: Change, answer: Solution, numbered: Numbered) -> Text? {
  (gone, added): (Int, Int?) = match change {
    :swap(piece, other) => (piece, other)
    :drop(piece) => (piece, none)
    :isolate | :lengthen => return none
  }

  tag = numbered.meanings[answer.meaning_of[gone]]
  var words = unicode.words(model).map(word => Text(word))
  if words.count(word => ending_after(tag, word) is not none) != 1 { return none }
  at = try words.find_where(word => ending_after(tag, word) is not none)
  if added is some(piece) {
    words[at] = numbered.meanings[answer.meaning_of[piece]] + try ending_after(tag, words[at])
  } else {
    _ = words.remove(at)
  }

  if words.is_empty() { none } else { words.join(" ") }
}

const endings: List<Text> = ["", "s", "es", "ed", "ing"]

fn ending_after(tag: Str, word: Str) -> Text? {
  endings.first_where(ending => spelling.name(word) == "{tag}{ending}")
}
