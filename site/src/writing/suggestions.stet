// Extra phrases that would tell the writer's answer from its rivals.
import unicode
import ../rules/puzzle { Puzzle, Solution, occurrences }
import ../rules/roles { Role }
import ../rules/search { Search, Verdict, is_all_solutions }
import ../rules/telling { Extra, Language, roles_in, rules_out, tags_in }
import ./draft { Draft, max_rows }
import ./numbering { Numbered, parts_of, word_starts }
import ./spelling { Word }
import ./variations { Variation, NumberedPhrase, variations }

// The doubtful ones are there in case none of the likelier ones helps.
const most_likely = 5
const most_doubtful = 3

// Enough for a trial to finish when only a few solutions are left.
const trial_steps = 25

// The page can't respond while suggestions are worked out, so these two limit the work. Each allows
// a few tenths of a second, and a puzzle of the usual size is far below both.
const most_comparisons = 50_000_000
const largest_trial = 500_000

pub data Suggestion {
  phrase: Text,
  translation: Text,
  tags: List<Text>,
  // One for each tag, if the row that it was made from has roles.
  roles: List<Role> = [],
  is_doubtful: Bool,
  rivals_ruled_out: Int,
  // What a search says of the puzzle once this is added. A new phrase can make way for new
  // solutions, so ruling out every rival isn't enough.
  outcome: Verdict = :undecided,
}

// The best comes first, and each rules out at least one rival.
pub fn suggest(draft: Draft, answer: Solution, rivals: [Solution]) -> List<Suggestion> {
  numbered = numbering.number(draft)
  languages = rivals.map(rival => Language.of(rival, numbered.puzzle))
  var best = shortlist(draft, numbered, answer, languages).map(variation => {
    // A translation lists its subject, verb and object in that order, whatever the phrase does.
    extra = as_extra(variation, answer)
    meanings = if variation.roles.is_empty() {
      copy extra.tags
    } else {
      Role.all.flat_map(role => extra.parts.of(role).list())
    }

    tags = meanings.map(meaning => numbered.meanings[meaning])
    model = draft.translations[answer.translation_of[variation.source]].text
    words = variation.words.map(word => Word { pieces: word.map(at => numbered.pieces[at]) })
    translation = reword(model, variation, answer, numbered) else tags.join(" ")
    Suggestion {
      phrase: spelling.styled_like(draft.phrases[variation.source].text, spelling.divided(words)),
      translation: spelling.styled_like(model, translation),
      tags,
      roles: variation.roles.sorted_by(role => Int(role)),
      is_doubtful: variation.likelihood == :doubtful,
      rivals_ruled_out: languages.count(rival => rules_out(extra, rival)),
    }
  })

  can_try = step_work(numbered.puzzle) <= largest_trial
  for edit suggestion in best {
    if can_try and rivals.size - suggestion.rivals_ruled_out < trial_steps / 2 {
      suggestion.outcome = try_out(suggestion, draft)
    }
  }

  // One that lets in as many solutions as it rules out is the last to be offered.
  best.sorted_by(suggestion => {
    left = solutions_left(suggestion.outcome) else rivals.size
    (left > rivals.size, suggestion.is_doubtful, left, -suggestion.rivals_ruled_out)
  })
}

fn shortlist(
  draft: Draft,
  numbered: Numbered,
  answer: Solution,
  rivals: [Language],
) -> List<Variation> {
  phrases: List<NumberedPhrase> = draft.phrases.map(phrase => numbered.words(phrase.text))
  taken = Set.of(numbered.puzzle.translations.map(tags => tags.sorted()))
  can_end_word = numbered.pieces.map(piece => spelling.can_end_word(piece))
  var candidates =
    variations(phrases, roles_in(answer, numbered.puzzle), numbered.puzzle.piece_count)
  candidates.retain(variation => variation.words.all(word => can_end_word[word[word.size - 1]]))
  judges = sample_of(rivals, Language.of(answer, numbered.puzzle), candidates)
  var useful = List<(Variation, Int)>()
  for variation in candidates {
    // Two translations with the same tags could trade places, unless their roles prevent it.
    extra = as_extra(variation, answer)
    if taken.has(extra.tags.sorted()) { continue }
    ruled_out = judges.count(rival => rules_out(extra, rival))
    if ruled_out > 0 { useful.push((variation, ruled_out)) }
  }

  useful.sort_by(((_, ruled_out)) => -ruled_out)
  likely = useful.filter(((variation, _)) => variation.likelihood != :doubtful)
  doubtful = useful.filter(((variation, _)) => variation.likelihood == :doubtful)
  (likely.first_items(most_likely).list() + doubtful.first_items(most_doubtful).list()).map(
    ((variation, _)) => variation
  )
}

// The variation with the tags that her answer gives it.
fn as_extra(variation: Variation, answer: Solution) -> Extra {
  phrase = variation.words.flatten()
  tags = tags_in(answer, phrase)
  if variation.roles.is_empty() { return Extra { phrase, tags } }
  parts = parts_of(tags, variation.roles.map(role => some(role)))
  Extra { phrase, tags, starts_word: word_starts(variation.words), parts }
}

// As many rivals as there's time to try every candidate on, evenly spread. No phrase can rule out
// one that has the answer's own meanings and word orders, so those would be wasted.
fn sample_of(rivals: [Language], answer: Language, candidates: [Variation]) -> List<Language> {
  differing = rivals.filter(rival => rival != answer)

  // To read a phrase, each of its pieces is compared with each tag.
  per_rival = candidates.sum(variation => variation.words.sum(word => word.size).pow(2))
  count = min(differing.size, 1 + most_comparisons / (per_rival + 1))
  List.filled_by(count, at => differing[at * differing.size / count])
}

// Roughly what a step of the search costs. It goes through the phrases for each piece and meaning.
fn step_work(puzzle: Puzzle) -> Int {
  puzzle.piece_count * puzzle.meaning_count * puzzle.phrases.sum(pieces => pieces.size)
}

fn try_out(suggestion: Suggestion, draft: Draft) -> Verdict {
  var longer = draft
  if suggestion.add_to(edit longer) { short_search(longer) } else { :undecided }
}

// This is the other place where the page may promise a count of solutions.
fn short_search(draft: Draft) -> Verdict {
  claim if numbering.number(draft) returns numbered and solutions_left(result) is some(count) {
    any solutions: List<Solution> {
      solutions.size == count
        and are_all_different(solutions)
        and is_all_solutions(solutions, numbered.puzzle)
    }
  }

  puzzle = numbering.number(draft).puzzle
  var search = Search(puzzle)
  search.run(trial_steps)
  search.verdict_on(puzzle)
}

spec fn are_all_different(solutions: [Solution]) -> Bool {
  every later in 0..solutions.size {
    every earlier in 0..later { solutions[earlier] != solutions[later] }
  }
}

fn solutions_left(outcome: Verdict) -> Int? {
  match outcome {
    :unambiguous => 1
    :ambiguous(count) => count
    else => none
  }
}

// Adds the phrase and its translation as a pair. Returns false if the draft is full.
pub fn Suggestion.add_to(self, edit draft: Draft) -> Bool {
  if max(draft.phrases.size, draft.translations.size) >= max_rows { return false }
  var order = draft.translations.map(translation => translation.id)
  phrase = draft.add_phrase(@phrase) else return false
  translation = draft.add_translation(@translation, @tags, roles: @roles) else return false
  draft.pair(phrase, translation)

  // At the end of its list, the translation would be right beside its phrase.
  order.insert(order.size / 2, translation)
  draft.order_translations(order)
  true
}

// Makes the same change to a translation as was made to its phrase, as "red boats" becomes
// "red birds". It's none unless exactly one word is the tag that has to go, or that with an ending.
fn reword(model: Str, variation: Variation, answer: Solution, numbered: Numbered) -> Text? {
  (gone, added): (Int, Int?) = match variation.change {
    :swap(piece, other) => (piece, other)
    :drop(piece) => (piece, none)
    :isolate | :lengthen => return none
  }

  // Another use of the tag may be worded in a way that can't be found, such as "children".
  row = numbered.puzzle.translations[answer.translation_of[variation.source]]
  if occurrences(row, answer.meaning_of[gone]) > 1 { return none }

  tag = numbered.meanings[answer.meaning_of[gone]]
  var words = unicode.words(model).map(word => Text(word))
  if words.count(word => ending_after(tag, word) is not none) != 1 { return none }
  at = try words.find_where(word => ending_after(tag, word) is not none)
  if added is some(piece) {
    ending = try ending_after(tag, words[at]) + spelling.closing_mark(words[at])
    words[at] = numbered.meanings[answer.meaning_of[piece]] + ending
  } else {
    _ = words.remove(at)
  }

  if words.is_empty() { none } else { words.join(" ") }
}

const endings: List<Text> = ["", "s", "es", "ed", "ing"]

fn ending_after(tag: Str, word: Str) -> Text? {
  bare = spelling.name(word.trim_suffix(spelling.closing_mark(word)))
  endings.first_where(ending => bare == "{tag}{ending}")
}
