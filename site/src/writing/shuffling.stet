// Puts the translations out of order.
import random
import ../rules/puzzle { Solution, numbers_below }
import ./draft { Draft }

// If there are two or more, none ends up beside its own phrase. Without an answer to go by, each
// is taken to belong to the phrase that it's beside now, as it would if both were typed in order.
pub fn shuffle(edit draft: Draft, answer: Solution?, seed: Int) {
  places =
    answer.map(solution => solution.translation_of) else numbers_below(draft.translations.size)
  var ids = places.map(at => draft.translations[at].id), rng = random.new(seed)

  // Never swapping a row with itself makes one long cycle, in which every row moves.
  for at in reverse 1..ids.size { ids.swap(at, rng.below(at)) }
  draft.order_translations(ids)
}

// How many translations are printed right beside their own phrase.
pub fn count_beside(answer: Solution) -> Int {
  numbers_below(answer.translation_of.size).count(phrase => answer.translation_of[phrase] == phrase)
}
