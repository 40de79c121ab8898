// Puts the translations out of order.
import random
import ../rules/puzzle { Solution, numbers_below }
import ./draft { Draft }
import ./numbering { number }

// If there are two or more, none ends up beside its own phrase.
pub fn shuffle(edit draft: Draft, answer: Solution?, seed: Int) {
  places = answer.map(solution => solution.translation_of) else guess_places(draft)
  var ids = places.map(at => draft.translations[at].id), rng = random.new(seed)

  // Never swapping a row with itself makes one long cycle, in which every row moves.
  for at in reverse 1..ids.size { ids.swap(at, rng.below(at)) }
  draft.order_translations(ids)
}

// Without an answer, the writer's pairs say which translation is whose. The rest are taken to be
// beside their phrases, as they would be if both lists were typed in order.
fn guess_places(draft: Draft) -> List<Int> {
  var places = numbers_below(draft.translations.size)
  for phrase, translation in number(draft).pins.translation_of {
    if phrase >= places.size { continue }
    at = places.find(translation) else panic("every translation has a place")
    places.swap(phrase, at)
  }

  places
}

// How many translations are printed right beside their own phrase.
pub fn count_beside(answer: Solution) -> Int {
  numbers_below(answer.translation_of.size).count(phrase => answer.translation_of[phrase] == phrase)
}
