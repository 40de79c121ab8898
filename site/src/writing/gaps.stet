// What has to be written before a verdict would mean anything.
import unicode
import ./draft { Draft }
import ./spelling

// The numbers are places in the lists.
pub type Gap =
  | no_rows
  | blank_phrase(Int)
  | untagged_translation(Int)
  | blank_translation(Int)
  | reworded_translation(Int)
  | tag_without_role(Int)

pub fn first_gap(draft: Draft) -> Gap? {
  // A verdict is held back only for a row that really is unfinished.
  claim match result {
    none => true
    some(:no_rows) => draft.phrases.is_empty() and draft.translations.is_empty()
    some(:blank_phrase(at)) => spelling.words(draft.phrases[at].text).is_empty()
    some(:untagged_translation(at)) => draft.translations[at].uses.is_empty()
    some(:blank_translation(at)) => unicode.trim(draft.translations[at].text).is_empty()
    some(:reworded_translation(at)) => draft.translations[at].needs_checking()
      and every earlier in 0..at { not draft.translations[earlier].needs_checking() }
    some(:tag_without_role(at)) => draft.translations[at].lacks_a_role()
      and (every earlier in 0..at { not draft.translations[earlier].lacks_a_role() })
      and every row in draft.translations { not row.needs_checking() }
  }

  if draft.is_empty() { return :no_rows }
  if draft.phrases.find_where(phrase => spelling.words(phrase.text).is_empty()) is some(at) {
    return :blank_phrase(at)
  }

  if draft.translations.find_where(translation => translation.uses.is_empty()) is some(at) {
    return :untagged_translation(at)
  }

  if draft.translations.find_where(row => unicode.trim(row.text).is_empty()) is some(at) {
    return :blank_translation(at)
  }

  if draft.translations.find_where(row => row.needs_checking()) is some(at) {
    return :reworded_translation(at)
  }

  :tag_without_role(try draft.translations.find_where(row => row.lacks_a_role()))
}
