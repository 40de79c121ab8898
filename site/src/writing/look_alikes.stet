// Rows that a solver can't tell apart, since the handout shows neither tags nor cuts.
import ./draft { Draft }
import ./spelling { phrase_reading, reading }

// The numbers are places in the list.
pub type LookAlikes = phrases(Int, Int) | translations(Int, Int)

pub fn find_look_alikes(draft: Draft) -> LookAlikes? {
  claim match result {
    some(:phrases(a, b)) => a < b
      and phrase_reading(spelling.undivided(draft.phrases[a].text))
        == phrase_reading(spelling.undivided(draft.phrases[b].text))
    some(:translations(a, b)) =>
      a < b and reading(draft.translations[a].text) == reading(draft.translations[b].text)
    none => draft.phrases.all_distinct(row => phrase_reading(spelling.undivided(row.text)))
      and draft.translations.all_distinct(row => row.text)
  }

  phrases = draft.phrases.map(row => phrase_reading(spelling.undivided(row.text)))
  if first_repeat(phrases) is some((a, b)) { return :phrases(a, b) }
  (a, b) = try first_repeat(draft.translations.map(row => reading(row.text)))
  :translations(a, b)
}

fn first_repeat(lines: [Text]) -> (Int, Int)? {
  claim match result {
    some((a, b)) => 0 <= a < b < lines.size and lines[a] == lines[b]
    none => lines.all_distinct(line => line)
  }

  for later, line in lines {
    if lines[..later].find(line) is some(earlier) { return (earlier, later) }
  }

  none
}
