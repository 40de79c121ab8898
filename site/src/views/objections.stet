// Says why a phrase can't go with a translation.
import ../rules/arranging { could_say, orders_left }
import ../rules/narrowing { objection }
import ../state/desk
import ../state/focus
import ./labels

pub fn explain(phrase: Int, translation: Int) -> Text {
  match objection(desk.puzzle, focus.outlook.options, phrase, translation) {
    some(:different_sizes) => "Here {sizes(phrase, translation)}."
    some(:taken_by(other)) =>
      "{labels.letter(translation)} goes with phrase {labels.number(other)}."
    some(:unexplained_piece(piece)) => "No tag is left here for “{desk.numbered.pieces[piece]}”."
    some(:unexplained_meaning(meaning)) =>
      "No piece here could mean “{desk.numbered.meanings[meaning]}”."
    none if is_against_roles(phrase, translation) => "The roles rule this pair out."
    none if focus.outlook.forced(phrase) is some(own) =>
      "Phrase {labels.number(phrase)} goes with {labels.letter(own)}."
    none => "The other rows couldn't all be paired then."
  }
}

fn is_against_roles(phrase: Int, translation: Int) -> Bool {
  options = focus.outlook.options
  not orders_left(desk.puzzle, options, :paired_phrases)
    .any(order => could_say(desk.puzzle, options.meanings, phrase, translation, order))
}

pub fn sizes(phrase: Int, translation: Int) -> Text {
  pieces = desk.puzzle.phrases[phrase].size.with_noun("piece", "pieces")
  tags = desk.puzzle.translations[translation].size.with_noun("tag", "tags")
  "the phrase has {pieces}, and the translation has {tags}"
}
