// Every puzzle that an older page saved, or put in a link, must still open. So the names that are
// saved can't change, and these differences have to be allowed for.
//
// - `has_free_order`, `roles` and `reworded_from` may be missing. Their defaults stand in.
// - A link's tags and pairs were saved just as they came, so `Shelf.read` tidies each draft.
// - A shelf had no ids.
// - The mark at the end of a word was part of its last piece.
// - A pasted hyphen was a letter. Now that it divides a word, a puzzle may be past the size limits.
//
// The code for the last three is here.
import ./draft { ChosenMeaning, Draft, Phrase }
import ./size_limits { excess, is_too_large }
import ./spelling

// Until a shelf has ids, each puzzle's id is its place.
pub fn puzzle_ids(saved: List<Int>, puzzles: Size) -> List<Int> {
  if saved.is_empty() { List.filled_by(puzzles, at => at) } else { saved }
}

// A meaning that was chosen for "lo." goes to "lo", unless that has one of its own.
pub fn without_marks(take chosen: List<ChosenMeaning>, phrases: [Phrase]) -> List<ChosenMeaning> {
  if chosen.is_empty() { return chosen }
  words = phrases.flat_map(phrase => spelling.written_words(phrase.text))
  for word in words {
    if word.mark.is_empty() { continue }
    piece = word.pieces.last() else continue
    marked = spelling.key(piece + word.mark)
    at = chosen.find_where(choice => spelling.key(choice.piece) == marked) else continue
    if words.any(it => it.pieces.any(other => spelling.key(other) == marked)) { continue }
    if chosen.any(choice => spelling.key(choice.piece) == spelling.key(piece)) { continue }
    chosen[at].piece = spelling.name(piece)
  }

  chosen
}

// A link may be past the size limits only if an older page could have made it.
pub fn is_too_large_to_open(linked: Draft) -> Bool {
  is_too_large(linked) and is_too_large(with_pasted_hyphens_as_letters(linked))
}

fn with_pasted_hyphens_as_letters(draft: Draft) -> Draft {
  var older = draft
  for phrase in draft.phrases {
    older.respell(phrase.id, spelling.replace_pasted_hyphens(phrase.text, "_"))
  }

  older
}

// She has to be able to cut down a puzzle that starts out too large, so an edit is refused only if
// it goes further past the limits.
pub fn is_too_large_to_keep(edited: Draft, before: Draft) -> Bool {
  is_too_large(edited) and excess(edited) > excess(before)
}
