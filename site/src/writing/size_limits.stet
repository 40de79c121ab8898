// How many pieces and tags a draft may have. Far past these limits, one step of the search would
// freeze the page, and again at every reload.
import ./draft { Draft }
import ./spelling

pub const max_pieces_in_row = 24
pub const max_different_pieces = 150

pub fn is_too_large(draft: Draft) -> Bool { excess(draft) > 0 }

// How far it is past the limits on pieces, which apply to tags too.
pub fn excess(draft: Draft) -> Int {
  excess_of(draft.phrases.map(phrase => spelling.pieces(phrase.text)))
    + excess_of(draft.translations.map(translation => translation.tags()))
}

fn excess_of(rows: [List<Text>]) -> Int {
  rows.sum(row => max(row.size - max_pieces_in_row, 0))
    + max(Set.of(rows.flatten()).size - max_different_pieces, 0)
}
