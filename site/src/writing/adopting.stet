// Makes a solution the writer's own, in place of whatever she had decided.
import ../rules/choices { Choices }
import ../rules/clashes { pairs_made }
import ../rules/narrowing { keeps }
import ../rules/puzzle { Solution, pairs_one_to_one, solves }
import ../rules/suiting { meanings_left_by }
import ./draft { Draft, ChosenMeaning, Pair }
import ./numbering { Numbered, number }

pub fn adopt(edit draft: Draft, solution: Solution) {
  require number(draft).puzzle.is_solved_by(solution)

  // Her puzzle is as it was, and of all its solutions just this one keeps her pairs and meanings.
  claim draft.has_same_puzzle(old draft)
  claim if number(draft) returns adopted { is_singled_out(solution, adopted) }

  draft.clear_answer()
  pair_all(edit draft, solution.translation_of)

  // A meaning has to be chosen only where the pairs leave a choice.
  paired = number(draft)
  left = meanings_left_by(paired.puzzle, pairs_made(paired.puzzle, paired.pins))
  choose_unsettled(edit draft, paired, left, solution.meaning_of)
  prove if number(draft) returns adopted { is_singled_out(solution, adopted) } by {
    if number(draft) returns adopted { pairs_and_meanings_decide(solution, paired, left, adopted) }
  }
}

spec fn is_singled_out(solution: Solution, numbered: Numbered) -> Bool {
  every other: Solution {
    (solves(other, numbered.puzzle) and keeps(other, numbered.pins)) == (other == solution)
  }
}

// `paired` is the draft once the pairs are made, and `left` is what they leave each piece.
proof fn pairs_and_meanings_decide(
  solution: Solution,
  paired: Numbered,
  left: Choices,
  adopted: Numbered,
) {
  require adopted.puzzle == paired.puzzle and solves(solution, adopted.puzzle)
  require adopted.pieces == paired.pieces and adopted.meanings == paired.meanings
  require adopted.draft.has_same_puzzle(paired.draft) and adopted.draft.pairs == paired.draft.pairs
  require paired.draft.chosen_meanings.is_empty()
  require every phrase, translation in solution.translation_of {
    paired.draft.pairs.has(Pair {
      phrase: paired.draft.phrases[phrase].id,
      translation: paired.draft.translations[translation].id,
    })
  }

  require every other: Solution {
    if solves(other, paired.puzzle) and keeps(other, paired.pins) { left.allows(other.meaning_of) }
  }

  require are_chosen_up_to(
    solution.meaning_of.size, adopted.draft.chosen_meanings, paired, left, solution.meaning_of,
  )
  claim is_singled_out(solution, adopted)

  // Every phrase is pinned to its translation.
  prove every phrase, translation in solution.translation_of {
    paired.pins.translation_of.get(phrase) == translation
      and adopted.pins.translation_of.get(phrase) == translation
  }

  // No piece is pinned to a wrong meaning, and each is either pinned or settled by the pairs.
  prove every piece, meaning in solution.meaning_of {
    adopted.pins.meaning_of.get(piece) is none or adopted.pins.meaning_of.get(piece) == meaning
  }

  prove every piece in 0..paired.pieces.size {
    left.settled(piece) is not none or adopted.pins.meaning_of.has(piece)
  }

  // So any solution that keeps the pins has the same pairs, and then the same meanings.
  prove every piece in 0..paired.pieces.size { paired.pins.meaning_of.get(piece) is none }
  prove every other: Solution {
    if solves(other, adopted.puzzle) and keeps(other, adopted.pins) { other == solution }
  }
}

fn pair_all(edit draft: Draft, translation_of: [Int]) {
  proved require pairs_one_to_one(translation_of, draft.phrases.size, draft.translations.size)
  claim draft.has_same_puzzle(old draft) and draft.chosen_meanings == old draft.chosen_meanings
  claim every phrase, translation in translation_of {
    draft.pairs.has(Pair {
      phrase: draft.phrases[phrase].id,
      translation: draft.translations[translation].id,
    })
  }

  for phrase, translation in translation_of {
    draft.pair(draft.phrases[phrase].id, draft.translations[translation].id)
  }
}

fn choose_unsettled(edit draft: Draft, names: Numbered, left: Choices, meaning_of: [Int]) {
  proved require draft.chosen_meanings.is_empty() and meaning_of.size == names.pieces.size
  proved require every meaning in meaning_of { 0 <= meaning < names.meanings.size }
  claim draft.has_same_puzzle(old draft) and draft.pairs == old draft.pairs
  claim are_chosen_up_to(meaning_of.size, draft.chosen_meanings, names, left, meaning_of)

  for piece, meaning in meaning_of {
    invariant are_chosen_up_to(piece, draft.chosen_meanings, names, left, meaning_of)

    if left.settled(piece) is none {
      draft.choose_meaning(names.pieces[piece], names.meanings[meaning])
    }
  }
}

// Each unsettled piece before `end` has its meaning chosen, and no other piece has one chosen.
spec fn are_chosen_up_to(
  end: Int,
  chosen: [ChosenMeaning],
  names: Numbered,
  left: Choices,
  meaning_of: [Int],
) -> Bool {
  (every piece in 0..end {
    left.settled(piece) is not none
      or any choice in chosen { is_choice_of(choice, piece, meaning_of[piece], names) }
  })
    and every choice in chosen {
      any piece in 0..end { is_choice_of(choice, piece, meaning_of[piece], names) }
    }
}

spec fn is_choice_of(choice: ChosenMeaning, piece: Int, meaning: Int, names: Numbered) -> Bool {
  choice.piece == names.pieces[piece] and choice.meaning == names.meanings[meaning]
}
