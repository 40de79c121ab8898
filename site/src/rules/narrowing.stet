// Crosses out the pairs and meanings that can't be part of any solution. Each reason for crossing
// one out is proved never to lose a solution.
import ./arranging { narrow_meanings_by_roles, narrow_translations_by_roles, orders_left }
import ./choices { Choices, Fixed, has_fixed }
import ./counting { fits, fits_overall, has_enough_tags, solutions_fit }
import ./puzzle { Puzzle, Solution, says, solves }

pub data Options { translations: Choices, meanings: Choices }

// The pairs and meanings that the writer has decided on.
pub data Pins { translation_of: Fixed = Map(), meaning_of: Fixed = Map() }

pub fn Pins.is_empty(self) -> Bool { @translation_of.is_empty() and @meaning_of.is_empty() }

// A solver who goes step by step learns what a piece means only from phrases that are paired. The
// search learns from the others too.
pub type Evidence = paired_phrases | all_phrases

pub spec fn keeps(solution: Solution, pins: Pins) -> Bool {
  has_fixed(solution.translation_of, pins.translation_of)
    and has_fixed(solution.meaning_of, pins.meaning_of)
}

pub spec fn Options.allows(self, solution: Solution) -> Bool {
  @translations.allows(solution.translation_of) and @meanings.allows(solution.meaning_of)
}

pub fn Options.open(puzzle: Puzzle, pins: Pins) -> Options {
  claim every solution: Solution {
    if solves(solution, puzzle) { result.allows(solution) == keeps(solution, pins) }
  }

  Options {
    translations: Choices.open(puzzle.phrases.size, puzzle.translations.size, pins.translation_of),
    meanings: Choices.open(puzzle.piece_count, puzzle.meaning_count, pins.meaning_of),
  }
}

// A shuffle renumbers the translations and their tags. Narrowing and splitting go by where a value
// is in its row, and never by its number, so from here a search takes the same course after one.
pub fn Options.in_search_order(self, puzzle: Puzzle) -> Options {
  claim every solution: Solution { result.allows(solution) == @allows(solution) }

  Options {
    translations: @translations.sorted_like(puzzle.search_order),
    meanings: @meanings.sorted_like(puzzle.search_order.flat_map(at => puzzle.translations[at])),
  }
}

pub fn Options.is_stuck(self) -> Bool { @translations.is_stuck() or @meanings.is_stuck() }

fn Options.size(self) -> Int { @translations.size() + @meanings.size() }

pub spec fn Options.total(self) -> Int { @translations.total() + @meanings.total() }

// Divides the options in two, at the unknown that has the fewest left. It's none if all are
// settled.
pub fn Options.split(self) -> (Options, Options)? {
  claim if result is some((first, rest)) {
    every solution: Solution {
      @allows(solution) == (first.allows(solution) or rest.allows(solution))
    }
  }

  claim if result is some((first, rest)) { first.total() < @total() and rest.total() < @total() }
  claim if result is none {
    @translations.tightest() is none and @meanings.tightest() is none
  }

  phrase = @translations.tightest()
  if @meanings.tightest() is some(piece) and (phrase is none or @meanings.rows[piece].size <= 2) {
    (first, rest) = @meanings.split(piece)
    return (Options { ..self, meanings: first }, Options { ..self, meanings: rest })
  }

  (first, rest) = @translations.split(try phrase)
  (Options { ..self, translations: first }, Options { ..self, translations: rest })
}

// The one answer that's left once everything is settled. It has yet to be checked.
pub fn Options.only_answer(self) -> Solution {
  Solution { translation_of: @translations.values(), meaning_of: @meanings.values() }
}

// Goes on crossing out until there's nothing more to cross out, or something has no option left.
pub fn narrow(puzzle: Puzzle, options: Options) -> Options {
  claim has_same_solutions(puzzle, result, options) and result.total() <= options.total()
  claim terminates

  var narrowed = options
  loop {
    invariant has_same_solutions(puzzle, narrowed, options) and narrowed.total() <= options.total()
    decreases narrowed.total()

    size = narrowed.size()
    narrowed = narrow_translations(puzzle, narrowed)
    if narrowed.is_stuck() { return narrowed }
    narrowed = narrow_meanings(puzzle, narrowed, :all_phrases)
    if narrowed.is_stuck() { return narrowed }
    if narrowed.size() != size { continue }

    // Roles take longer to try, so they wait until the tags have said all that they can.
    if puzzle.grammar is none { return narrowed }
    orders = orders_left(puzzle, narrowed, :all_phrases)
    narrowed = narrow_translations_by_roles(puzzle, narrowed, orders)
    narrowed = narrow_meanings_by_roles(puzzle, narrowed, orders, :all_phrases)
    if narrowed.is_stuck() or narrowed.size() == size { return narrowed }
  }
}

// Takes one step, as a person would: from the pairs that are settled to the meanings and the word
// order, and from those to the pairs that are left. It draws no conclusion from the pairs that this
// forces.
pub fn narrow_one_step(puzzle: Puzzle, options: Options) -> Options {
  claim has_same_solutions(puzzle, result, options)
  claim terminates

  var narrowed = options
  loop {
    decreases narrowed.total()

    size = narrowed.size()
    narrowed = narrow_meanings(puzzle, narrowed, :paired_phrases)
    narrowed = narrow_meanings_by_roles(
      puzzle,
      narrowed,
      orders_left(puzzle, narrowed, :paired_phrases),
      :paired_phrases,
    )
    if narrowed.size() == size { break }
  }

  orders = orders_left(puzzle, narrowed, :paired_phrases)
  loop {
    decreases narrowed.total()

    size = narrowed.size()
    narrowed = narrow_translations(puzzle, narrowed)
    narrowed = narrow_translations_by_roles(puzzle, narrowed, orders)
    if narrowed.size() == size { return narrowed }
  }
}

pub spec fn has_same_solutions(puzzle: Puzzle, a: Options, b: Options) -> Bool {
  every solution: Solution {
    if solves(solution, puzzle) { a.allows(solution) == b.allows(solution) }
  }
}

fn narrow_translations(puzzle: Puzzle, take options: Options) -> Options {
  claim has_same_solutions(puzzle, result, options)
  claim result.total() <= options.total()

  rows = List.filled_by(options.translations.rows.size, phrase => {
    options.translations.rows[phrase].filter(translation => {
      objection(puzzle, options, phrase, translation) is none
    })
  })

  Options {
    ..options,
    translations: Choices { rows }.with_every_value_used(puzzle.translations.size),
  }
}

fn narrow_meanings(puzzle: Puzzle, take options: Options, evidence: Evidence) -> Options {
  claim has_same_solutions(puzzle, result, options)
  claim result.total() <= options.total()

  rows = List.filled_by(options.meanings.rows.size, piece => {
    options.meanings.rows[piece].filter(meaning => {
      could_mean(puzzle, options, evidence, piece, meaning)
    })
  })

  Options { ..options, meanings: Choices { rows } }
}

// Why a phrase can't go with a translation.
pub type Objection =
  | different_sizes
  | taken_by(phrase: Int)
  | unexplained_piece(piece: Int)      // No meaning that's left for this piece fits.
  | unexplained_meaning(meaning: Int)  // No piece of the phrase could supply this meaning.

pub fn objection(puzzle: Puzzle, options: Options, phrase: Int, translation: Int) -> Objection? {
  claim every solution: Solution {
    if solves(solution, puzzle) and options.allows(solution) and result is not none {
      solution.translation_of.get(phrase) != translation
    }
  }

  (pieces, tags) = (puzzle.phrases[phrase], puzzle.translations[translation])
  if pieces.size != tags.size { return :different_sizes }
  if options.translations.holder(translation, phrase) is some(other) { return :taken_by(other) }
  unexplained(puzzle, pieces, tags, options.meanings)
}

// Why these pieces can't supply these tags, which may be a whole row or one of its parts.
pub fn unexplained(puzzle: Puzzle, pieces: [Int], tags: [Int], left: Choices) -> Objection? {
  claim every solution: Solution {
    if solves(solution, puzzle)
        and left.allows(solution.meaning_of)
        and says(pieces, solution.meaning_of, tags) {
      result is none
    }
  }

  meanings = left.rows
  for piece in pieces {
    if not meanings[piece].any(meaning => fits(puzzle, pieces, tags, piece, meaning)) {
      return :unexplained_piece(piece)
    }

    if not has_enough_tags(pieces, tags, left, meanings[piece]) { return :unexplained_piece(piece) }
  }

  for meaning in tags {
    if not pieces.any(piece => meanings[piece].has(meaning)) {
      return :unexplained_meaning(meaning)
    }
  }

  none
}

fn could_mean(
  puzzle: Puzzle,
  options: Options,
  evidence: Evidence,
  piece: Int,
  meaning: Int,
) -> Bool {
  claim every solution: Solution {
    if solves(solution, puzzle) and options.allows(solution) and not result {
      solution.meaning_of.get(piece) != meaning
    }
  }

  proof solutions_fit(puzzle, piece, meaning)
  if evidence == :all_phrases and not fits_overall(puzzle, piece, meaning) { return false }
  if not puzzle.allows_synonyms and options.meanings.holder(meaning, piece) is not none {
    return false
  }

  for phrase, translations in options.translations.rows {
    if evidence == :paired_phrases and translations.size > 1 { continue }
    pieces = puzzle.phrases[phrase]
    if not translations.any(at => fits(puzzle, pieces, puzzle.translations[at], piece, meaning)) {
      return false
    }
  }

  true
}
