// Whether some meanings suit a list of pairs, roles included. The other rows don't count, so unlike
// the search this works on a puzzle that's half written.
import ./choices { Choices }
import ./counting { fits, has_enough_tags, solutions_fit }
import ./puzzle { Puzzle, Solution, numbers_below, occurrences, says, says_parts, solves }
import ./roles { Order, Role, all_orders, is_order, lists_all_orders }

// A phrase and a translation, by their places in the puzzle.
pub data NumberedPair { phrase: Int, translation: Int }

pub fn NumberedPair.is_in(self, puzzle: Puzzle) -> Bool {
  0 <= @phrase < puzzle.phrases.size and 0 <= @translation < puzzle.translations.size
}

fn NumberedPair.fits(self, puzzle: Puzzle, piece: Int, meaning: Int) -> Bool {
  require @is_in(puzzle)

  fits(puzzle, puzzle.phrases[@phrase], puzzle.translations[@translation], piece, meaning)
}

// This is `solves`, for just the rows that are paired.
pub spec fn suits(meaning_of: [Int], puzzle: Puzzle, pairs: [NumberedPair]) -> Bool {
  supplies_tags(meaning_of, puzzle, pairs)
    and if puzzle.has_one_order() {
      any order: Order {
        is_order(order) and every pair in pairs {
          says_parts(puzzle, pair.phrase, pair.translation, meaning_of, order)
        }
      }
    } else {
      every pair in pairs {
        any order: Order {
          is_order(order) and says_parts(puzzle, pair.phrase, pair.translation, meaning_of, order)
        }
      }
    }
}

spec fn supplies_tags(meaning_of: [Int], puzzle: Puzzle, pairs: [NumberedPair]) -> Bool {
  meaning_of.size == puzzle.piece_count
    and (every meaning in meaning_of { 0 <= meaning < puzzle.meaning_count })
    and (every pair in pairs {
      0 <= pair.phrase < puzzle.phrases.size
        and 0 <= pair.translation < puzzle.translations.size
        and says(puzzle.phrases[pair.phrase], meaning_of, puzzle.translations[pair.translation])
    })
    and (puzzle.allows_synonyms or every a, meaning in meaning_of {
      every b, other in meaning_of {
        if a != b and is_paired(a, puzzle, pairs) and is_paired(b, puzzle, pairs) {
          meaning != other
        }
      }
    })
}

spec fn is_paired(piece: Int, puzzle: Puzzle, pairs: [NumberedPair]) -> Bool {
  any pair in pairs {
    0 <= pair.phrase < puzzle.phrases.size and puzzle.phrases[pair.phrase].has(piece)
  }
}

pub proof fn solutions_suit(solution: Solution, puzzle: Puzzle, pairs: [NumberedPair]) {
  require solves(solution, puzzle)
  require every pair in pairs { solution.translation_of.get(pair.phrase) == pair.translation }
  claim suits(solution.meaning_of, puzzle, pairs)

  prove is_order(all_orders[0])
}

pub proof fn suits_fewer(
  meaning_of: [Int],
  puzzle: Puzzle,
  pairs: [NumberedPair],
  fewer: [NumberedPair],
) {
  require suits(meaning_of, puzzle, pairs) and every pair in fewer { pairs.has(pair) }
  claim suits(meaning_of, puzzle, fewer)
}

// The page can't respond while meanings are tried, for each of her pairs in turn. This allows a
// hundredth of a second or so, and a puzzle of the usual size is far below it.
const most_comparisons = 200_000

pub type Trial = suited | unsuited | too_slow

pub fn try_meanings(puzzle: Puzzle, pairs: [NumberedPair]) -> Trial {
  claim every meaning_of: List<Int> {
    if suits(meaning_of, puzzle, pairs) { result != :unsuited }
  }

  proof lists_all_orders()
  left = meanings_to_try(puzzle, pairs)
  var allowance = most_comparisons
  if not puzzle.has_one_order() {
    demands = pairs.map(pair => Demand.of(puzzle, pair, all_orders))
    return meet(puzzle, demands, left, edit allowance)
  }

  // Orders that differ only in roles that aren't used ask the same.
  var failed = List<List<Demand>>()
  for at, order in all_orders {
    invariant every meaning_of: List<Int> {
      if supplies_tags(meaning_of, puzzle, pairs) {
        every tried in all_orders[..at] {
          any pair in pairs {
            not says_parts(puzzle, pair.phrase, pair.translation, meaning_of, tried)
          }
        }
      }
    }

    invariant every demands in failed {
      every meaning_of: List<Int> { not are_met(demands, left, meaning_of) }
    }

    demands = pairs.map(pair => Demand.of(puzzle, pair, [order]))
    if failed.has(demands) { continue }
    trial = meet(puzzle, demands, left, edit allowance)
    if trial != :unsuited { return trial }
    failed.push(demands)
  }

  :unsuited
}

// What each piece could mean in a solution that has these pairs, going by counts alone.
pub fn meanings_left_by(puzzle: Puzzle, pairs: [NumberedPair]) -> Choices {
  claim every solution: Solution {
    if solves(solution, puzzle)
        and (every pair in pairs { solution.translation_of.get(pair.phrase) == pair.translation }) {
      result.allows(solution.meaning_of)
    }
  } by {
    prove every piece, meaning in solution.meaning_of { result.rows[piece].has(meaning) } by {
      prove every pair in pairs { pair.fits(puzzle, piece, meaning) } by {
        solutions_fit(puzzle, piece, meaning)
      }
    }
  }

  Choices {
    rows: List.filled_by(puzzle.piece_count, piece => fitting_meanings(puzzle, pairs, piece)),
  }
}

// The same for `suits`, which asks nothing of a piece that's in none of the pairs.
pub fn meanings_to_try(puzzle: Puzzle, pairs: [NumberedPair]) -> Choices {
  claim every meaning_of: List<Int> {
    if supplies_tags(meaning_of, puzzle, pairs) { result.allows(meaning_of) }
  } by {
    prove every piece, meaning in meaning_of { result.rows[piece].has(meaning) } by {
      if is_paired(piece, puzzle, pairs) {
        prove every pair in pairs { pair.fits(puzzle, piece, meaning) } by {
          paired_piece_fits(meaning_of, puzzle, pairs, pair, piece)
        }
      }
    }
  }

  all = numbers_below(puzzle.meaning_count)
  Choices {
    rows: List.filled_by(puzzle.piece_count, piece => {
      if not pairs.any(pair => puzzle.phrases[pair.phrase].has(piece)) { return all }
      fitting_meanings(puzzle, pairs, piece)
    }),
  }
}

// If pieces can't share a meaning, this leaves only those that are tagged exactly as often as the
// piece occurs. Two pieces with the same one would then say it too often, so that needs no other
// check.
fn fitting_meanings(puzzle: Puzzle, pairs: [NumberedPair], piece: Int) -> List<Int> {
  claim every meaning in 0..puzzle.meaning_count {
    if every pair in pairs { pair.is_in(puzzle) and pair.fits(puzzle, piece, meaning) } {
      result.has(meaning)
    }
  }

  // A look at one of the piece's own pairs rules out most meanings, and is quicker than counting.
  var meanings = numbers_below(puzzle.meaning_count)
  if pairs.first_where(pair => puzzle.phrases[pair.phrase].has(piece)) is some(own) {
    meanings = meanings.filter(meaning => puzzle.translations[own.translation].has(meaning))
  }

  meanings.filter(meaning => pairs.all(pair => pair.fits(puzzle, piece, meaning)))
}

proof fn paired_piece_fits(
  meaning_of: [Int],
  puzzle: Puzzle,
  pairs: [NumberedPair],
  pair: NumberedPair,
  piece: Int,
) {
  require supplies_tags(meaning_of, puzzle, pairs)
    and pairs.has(pair)
    and is_paired(piece, puzzle, pairs)
  claim pair.fits(puzzle, piece, meaning_of[piece])

  spec phrase = puzzle.phrases[pair.phrase]
  spec tags = puzzle.translations[pair.translation]
  spec meaning = meaning_of[piece]

  // The meaning is said as often as it's tagged, and without synonyms only this piece says it.
  prove phrase.count(other => meaning_of.get(other) == meaning) == tags.count(tag => tag == meaning)
  if not puzzle.allows_synonyms {
    prove every other in phrase { (meaning_of.get(other) == meaning) == (other == piece) }
  }
}

// Pieces that have to supply just these tags: a whole phrase, or the words that say one part.
data Span { pieces: List<Int>, tags: List<Int> }

// What a pair asks of the meanings. A reading divides it into its parts, in one word order, and any
// one of them will do.
data Demand { whole: Span, readings: List<List<Span>> }

spec fn Span.is_met_by(self, meaning_of: [Int]) -> Bool { says(@pieces, meaning_of, @tags) }

spec fn Demand.is_met_by(self, meaning_of: [Int]) -> Bool {
  @whole.is_met_by(meaning_of) and any reading in @readings {
    every span in reading { span.is_met_by(meaning_of) }
  }
}

spec fn are_met(demands: [Demand], left: Choices, meaning_of: [Int]) -> Bool {
  left.allows(meaning_of) and every demand in demands { demand.is_met_by(meaning_of) }
}

fn Demand.of(puzzle: Puzzle, pair: NumberedPair, orders: [Order]) -> Demand {
  claim every meaning_of: List<Int> {
    if says(puzzle.phrases[pair.phrase], meaning_of, puzzle.translations[pair.translation])
        and (any order in orders {
          says_parts(puzzle, pair.phrase, pair.translation, meaning_of, order)
        }) {
      result.is_met_by(meaning_of)
    }
  }

  NumberedPair { phrase, translation } = pair
  var readings = List<List<Span>>()
  for order in orders {
    reading = spans_of_parts(puzzle, phrase, translation, order) else continue
    if not readings.has(reading) { readings.push(reading) }
  }

  Demand {
    whole: Span { pieces: puzzle.phrases[phrase], tags: puzzle.translations[translation] },
    readings,
  }
}

// A span for each part, unless the phrase's words don't divide like that.
fn spans_of_parts(puzzle: Puzzle, phrase: Int, translation: Int, order: [Role]) -> List<Span>? {
  claim every meaning_of: List<Int> {
    if says_parts(puzzle, phrase, translation, meaning_of, order) {
      result is some(spans) and every span in spans { span.is_met_by(meaning_of) }
    }
  }

  var spans = List<Span>()
  divides = puzzle.every_part(phrase, translation, order, (pieces, tags) => {
    spans.push(Span { pieces, tags })
    true
  })

  if divides { spans } else { none }
}

// Crosses out what it can, and then tries a piece's meanings in turn. Groups of pairs are tried
// apart, or a clash in one would be found again for every way of suiting the others.
fn meet(
  puzzle: Puzzle,
  take demands: List<Demand>,
  take left: Choices,
  edit allowance: Int,
) -> Trial {
  claim every meaning_of: List<Int> {
    if are_met(old demands, old left, meaning_of) { result != :unsuited }
  }

  loop {
    invariant every meaning_of: List<Int> {
      if are_met(old demands, old left, meaning_of) { are_met(demands, left, meaning_of) }
    }

    size = left.size()
    for at in 0..demands.size {
      demand = demands[at].within(left) else return :unsuited
      demand.narrow(edit left)
      demands[at] = demand
    }

    if left.size() == size { break }
  }

  for group in groups(demands, left) {
    (first, rest) = left.split(piece_to_try(puzzle, group, left) else continue)
    if allowance <= 0 { return :too_slow }
    allowance -= group.sum(demand => demand.comparisons(left)) + left.rows.size
    var trial = meet(puzzle, group, first, edit allowance)
    if trial == :unsuited { trial = meet(puzzle, group, rest, edit allowance) }
    if trial != :suited { return trial }
  }

  :suited
}

// Keeps just the readings that the meanings left could meet. It's none if there are none.
fn Demand.within(self, left: Choices) -> Demand? {
  claim every meaning_of: List<Int> {
    if left.allows(meaning_of) and @is_met_by(meaning_of) {
      result is some(demand) and demand.is_met_by(meaning_of)
    }
  }

  readings = @readings.filter(reading => reading.all(span => span.could_be_met(left)))
  if readings.is_empty() or not @whole.could_be_met(left) { return none }
  Demand { ..self, readings }
}

// Roughly what it costs to check it and narrow by it.
fn Demand.comparisons(self, left: Choices) -> Int {
  @whole.pieces.sum(piece => left.rows[piece].size) * @whole.pieces.size * (1 + @readings.size)
}

fn Demand.narrow(self, edit left: Choices) {
  claim every meaning_of: List<Int> {
    if (old left).allows(meaning_of) and @is_met_by(meaning_of) { left.allows(meaning_of) }
  }

  for piece in @whole.pieces {
    left.rows[piece] = left.rows[piece].filter(meaning => {
      @whole.has_room(left, piece, meaning)
        and @readings.any(reading => reading.all(span => span.has_room(left, piece, meaning)))
    })
  }
}

fn Span.could_be_met(self, left: Choices) -> Bool {
  claim every meaning_of: List<Int> {
    if left.allows(meaning_of) and @is_met_by(meaning_of) { result }
  }

  @pieces.size == @tags.size
    and @pieces.all(piece => left.rows[piece].any(meaning => @has_room(left, piece, meaning)))
    and @tags.all(
      tag => @pieces.count(piece => left.rows[piece].has(tag)) >= occurrences(@tags, tag)
    )
    and @pieces.all(piece => has_enough_tags(@pieces, @tags, left, left.rows[piece]))
}

// Whether the meaning is tagged often enough for this piece and those that are settled on it.
fn Span.has_room(self, left: Choices, piece: Int, meaning: Int) -> Bool {
  claim every meaning_of: List<Int> {
    if left.allows(meaning_of) and @is_met_by(meaning_of) and meaning_of.get(piece) == meaning {
      result
    }
  }

  @pieces.count(other => other == piece or left.settled(other) == meaning)
    <= occurrences(@tags, meaning)
}

// No unsettled piece is in two of them.
fn groups(demands: [Demand], left: Choices) -> List<List<Demand>> {
  claim every group in result {
    every demand in group { demands.has(demand) }
  }

  places = numbers_below(demands.size)
  var group_of = copy places, first_with = Map<Int, Int>()
  for at, demand in demands {
    for piece in demand.whole.pieces {
      if left.settled(piece) is not none { continue }
      (ours, theirs) = (group_of[at], group_of[first_with.get_or_insert(piece, at)])
      if ours != theirs {
        group_of = group_of.map(it => if it == theirs { ours } else { it })
      }
    }
  }

  // Her latest pair is the likeliest to be in trouble, so its group comes first.
  places.reversed().map(group => places.filter(at => group_of[at] == group).map(at => demands[at]))
}

// It's none if the group is sure to be met, given that there's nothing more to cross out.
fn piece_to_try(puzzle: Puzzle, group: [Demand], left: Choices) -> Int? {
  claim if result is some(piece) { left.rows[piece].size > 1 }

  // Pieces with the same meanings left then stand in the same spans, and have enough tags to share.
  if not puzzle.allows_synonyms and group.all(demand => demand.readings.size == 1) { return none }

  // A piece that occurs once can take whatever tag the others leave.
  var uses = List.filled(left.rows.size, 0)
  for demand in group {
    for piece in demand.whole.pieces { uses[piece] += 1 }
  }

  numbers_below(uses.size)
    .filter(piece => uses[piece] > 1 and left.rows[piece].size > 1)
    .min_by(piece => (left.rows[piece].size, -uses[piece]))
}
