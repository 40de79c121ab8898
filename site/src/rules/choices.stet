// What's still possible for each of several unknowns. A puzzle has two sets of them: the
// translation of each phrase, and the meaning of each piece.
import ./puzzle { numbers_below }

// Row i lists the values that unknown i may still have.
pub data Choices { rows: List<List<Int>> }

// Values that the writer has fixed, by the number of their unknown.
pub type Fixed = Map<Int, Int>

pub spec fn Choices.allows(self, values: [Int]) -> Bool {
  values.size == @rows.size and every at in 0..values.size { @rows[at].has(values[at]) }
}

pub spec fn has_fixed(values: [Int], fixed: Fixed) -> Bool {
  every at in 0..values.size { fixed.get(at) is none or fixed.get(at) == values[at] }
}

// Each unknown may be any number below `limit`, unless it's fixed.
pub fn Choices.open(unknowns: Size, limit: Size, fixed: Fixed) -> Choices {
  claim result.rows.size == unknowns
  claim every values: List<Int> {
    if values.size == unknowns and values.all(value => 0 <= value < limit) {
      result.allows(values) == has_fixed(values, fixed)
    }
  }

  Choices { rows: List.filled_by(unknowns, at => starting_values(limit, fixed.get(at))) }
}

fn starting_values(limit: Size, fixed: Int?) -> List<Int> {
  claim every value in 0..limit { result.has(value) == (fixed is none or fixed == value) }

  value = fixed else return numbers_below(limit)
  if 0 <= value < limit { [value] } else { [] }
}

// Lists each unknown's values as they first come in `order`, and then any others.
pub fn Choices.sorted_like(self, order: [Int]) -> Choices {
  claim every values: List<Int> { result.allows(values) == @allows(values) }

  var places = Map<Int, Int>()
  for at, value in order { _ = places.get_or_insert(value, at) }
  Choices { rows: @rows.map(row => row.sorted_by(value => places.get(value) else order.size)) }
}

// The value of an unknown that has just one left.
pub fn Choices.settled(self, at: Int) -> Int? {
  row = try @rows.get(at)
  if row.size == 1 { row[0] } else { none }
}

// Another unknown that's settled on this value.
pub fn Choices.holder(self, value: Int, other_than: Int) -> Int? {
  claim if result is some(other) { other != other_than and @settled(other) == value }

  for at, row in @rows {
    if at != other_than and row.size == 1 and row[0] == value { return at }
  }

  none
}

// If each number below `limit` has to be used, one that's left in only one row belongs to that row.
pub fn Choices.with_every_value_used(self, limit: Int) -> Choices {
  claim every values: List<Int> {
    if every value in 0..limit { values.has(value) } { result.allows(values) == @allows(values) }
  }

  claim result.rows.size == @rows.size
    and every at, row in result.rows { row.size <= @rows[at].size }

  Choices { rows: List.filled_by(@rows.size, at => @own_value_or_row(at, limit)) }
}

fn Choices.own_value_or_row(self, at: Int, limit: Int) -> List<Int> {
  require 0 <= at < @rows.size
  claim result.size <= @rows[at].size and every value in result { @rows[at].has(value) }
  claim every values: List<Int> {
    if @allows(values) and (every value in 0..limit { values.has(value) }) {
      result.has(values[at])
    }
  }

  for value in @rows[at] {
    if 0 <= value < limit and @is_only_in(at, value) { return [value] }
  }

  @rows[at]
}

fn Choices.is_only_in(self, row: Int, value: Int) -> Bool {
  claim every values: List<Int> {
    if result and @allows(values) and values.has(value) { values.get(row) == value }
  }

  for at, other in @rows {
    if at != row and other.has(value) { return false }
  }

  true
}

// Whether some unknown has nothing left.
pub fn Choices.is_stuck(self) -> Bool { @rows.any(row => row.is_empty()) }

// How many values are left in all.
pub fn Choices.size(self) -> Int { @rows.sum(row => row.size) }

// The same for proofs, where it can't overflow.
pub spec fn Choices.total(self) -> Int {
  claim result >= 0

  @rows.sum(row => row.size)
}

// The unsettled unknown that has the fewest values left.
pub fn Choices.tightest(self) -> Int? {
  claim if result is some(at) { 0 <= at < @rows.size and @rows[at].size > 1 }
  claim if result is none {
    every row in @rows { row.size <= 1 }
  }

  var best: Int? = none
  for at, row in @rows {
    if row.size <= 1 { continue }
    if best is some(other) and @rows[other].size <= row.size { continue }
    best = at
  }

  best
}

// Divides the possibilities in two: those in which an unknown has its first value, and the rest.
pub fn Choices.split(self, at: Int) -> (Choices, Choices) {
  require 0 <= at < @rows.size and @rows[at].size > 1
  claim result.0.rows.size == @rows.size and result.1.rows.size == @rows.size
  claim result.0.total() < @total() and result.1.total() < @total()
  claim every values: List<Int> {
    @allows(values) == (result.0.allows(values) or result.1.allows(values))
  }

  var first = self, rest = self
  first.rows[at] = [@rows[at][0]]
  rest.rows[at] = @rows[at][1..].list()
  (first, rest)
}

// The only values that are allowed, once every unknown is settled.
pub fn Choices.values(self) -> List<Int> {
  require @rows.all(row => row.size == 1)
  claim @allows(result)
  claim every values: List<Int> {
    if @allows(values) { values == result }
  }

  @rows.map(row => row[0])
}

// Keeps just the values that one of these answers has.
pub fn Choices.used_by(self, answers: [List<Int>]) -> Choices {
  claim every values in answers {
    if @allows(values) { result.allows(values) }
  }

  Choices {
    rows: List.filled_by(@rows.size, at => {
      @rows[at].filter(value => answers.any(values => values.get(at) == value))
    }),
  }
}
