// A quantity as a weighted sum of a tableau's columns.
import ../exact/elimination { rounding_share }

// Each entry has its own bound on its rounding error, so that a small one can be told from rounding
// beside a huge one. An entry that cancels to within its error is taken to be 0, and keeps that
// error. Otherwise an unknown variable's rounding would pass for a spread, or for news about
// something else.
pub data Row { entries: List<F64>, errors: List<F64> } where errors.size == entries.size

pub fn Row.of(take entries: List<F64>) -> Row {
  Row { errors: entries.map(entry => rounding_share * entry.abs()), entries }
}

pub fn Row.zero(width: Size) -> Row { Row.of(List.filled(width, 0.0)) }

pub fn weighted_sum(rows: [Row], weights: [F64], width: Size) -> Row {
  var sum = Row.zero(width)
  for i, weight in weights {
    if weight != 0.0 { sum.add_scaled(weight, 0.0, rows[i]) }
  }

  sum
}

pub fn Row.divided_by(self, unit: F64) -> Row {
  Row {
    entries: @entries.map(entry => entry / unit),
    errors: @errors.map(error => error / unit.abs()),
  }
}

// Returns the row with just these columns, in this order.
pub fn Row.at(self, columns: [Int]) -> Row {
  Row { entries: @entries_at(columns), errors: columns.map(at => @errors[at]) }
}

pub fn Row.entries_at(self, columns: [Int]) -> List<F64> { columns.map(at => @entries[at]) }

// Returns which of these columns has the largest entry, and its magnitude, unless they're all 0.
pub fn Row.largest_in(self, columns: [Int]) -> (Int, F64)? {
  var best = 0, largest = 0.0
  for at in columns {
    if @entries[at].abs() > largest { (best, largest) = (at, @entries[at].abs()) }
  }

  if largest > 0.0 { (best, largest) } else { none }
}

// The same, if it's over the limit. Most rows have no such entry in any column, which is quick to
// see.
pub fn Row.largest_over(self, limit: F64, columns: [Int]) -> (Int, F64)? {
  if @count_over(limit) == 0 { return none }
  (column, size) = try @largest_in(columns)
  if size > limit { (column, size) } else { none }
}

simd fn Row.count_over(self, limit: F64) -> Int { @entries.count(entry => entry.abs() > limit) }

// Returns what a column stands for, once this row has taken its place.
pub fn Row.solved_for(self, column: Int) -> Row {
  pivot = @entries[column]
  error_share = @errors[column] / pivot.abs()
  var rest = copy self
  rest.entries[column] = -1.0
  rest.errors[column] = 0.0
  for at in 0..rest.entries.size {
    rest.errors[at] = max(rest.errors[at], error_share * rest.entries[at].abs())
  }

  rest.divided_by(-pivot)
}

pub fn Row.substitute(edit self, column: Int, meaning: Row) {
  scale = @entries[column]
  scale_error = @errors[column]
  if scale == 0.0 and scale_error == 0.0 { return }
  @clear(column)
  @add_scaled(scale, scale_error, meaning)
}

pub fn Row.clear(edit self, column: Int) {
  @entries[column] = 0.0
  @errors[column] = 0.0
}

simd fn Row.add_scaled(edit self, scale: F64, scale_error: F64, other: Row) {
  require other.entries.size == @entries.size

  for at in 0..@entries.size {
    entry = @entries[at] + scale * other.entries[at]
    added_error = larger(scale.abs() * other.errors[at], scale_error * other.entries[at].abs())
    error = larger(@errors[at], added_error)
    @entries[at] = if entry.abs() < error { 0.0 } else { entry }
    @errors[at] = error
  }
}

// Unlike `max`, this takes one instruction. It may lose a NaN, but then the entry has one too.
fn larger(first: F64, second: F64) -> F64 {
  if first > second { first } else { second }
}

expect weighted_sum([Row.of([1e15, 1.0]), Row.of([3e15, 0.0])], [0.3, -0.1], 2).entries
  == [0.0, 0.3]

expect Row.of([2.0, -4.0]).solved_for(1).entries == [0.5, -0.25]
