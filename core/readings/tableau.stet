// The variables in terms of the freedom that the exact evidence leaves. Each column starts as one
// of the prior's shocks, or as a doubt. Gaussian elimination then puts each constraint in a
// column's place. Unlike a projection, that leaves no rounding in the directions that are used up.
//
// A reading's sum, in margins, takes a shock's place too if it says more than that shock's prior
// does. So every column that's left has a spread of about 1, and no reading has a large entry.
//
// Along a chain of sums, the entries of the rows that have no column can still grow exponentially.
// So as soon as one is too large, its row takes that column. Each such exchange multiplies the
// determinant of the rows that have columns by that entry, so they can't go round in a circle.
import ../vector
import ../exact/elimination { Source }
import ../exact/posterior { Solution }
import ../exact/tolerance { Constraint }
import ../prior/prior { Prior }
import ./reading { Reading }
import ./row { Row, weighted_sum }

// The fit loses digits with the square of the largest entry. A lower limit takes more exchanges.
const entry_limit = 8.0

pub data Tableau {
  width: Size,
  variables: List<Row>,
  shocks: List<Row>,
  readings: List<Row>,
  constraints: List<Row>,  // Those that haven't taken a column yet.
  open: List<Int>,         // The columns that are still shocks.
  doubts: List<Int>,       // The columns that are still doubts.
  held: List<Held> = [],
  taken: List<Taken> = [],
}

// A column that's a constraint's sum, as a multiple of `unit`.
pub data Held { column: Int, constraint: Constraint, unit: F64 }

// A column that's a reading's sum.
pub data Taken { column: Int, reading: Int }

// It follows the steps that solved the exact evidence, so that the two agree on what's still free.
pub fn Tableau.new(prior: Prior, exact: Solution, readings: [Reading]) -> Tableau {
  rank = prior.factor.rank()
  width = rank + prior.factor.dependent.size
  start = List.filled_by(prior.means.size, i => Row.of(prior.factor.loadings[i] + prior.doubts(i)))
  variables = List.filled_by(start.size, i => {
    if exact.variables[i].is_determined() { Row.zero(width) } else { copy start[i] }
  })

  constraints = exact.steps.map(step => step.constraint.without_overflow(prior))
  var tableau = Tableau {
    width,
    shocks: List.filled_by(rank, at => Row.of(vector.along_axis(width, at, 1.0))),
    readings: readings.map(reading => {
      weighted_sum(variables, reading.equation.weights, width).divided_by(reading.margin)
    }),
    constraints: constraints
      .map(constraint => weighted_sum(start, constraint.equation.weights, width))
      .reversed(),
    open: List.filled_by(rank, at => at),
    doubts: List.filled_by(width - rank, at => rank + at),
    variables,
  }

  for at, step in exact.steps { tableau.hold_still(constraints[at], step.source) }
  while tableau.strongest_reading() is some(next) { tableau.seat_reading(next) }
  tableau
}

// A constraint that rounding has left no entry follows from the others.
fn Tableau.hold_still(edit self, constraint: Constraint, source: Source) {
  row = @constraints.pop() else panic("each step has a constraint")
  (column, unit) = row.largest_in(if source is :freedom { @open } else { @doubts }) else return
  @exchange(column, row.divided_by(unit).solved_for(column))
  @held.push(Held { column, constraint, unit })
  @seat_large_shocks()
}

fn Tableau.seat_reading(edit self, next: Taken) {
  @exchange(next.column, @readings[next.reading].solved_for(next.column))

  // The exchange gives this too, unless one of its multipliers underflows.
  @readings[next.reading] = Row.of(vector.along_axis(@width, next.column, 1.0))
  @taken.push(next)
  @seat_large_shocks()
}

// Every other row is a sum of the shocks' rows, so this keeps its entries from growing too.
fn Tableau.seat_large_shocks(edit self) {
  while @largest_shock() is some((shock, column)) {
    @exchange(column, @shocks[shock].solved_for(column))
    @shocks[shock] = Row.of(vector.along_axis(@width, column, 1.0))
    @open.push(column)
  }
}

// Finds the shock and the free column with the largest entry, if that's over the limit.
fn Tableau.largest_shock(self) -> (Int, Int)? {
  columns = @free_columns()
  var best: (Int, Int)? = none, largest = entry_limit
  for shock, row in @shocks {
    (column, size) = row.largest_over(largest, columns) else continue
    (best, largest) = ((shock, column), size)
  }

  best
}

// Finds the largest entry that any reading has, of those that are over 1 for a shock or over the
// limit for another reading. As with exact evidence, what's within a relation's doubt isn't
// freedom, so this clears it.
fn Tableau.strongest_reading(edit self) -> Taken? {
  taken = @taken.map(each => each.column)
  var best: Taken? = none, largest = 1.0
  for reading in 0..@readings.size {
    edit row = @readings[reading]
    if row.largest_over(max(largest, entry_limit), taken) is some((column, size)) {
      (best, largest) = (Taken { column, reading }, size)
    }

    (column, size) = row.largest_in(@open) else continue
    if row.largest_in(@doubts) is some((_, doubt)) and size < doubt {
      for at in @open { row.clear(at) }
    } else if size > largest {
      (best, largest) = (Taken { column, reading }, size)
    }
  }

  best
}

// Rewrites every row, given what a column's old quantity is in terms of its new one and the others.
pub fn Tableau.exchange(edit self, column: Int, meaning: Row) {
  for edit row in @variables { row.substitute(column, meaning) }
  for edit row in @shocks { row.substitute(column, meaning) }
  for edit row in @readings { row.substitute(column, meaning) }
  for edit row in @constraints { row.substitute(column, meaning) }
  @open.retain(at => at != column)
  @doubts.retain(at => at != column)
  @taken.retain(each => each.column != column)
}

// Returns the columns that vary.
pub fn Tableau.free_columns(self) -> List<Int> { @taken.map(each => each.column) + @open }

// Some reading is of a sum that isn't fixed.
pub fn Tableau.has_news(self) -> Bool {
  columns = @free_columns()
  @readings.any(row => row.largest_in(columns) is not none)
}
