// The variables in terms of the freedom that the exact evidence leaves. Each column starts as one
// of the prior's shocks, or as a doubt. Gaussian elimination then puts each constraint in a
// column's place. Unlike a projection, that leaves no rounding in the directions that are used up.
//
// A reading's sum, in margins, takes a shock's place too if it says more than that shock's prior
// does. So every column that's left has a spread of about 1, and no reading has a large entry.
//
// Along a chain of sums, the entries of the rows that have no column can still grow exponentially.
// So as soon as one is too large, its row takes that column. Each such exchange multiplies the
// determinant of the rows that have columns by that entry, so they can't go round in a circle.
import ../vector
import ../exact/elimination { Source }
import ../exact/posterior { Solution }
import ../exact/tolerance { Constraint }
import ../prior/prior { Prior }
import ./reading { Reading }
import ./row { Row, weighted_sum }

// The fit loses digits with the square of the largest entry. A lower limit takes more exchanges.
const entry_limit = 8.0

pub data Tableau {
  width: Size,
  variables: List<Row>,
  shocks: List<Row>,
  readings: List<Row>,
  waiting: List<Waiting>,  // The next is last.
  open: List<Int>,         // The columns that are still shocks.
  doubts: List<Int>,       // The columns that are still doubts.
  held: List<Held> = [],
  taken: List<Taken> = [],
}

// A constraint that hasn't taken a column yet.
pub data Waiting { constraint: Constraint, source: Source, row: Row }

// A column that's a constraint's sum, as a multiple of `unit`.
pub data Held { column: Int, constraint: Constraint, unit: F64 }

// A column that's a reading's sum.
pub data Taken { column: Int, reading: Int }

// Returns a tableau in which the exact evidence and the readings have taken their columns.
pub fn Tableau.solved(prior: Prior, exact: Solution, readings: [Reading]) -> Tableau {
  var tableau = Tableau.unsolved(prior, exact, readings)
  tableau.replay_evidence()
  tableau.seat_readings()
  tableau
}

// Builds the rows, while each column is still a shock or a doubt.
fn Tableau.unsolved(prior: Prior, exact: Solution, readings: [Reading]) -> Tableau {
  rank = prior.factor.rank()
  width = rank + prior.factor.dependent.size
  start = List.filled_by(prior.means.size, i => Row.of(prior.factor.loadings[i] + prior.doubts(i)))
  variables = List.filled_by(start.size, i => {
    if exact.variables[i].is_determined() { Row.zero(width) } else { copy start[i] }
  })

  var waiting = exact.steps.map(step => {
    constraint = step.constraint.without_overflow(prior)
    row = weighted_sum(start, constraint.equation.weights, width)
    Waiting { constraint, source: step.source, row }
  })

  waiting.reverse()
  Tableau {
    width,
    shocks: List.filled_by(rank, at => Row.of(vector.along_axis(width, at, 1.0))),
    readings: readings.map(reading => {
      weighted_sum(variables, reading.equation.weights, width).divided_by(reading.margin)
    }),
    waiting,
    open: List.filled_by(rank, at => at),
    doubts: List.filled_by(width - rank, at => rank + at),
    variables,
  }
}

// Follows the steps that solved the exact evidence, so that the two agree on what's still free. A
// constraint that rounding has left no entry follows from the others.
fn Tableau.replay_evidence(edit self) {
  while @waiting.pop() is some(next) {
    Waiting { constraint, source, row } = take next
    (column, unit) = row.largest_in(if source is :freedom { @open } else { @doubts }) else continue
    @exchange(column, row.divided_by(unit).solved_for(column))
    @held.push(Held { column, constraint, unit })
    @seat_large_shocks()
  }
}

// Any exchange can leave a reading within a doubt, so those are cleared before each choice.
fn Tableau.seat_readings(edit self) {
  loop {
    @clear_doubtful_readings()
    @seat_reading(@strongest_reading() else return)
  }
}

fn Tableau.seat_reading(edit self, next: Taken) {
  @exchange(next.column, @readings[next.reading].solved_for(next.column))

  // The exchange gives this too, unless one of its multipliers underflows.
  @readings[next.reading] = Row.of(vector.along_axis(@width, next.column, 1.0))
  @taken.push(next)
  @seat_large_shocks()
}

// Every other row is a sum of the shocks' rows, so this keeps its entries from growing too.
fn Tableau.seat_large_shocks(edit self) {
  while @largest_shock() is some((shock, column)) {
    @exchange(column, @shocks[shock].solved_for(column))
    @shocks[shock] = Row.of(vector.along_axis(@width, column, 1.0))
    @open.push(column)
  }
}

// Finds the shock and the free column with the largest entry, if that's over the limit.
fn Tableau.largest_shock(self) -> (Int, Int)? {
  columns = @free_columns()
  var best: (Int, Int)? = none, largest = entry_limit
  for shock, row in @shocks {
    (column, size) = row.largest_over(largest, columns) else continue
    (best, largest) = ((shock, column), size)
  }

  best
}

// As with exact evidence, what's within a relation's doubt isn't freedom.
fn Tableau.clear_doubtful_readings(edit self) {
  for edit row in @readings {
    (_, doubt) = row.largest_in(@doubts) else continue
    stands_out = @open.any(at => row.entries[at].abs() >= doubt)
    if not stands_out and row.largest_in(@open) is not none {
      for at in @open { row.clear(at) }
    }
  }
}

// Finds the largest entry that any reading has, of those that are over 1 for a shock or over the
// limit for another reading.
fn Tableau.strongest_reading(self) -> Taken? {
  taken = @taken.map(each => each.column)
  var best: Taken? = none, largest = 1.0
  for reading, row in @readings {
    if row.largest_over(max(largest, entry_limit), taken) is some((column, size)) {
      (best, largest) = (Taken { column, reading }, size)
    }

    if row.largest_over(largest, @open) is some((column, size)) {
      (best, largest) = (Taken { column, reading }, size)
    }
  }

  best
}

// Puts a total, whose row this is, in the place of one of the held constraints.
pub fn Tableau.replace_held(edit self, at: Int, take total: Constraint, row: Row) {
  column = @held[at].column
  @exchange(column, row.solved_for(column))
  @held[at] = Held { column, constraint: total, unit: 1.0 }
}

// Returns how far each variable moves if a held constraint's column moves by 1.
pub fn Tableau.gains_of_held(self, at: Int) -> List<F64> {
  @variables.map(row => row.entries[@held[at].column])
}

// Rewrites every row, given what a column's old quantity is in terms of its new one and the others.
fn Tableau.exchange(edit self, column: Int, meaning: Row) {
  for edit row in @variables { row.substitute(column, meaning) }
  for edit row in @shocks { row.substitute(column, meaning) }
  for edit row in @readings { row.substitute(column, meaning) }
  for edit each in @waiting { each.row.substitute(column, meaning) }
  @open.retain(at => at != column)
  @doubts.retain(at => at != column)
  @taken.retain(each => each.column != column)
}

// Returns the columns that vary.
pub fn Tableau.free_columns(self) -> List<Int> { @taken.map(each => each.column) + @open }

// Some reading is of a sum that isn't fixed.
pub fn Tableau.has_news(self) -> Bool {
  columns = @free_columns()
  @readings.any(row => row.largest_in(columns) is not none)
}
