// The variables in terms of the freedom that the exact evidence leaves. Each column starts as one
// of the prior's shocks, or as a doubt. Gaussian elimination then puts each equation in a column's
// place. Unlike a projection, that leaves no rounding in the directions that are used up.
//
// A reading's sum, in margins, takes a shock's place too if it says more than that shock's prior
// does. So every column that's left has a spread of about 1, and no reading has a large entry.
import ./elimination { Source }
import ./equation { Equation }
import ./posterior { Solution }
import ./prior { Prior }
import ./reading { Reading }
import ./row { Row, weighted_sum }
import ./vector

pub data Tableau {
  width: Size,
  variables: List<Row>,
  shocks: List<Row>,
  readings: List<Row>,
  equations: List<Row>,  // Those that haven't taken a column yet.
  open: List<Int>,       // The columns that are still shocks.
  doubts: List<Int>,     // The columns that are still doubts.
  held: List<Held> = [],
  taken: List<Taken> = [],
}

// A column that's an equation's sum, as a multiple of `unit`.
pub data Held { column: Int, equation: Equation, unit: F64 }

// A column that's a reading's sum.
pub data Taken { column: Int, reading: Int }

// It follows the steps that solved the exact evidence, so that the two agree on what's still free.
pub fn Tableau.new(prior: Prior, exact: Solution, readings: [Reading]) -> Tableau {
  rank = prior.factor.rank()
  width = rank + prior.factor.dependent.size
  start = List.filled_by(prior.means.size, i => Row.of(prior.factor.loadings[i] + prior.doubts(i)))
  variables = List.filled_by(start.size, i => {
    if exact.variables[i].is_determined() { Row.zero(width) } else { copy start[i] }
  })

  equations = exact.steps.map(step => step.equation.without_overflow(prior))
  var tableau = Tableau {
    width,
    shocks: List.filled_by(rank, at => Row.of(vector.along_axis(width, at, 1.0))),
    readings: readings.map(reading => {
      weighted_sum(variables, reading.equation.weights, width).divided_by(reading.margin)
    }),
    equations: equations.map(equation => weighted_sum(start, equation.weights, width)).reversed(),
    open: List.filled_by(rank, at => at),
    doubts: List.filled_by(width - rank, at => rank + at),
    variables,
  }

  for at, step in exact.steps { tableau.hold_still(equations[at], step.source) }
  for _ in 0..tableau.open.size {
    next = tableau.strongest_reading() else break
    tableau.exchange(next.column, tableau.readings[next.reading].solved_for(next.column))

    // The exchange gives this too, unless one of its multipliers underflows.
    tableau.readings[next.reading] = Row.of(vector.along_axis(width, next.column, 1.0))
    tableau.taken.push(next)
  }

  tableau
}

// An equation that rounding has left no entry follows from the others.
fn Tableau.hold_still(edit self, equation: Equation, source: Source) {
  row = @equations.pop() else panic("each step has an equation")
  (column, unit) = row.largest_in(if source is :freedom { @open } else { @doubts }) else return
  @exchange(column, row.divided_by(unit).solved_for(column))
  @held.push(Held { column, equation, unit })
}

// Finds the largest entry that any reading has for a shock, if it's over 1. As with exact evidence,
// what's within a relation's doubt isn't freedom, so this clears it.
fn Tableau.strongest_reading(edit self) -> Taken? {
  var best: Taken? = none, largest = 1.0
  for reading in 0..@readings.size {
    edit row = @readings[reading]
    (column, size) = row.largest_in(@open) else continue
    if row.largest_in(@doubts) is some((_, doubt)) and size < doubt {
      for at in @open { row.clear(at) }
    } else if size > largest {
      (best, largest) = (Taken { column, reading }, size)
    }
  }

  best
}

// Rewrites every row, given what a column's old quantity is in terms of its new one and the others.
pub fn Tableau.exchange(edit self, column: Int, meaning: Row) {
  for edit row in @variables { row.substitute(column, meaning) }
  for edit row in @shocks { row.substitute(column, meaning) }
  for edit row in @readings { row.substitute(column, meaning) }
  for edit row in @equations { row.substitute(column, meaning) }
  @open.retain(at => at != column)
  @doubts.retain(at => at != column)
}

// Returns the columns that vary.
pub fn Tableau.free_columns(self) -> List<Int> { @taken.map(each => each.column) + @open }

// Some reading is of a sum that isn't fixed.
pub fn Tableau.has_news(self) -> Bool {
  columns = @free_columns()
  @readings.any(row => row.largest_in(columns) is not none)
}
