// The variables in terms of the freedom that the exact evidence leaves. Each column starts as one
// of the prior's shocks, or as a doubt. Gaussian elimination then puts each equation in a column's
// place. Unlike a projection, that leaves no rounding in the directions that are used up.
import ./elimination { Step }
import ./posterior { Solution }
import ./prior { Prior }
import ./row { Row, weighted_sum }
import ./vector

pub data Tableau {
  variables: List<Row>,
  shocks: List<Row>,
  equations: List<Row>,  // Those that haven't taken a column yet.
  open: List<Int>,       // The columns that are still shocks.
  doubts: List<Int>,     // The columns that are still doubts.
}

// It follows the steps that solved the exact evidence, so that the two agree on what's still free.
pub fn Tableau.new(prior: Prior, exact: Solution) -> Tableau {
  rank = prior.factor.rank()
  width = rank + prior.factor.dependent.size
  variables =
    List.filled_by(prior.means.size, i => Row.of(prior.factor.loadings[i] + prior.doubts(i)))
  var tableau = Tableau {
    shocks: List.filled_by(rank, at => Row.of(vector.along_axis(width, at, 1.0))),
    equations: exact.steps
      .map(step => weighted_sum(variables, step.equation.weights, width))
      .reversed(),
    open: List.filled_by(rank, at => at),
    doubts: List.filled_by(width - rank, at => rank + at),
    variables,
  }

  for step in exact.steps { tableau.hold_still(step) }
  for i, variable in exact.variables {
    if variable.is_determined() { tableau.variables[i] = Row.zero(width) }
  }

  tableau
}

// An equation that rounding has left no entry follows from the others.
fn Tableau.hold_still(edit self, step: Step) {
  row = @equations.pop() else panic("each step has an equation")
  (column, unit) = row.largest_in(if step.source is :freedom { @open } else { @doubts }) else return
  @exchange(column, row.divided_by(unit).solved_for(column))
}

// Rewrites every row, given what a column's old quantity is in terms of its new one and the others.
fn Tableau.exchange(edit self, column: Int, meaning: Row) {
  for edit row in @variables { row.substitute(column, meaning) }
  for edit row in @shocks { row.substitute(column, meaning) }
  for edit row in @equations { row.substitute(column, meaning) }
  @open.retain(at => at != column)
  @doubts.retain(at => at != column)
}
