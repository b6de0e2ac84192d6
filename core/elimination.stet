// Takes the freedom that some equations use up out of the variables' loadings. This is modified
// Gram-Schmidt with pivoting. It never forms a covariance, so no variance can round to below zero.
import math
import ./equation { Equation }
import ./prior { Prior }
import ./vector

// A generous bound on the rounding error in a row, as a share of the spreads that went into it.
const rounding_share = 1e-13

// How a variable, or a weighted sum of variables, varies. `rounding` is the spread that rounding
// error alone could have given it.
pub data Row { loadings: List<F64>, rounding: F64 }

// One equation's effect. Each variable's mean moves by its gain times the equation's shortfall.
pub data Step { equation: Equation, gains: List<F64> }

// There's a row for each variable. An equation that follows from the others has no step.
pub data Elimination { rows: List<Row>, steps: List<Step> }

type Pending { equation: Equation, row: Row, size: F64 }

pub fn eliminate(prior: Prior, equations: [Equation]) -> Elimination {
  var rows = starting_rows(prior), steps = List<Step>()
  var pending = equations.map(equation => Pending {
    equation,
    row: weighted_sum(prior, rows, equation.weights),
    size: equation.size(prior, prior.means),
  })

  while next_pivot(pending) is some(at) {
    decreases pending.size

    Pending { equation, row: pivot, .. } = pending.remove(at)
    regression = vector.reciprocal(pivot.loadings)
    var gains = List<F64>()
    for edit row in rows { gains.push(row.remove_part(pivot, regression)) }
    for edit other in pending { _ = other.row.remove_part(pivot, regression) }
    steps.push(Step { equation, gains })
  }

  Elimination { rows, steps }
}

fn starting_rows(prior: Prior) -> List<Row> {
  List.filled_by(prior.spreads.size, i => Row {
    loadings: prior.factor.loadings[i],
    rounding: rounding_share * prior.spreads[i],
  })
}

fn weighted_sum(prior: Prior, rows: [Row], weights: [F64]) -> Row {
  var sum = Row { loadings: List.filled(prior.factor.rank(), 0.0), rounding: 0.0 }
  for i, weight in weights { sum.add_scaled(weight, rows[i]) }
  sum
}

// Picks the equation whose spread stands out most from its error. That leaves the least accurate
// ones to be implied by the rest, whatever order they came in.
fn next_pivot(pending: [Pending]) -> Int? {
  var best: Int? = none, best_clarity = 0.0
  for at, candidate in pending {
    spread = candidate.row.spread()
    if spread <= candidate.row.error() { continue }
    clarity = spread / (candidate.row.error() + rounding_share * candidate.size)
    if best is none or clarity > best_clarity { (best, best_clarity) = (at, clarity) }
  }

  best
}

pub fn Row.spread(self) -> F64 { vector.length(@loadings) }

// Returns the largest spread that can't be told from none.
pub fn Row.error(self) -> F64 { @rounding }

// Subtracts the multiple of the pivot that best explains this row, and returns that multiple.
fn Row.remove_part(edit self, pivot: Row, regression: [F64]) -> F64 {
  gain = math.dot(@loadings, regression)
  @add_scaled(-gain, pivot)
  gain
}

fn Row.add_scaled(edit self, scale: F64, other: Row) {
  if scale == 0.0 { return }
  vector.add_scaled(edit @loadings, scale, other.loadings)
  @rounding = max(@rounding, scale.abs() * other.rounding)
}
