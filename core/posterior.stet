// The distribution given some equations. It's worked out from the prior each time, so that rounding
// error doesn't build up from one piece of evidence to the next.
import ./elimination { Row, Step, eliminate }
import ./equation { Equation }
import ./prior { Prior }
import ./variable { Variable }
import ./vector

pub type Unsolved = inconsistent | beyond_precision

// The first pass over the steps solves the equations, and the others take out its rounding error.
const pass_count = 3

pub fn condition(prior: Prior, equations: [Equation]) -> List<Variable> fails Unsolved {
  found = eliminate(prior, equations)
  means = solve_means(prior, found.steps)
  if means.any(mean => not mean.is_finite()) { fail :beyond_precision }
  if equations.any(equation => not equation.is_in_range(prior, means)) { fail :beyond_precision }

  // An equation that had freedom to use can't contradict the others.
  if found.steps.any(step => not step.equation.holds(prior, means)) { fail :beyond_precision }
  if equations.any(equation => not equation.holds(prior, means)) { fail :inconsistent }

  List.filled_by(means.size, i => Variable {
    mean: means[i],
    loadings: if is_determined(found.rows[i]) { none } else { found.rows[i].loadings },
  })
}

fn solve_means(prior: Prior, steps: [Step]) -> List<F64> {
  var means = copy prior.means
  for _ in 0..pass_count {
    for step in steps {
      vector.add_scaled(edit means, step.equation.shortfall(means), step.gains)
    }
  }

  means
}

fn is_determined(row: Row) -> Bool { row.spread() <= row.error() }
