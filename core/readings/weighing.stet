// Weighs the readings against what the exact evidence leaves free. That's done afresh after each
// change, and nothing flows back, so a reading has no say in the exact evidence and leaves no
// trace.
import math
import ../variable { Variable, means_of }
import ../vector
import ../exact/evidence { Evidence }
import ../exact/posterior { Solution }
import ../prior/prior { Prior }
import ./fit { Fit }
import ./mending { mend_loadings, mend_means }
import ./reading { Reading }
import ./tableau { Tableau }

// The first pass finds the means, and the others take out its rounding error.
const pass_count = 3

// The variables given everything. There's no fit if there are no readings.
pub data Weighed { variables: List<Variable>, fit: Fit? = none, residuals: List<F64> = [] }

// Whether floats can weigh a new reading accurately. One of a fixed sum has nothing to weigh.
pub fn can_weigh(prior: Prior, exact: Solution, reading: Reading) -> Bool {
  not reading.is_too_fine(prior, exact.variables)
    or not Tableau.solved(prior, exact, [copy reading]).has_news()
}

// Returns none if that's beyond precision.
pub fn weigh(prior: Prior, evidence: Evidence, exact: Solution, readings: [Reading]) -> Weighed? {
  claim if result is some(weighed) {
    keeps_determined(weighed.variables, exact.variables)
      and (weighed.fit is none) == readings.is_empty()
  }

  claim if readings.is_empty() {
    identical(result, some(Weighed { variables: exact.variables }))
  }

  claim if result is some(weighed) and not readings.is_empty() {
    evidence.has_totals_left_by(weighed.variables, exact.variables, prior)
  }

  if readings.is_empty() { return Weighed { variables: exact.variables } }
  if not readings.all(reading => reading.is_in_range(prior, exact.variables)) { return none }

  var weighed = solve(prior, evidence, exact, readings)
  for i, variable in exact.variables {
    if variable.is_determined() { weighed.variables[i] = variable }
  }

  if not is_finite(weighed, readings) { return none }
  if not evidence.has_totals_left_by(weighed.variables, exact.variables, prior) { return none }
  weighed
}

fn solve(prior: Prior, evidence: Evidence, exact: Solution, readings: [Reading]) -> Weighed {
  claim result.fit is not none and result.variables.size == exact.variables.size
  claim every at, variable in exact.variables {
    variable.loadings is none or result.variables[at].loadings is not none
  }

  var tableau = Tableau.solved(prior, exact, readings)
  fit = Fit.new(tableau)
  totals = evidence.total_constraints()
  exact_means = means_of(exact.variables)
  var means = copy exact_means, residuals = List.filled(readings.size + prior.factor.rank(), 0.0)
  for _ in 0..pass_count {
    for at, reading in readings { residuals[at] = reading.residual(means) }

    // This can change after a pass. A reading may have had a say only through the faint difference
    // between two totals, and loses it once mending has put one in the other's place.
    if not tableau.has_news() {
      return Weighed { variables: exact.variables, fit, residuals }
    }

    fit.move_to_best(edit means, edit residuals)
    mend_means(edit means, edit tableau, totals, prior, exact_means)
  }

  var variables = List.filled_by(means.size, i => Variable {
    mean: means[i],
    loadings: fit.loadings_of(i, prior.factor.rank()),
  })

  mend_loadings(edit variables, edit tableau, totals, prior)
  Weighed { variables, fit, residuals }
}

// What's determined is just as it was, and nothing else has become determined.
pub spec fn keeps_determined(moved: [Variable], exact: [Variable]) -> Bool {
  moved.size == exact.size and every at, variable in exact {
    if variable.loadings is none {
      identical(moved[at], variable)
    } else {
      moved[at].loadings is not none
    }
  }
}

// No estimate would overflow, and nor would anything in the report.
fn is_finite(weighed: Weighed, readings: [Reading]) -> Bool {
  means = means_of(weighed.variables)
  weighed.variables.all(variable => variable.mean.is_finite() and variable.spread().is_finite())
    and vector.length(weighed.residuals).is_finite()
    and readings.all(reading => math.exact_dot(reading.equation.weights, means).is_finite())
}
