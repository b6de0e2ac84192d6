// The distribution given some constraints. It's worked out from the prior each time, so that
// rounding error doesn't build up from one piece of evidence to the next.
import ../variable { Variable, means_of }
import ../vector
import ../prior/prior { Prior }
import ./elimination { Elimination, Exposure, Source, Step, eliminate }
import ./tolerance { Constraint }

pub type Unsolved = inconsistent | beyond_precision

// The first pass over the steps solves the constraints, and the others take out its rounding error.
const pass_count = 3

// How many standard deviations a doubt may move to meet a constraint.
const doubt_limit = 5.0

// Whether a relation that only the covariance implies may be missed, to meet the constraints.
pub type Slack = allowed | used_up

// The variables, and the steps that gave them their loadings.
pub data Solution { variables: List<Variable>, steps: List<Step> = [] }

pub fn condition(prior: Prior, constraints: [Constraint], slack: Slack) -> Solution fails Unsolved {
  claim if succeeds { result.variables.size == prior.means.size }
  claim if succeeds {
    every constraint in constraints { constraint.is_met_and_steady(prior, result.variables) }
  }

  found = eliminate(prior, constraints, prior.factor.rank())
  means = solve_means(prior, found.steps, slack)
  if means.any(mean => not mean.is_finite()) { fail :beyond_precision }
  if constraints.any(constraint => not constraint.is_in_range(prior, means)) {
    fail :beyond_precision
  }

  // A constraint that had freedom to use can't contradict the others.
  if found.steps.any(
    step => step.source is :freedom and not step.constraint.is_met_with_room(prior, means)
  ) {
    fail :beyond_precision
  }

  if constraints.any(constraint => not constraint.is_met_with_room(prior, means)) {
    fail :inconsistent
  }

  (held, steps) = hold_determined(prior, constraints, found, means)
  prove identical(means_of(held), means)
  if not has_finite_spreads(held) { fail :beyond_precision }
  if keeps_spreads(found, held) and are_steady(constraints, prior, held) {
    return Solution { variables: held, steps }
  }

  left_free = leave_free(prior, found, means)
  prove identical(means_of(left_free), means)
  if not has_finite_spreads(left_free) { fail :beyond_precision }
  if not are_steady(constraints, prior, left_free) { fail :beyond_precision }
  Solution { variables: left_free, steps: found.steps }
}

fn has_finite_spreads(variables: [Variable]) -> Bool {
  variables.all(variable => variable.spread().is_finite())
}

fn are_steady(constraints: [Constraint], prior: Prior, variables: [Variable]) -> Bool {
  constraints.all(constraint => constraint.is_steady(prior, variables))
}

fn solve_means(prior: Prior, steps: [Step], slack: Slack) -> List<F64> fails Unsolved {
  limit = if slack is :allowed { doubt_limit } else { 0.0 }
  var means = copy prior.means, moved = List.filled(steps.size, 0.0)
  for _ in 0..pass_count {
    for at, step in steps {
      wanted = step.constraint.equation.shortfall(means)

      // With no slack to spare, chasing one total's rounding could tip another over its limit. The
      // value was rounded once more when the observations were moved into it.
      if slack is :used_up and wanted.abs() <= 1.5 * step.constraint.rounding(means) { continue }
      move = allowed_move(step.source, wanted, moved[at], limit)
      vector.add_scaled(edit means, move / step.unit, step.gains)
      vector.add_scaled(edit moved[..at], move / step.unit, step.drags)
      moved[at] += move
    }
  }

  // No pass is left to pull back a doubt that the last one dragged past its limit.
  for at, step in steps {
    :doubt(spread) = step.source else continue
    excess = moved[at].abs() - limit * spread
    if excess > step.constraint.tolerance(prior, means) { fail :inconsistent }
  }

  means
}

// A doubt stops at its limit, or is pulled back there if a later step dragged it further. Its
// constraint is then judged by what it still lacks.
fn allowed_move(source: Source, wanted: F64, so_far: F64, limit: F64) -> F64 {
  match source {
    :freedom => wanted
    :doubt(spread) => (so_far + wanted).clamp(-limit * spread, limit * spread) - so_far
  }
}

// Decides which variables are determined. Such a variable's exposure still has some error in it,
// which the other terms in its totals offset. Dropping just that exposure would break those totals,
// so they're all found again with the variable held still, which mustn't use up any more freedom.
fn hold_determined(
  prior: Prior,
  constraints: [Constraint],
  found: Elimination,
  means: [F64],
) -> (List<Variable>, List<Step>) {
  freedom_used = found.steps.count(step => step.source is :freedom)
  var latest = copy found, extended = copy constraints, free = List.filled_by(means.size, i => i)
  loop {
    decreases free.size

    still_free = free.filter(i => not is_determined(latest.exposures[i], prior.resolution(i)))
    if still_free.size == free.size { break }
    for i in free {
      if not still_free.has(i) { extended.push(Constraint.fixing(means.size, i, means[i])) }
    }

    free = still_free
    latest = eliminate(prior, extended, freedom_used)
  }

  variables = List.filled_by(means.size, i => Variable {
    mean: means[i],
    loadings: if free.has(i) { latest.exposures[i].loadings } else { none },
  })

  (variables, take latest.steps)
}

// Faint evidence magnifies an exposure's error, so that alone could freeze a variable that's free.
fn is_determined(exposure: Exposure, resolution: F64) -> Bool {
  exposure.spread() <= min(exposure.loading_error(), resolution)
}

// Holding some still should only take out error, and not change a spread by much more.
fn keeps_spreads(found: Elimination, held: [Variable]) -> Bool {
  for i, exposure in found.exposures {
    if (held[i].spread() - exposure.spread()).abs() > doubt_limit * exposure.error() {
      return false
    }
  }

  true
}

// What looks like error in a large variable can be a small one's real freedom, and then holding it
// still does harm. So this only calls a variable determined if it's too steady to affect a total.
fn leave_free(prior: Prior, found: Elimination, means: [F64]) -> List<Variable> {
  List.filled_by(means.size, i => {
    exposure = found.exposures[i]
    is_free =
      exposure.spread() > min(exposure.rounding, elimination.rounding_share * prior.spreads[i])
    Variable { mean: means[i], loadings: if is_free { exposure.loadings } else { none } }
  })
}
