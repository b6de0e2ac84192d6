// How closely exact evidence has to hold. A stated total has no tolerance by itself, since that
// depends on which of its variables are observed. Given those, it becomes a constraint, which has.
import math
import ../equation { Equation }
import ../variable { Variable, means_of }
import ../vector
import ../prior/prior { Prior }

// A constraint's tolerance is this share of its size.
const tolerance_share = 1e-12

// A mean or an observed value adds only this share of its magnitude to a size. So it allows a miss
// of 1e-14, where adding up 60 numbers in floats can be off by 6.6e-15.
const magnitude_share = 1e-2

// A total pins its vaguest variable to the others, so that variable's starting spread counts for at
// most this many times the next largest. A correlated variable counts in full, since it has the
// covariance's rounding in it too.
const vagueness_limit = 1e9

// Evidence may use up this share of the tolerance. The rest is room for the rounding of later
// means.
const usable_share = 0.95

// A total as it was stated.
pub data Total {
  equation: Equation,
  least_size: F64 = 0.0,  // Part of a size that it once had, which a slight miss still needs.
}

// Moves the observed variables' terms into the value. The total then has to hold for exactly what
// was observed, and how vague those variables once were no longer blurs it.
pub fn Total.given(self, observed: [F64?]) -> Constraint {
  claim identical(result.least_size, @least_size)
  claim result.equation.weights.size == @equation.weights.size
  claim every at, observation in observed {
    identical(
      result.equation.weights.get(at),
      if observation is none { @equation.weights.get(at) } else { 0.0 },
    )
  }

  var weights = copy @equation.weights, known = List.filled(observed.size, 0.0), magnitude = 0.0
  for at, observation in observed {
    value = observation else continue
    known[at] = value
    magnitude += (weights[at] * value).abs()
    weights[at] = 0.0
  }

  Constraint {
    equation: Equation { weights, value: @equation.shortfall(known) },
    kind: :total,
    observed_magnitude: magnitude,
    least_size: @least_size,
  }
}

// Returns the same total, with the value that it has in these means.
pub fn Total.as_met_by(self, means: [F64]) -> Total {
  rounding = F64.epsilon() * @equation.magnitude(means)
  Total { equation: @equation.as_met_by(means, rounding), least_size: @least_size }
}

// One variable's value wasn't added up, so unlike a total's it has no rounding error.
pub type Kind = value | total

// An equation that the variables have to meet, and what its tolerance depends on.
pub type Constraint {
  pub readonly equation: Equation,
  pub readonly kind: Kind,
  observed_magnitude: F64 = 0.0,  // That of the terms that were moved into the value.
  least_size: F64 = 0.0,
}

pub fn Constraint.fixing(variable_count: Size, variable: Int, value: F64) -> Constraint {
  weights = vector.along_axis(variable_count, variable, 1.0)
  Constraint { equation: Equation { weights, value }, kind: :value }
}

// Returns how far these means may miss it. This is the tolerance that README.md describes.
pub fn Constraint.tolerance(self, prior: Prior, means: [F64]) -> F64 {
  tolerance_share * @size(prior, means)
}

// These means miss it by no more than its tolerance.
pub fn Constraint.is_met(self, prior: Prior, means: [F64]) -> Bool {
  @equation.shortfall(means).abs() <= @tolerance(prior, means)
}

// It's met, with room to spare for the rounding of later means.
pub fn Constraint.is_met_with_room(self, prior: Prior, means: [F64]) -> Bool {
  claim if result { @is_met(prior, means) }

  @equation.shortfall(means).abs() / usable_share <= @tolerance(prior, means)
}

// Its sum's spread is within its tolerance, so it's all but the same in every draw.
pub fn Constraint.is_steady(self, prior: Prior, variables: [Variable]) -> Bool {
  vector.length(@equation.loadings(prior, variables)) <= @tolerance(prior, means_of(variables))
}

pub spec fn Constraint.is_met_and_steady(self, prior: Prior, variables: [Variable]) -> Bool {
  @is_met(prior, means_of(variables)) and @is_steady(prior, variables)
}

pub fn are_met_and_steady(constraints: [Constraint], prior: Prior, variables: [Variable]) -> Bool {
  means = means_of(variables)
  constraints.all(each => each.is_met(prior, means) and each.is_steady(prior, variables))
}

// Returns the largest miss that leaves room to spare, in a constraint of this size.
pub fn usable_tolerance(size: F64) -> F64 { usable_share * tolerance_share * size }

// Returns the size of the numbers that went into the sum, which sets the scale of its rounding.
pub fn Constraint.size(self, prior: Prior, means: [F64]) -> F64 {
  spread_limit = match @kind {
    :value => F64.infinity()
    :total => vagueness_limit * @second_spread(prior)
  }

  var size = magnitude_share * @observed_magnitude
  for i, weight in @equation.weights {
    magnitude = weight.abs() * max(means[i].abs(), prior.means[i].abs())
    var spread = weight.abs() * prior.spreads[i]
    if prior.is_uncorrelated[i] { spread = min(spread, spread_limit) }
    size += max(magnitude_share * magnitude, spread)
  }

  // Means that don't meet it yet will have to be as large as its value.
  max(max(size, magnitude_share * @equation.value.abs()), @least_size)
}

// Returns the second largest of its terms' starting spreads, or 0 if there's no second term.
fn Constraint.second_spread(self, prior: Prior) -> F64 {
  var first = 0.0, second = 0.0
  for i, weight in @equation.weights {
    spread = weight.abs() * prior.spreads[i]
    second = max(second, min(first, spread))
    first = max(first, spread)
  }

  second
}

// Returns a size at which these means would meet it with room, and not much more.
pub fn Constraint.size_for_miss(self, means: [F64]) -> F64 {
  @equation.shortfall(means).abs() / (0.9 * tolerance_share)
}

// Returns the same constraint, whose tolerance is never less than it is in these means.
pub fn Constraint.keeping_tolerance(self, prior: Prior, means: [F64]) -> Constraint {
  Constraint { ..self, least_size: @size(prior, means) }
}

// Unlike its equation's magnitude, this counts the observed terms too.
fn Constraint.magnitude(self, means: [F64]) -> F64 {
  max(@observed_magnitude + @equation.magnitude_of_terms(means), @equation.value.abs())
}

// Returns how far it could miss just because its value and these means are rounded to floats.
pub fn Constraint.rounding(self, means: [F64]) -> F64 {
  match @kind {
    :value => 0.0
    :total => F64.epsilon() * @magnitude(means)
  }
}

// Returns false if a term overflows, or if its spread underflows and would pass for a constant's.
// That does no harm if the other terms are so much larger that the tolerance covers it.
pub fn Constraint.is_in_range(self, prior: Prior, means: [F64]) -> Bool {
  tolerance = @tolerance(prior, means)
  if not tolerance.is_finite() { return false }
  if tolerance >= F64.smallest_normal() { return true }

  for i, weight in @equation.weights {
    varies = weight != 0.0 and prior.spreads[i] != 0.0
    if varies and weight.abs() * prior.spreads[i] < F64.smallest_normal() { return false }
  }

  true
}

// Its tolerance is over a hundredth of its magnitude, and of some term's spread. So the rounding of
// its vague variables would bury that term.
pub fn Constraint.is_swamped(self, prior: Prior) -> Bool {
  least = 100.0 * @tolerance(prior, prior.means)
  if @magnitude(prior.means) >= least { return false }
  for i, weight in @equation.weights {
    if 0.0 < weight.abs() * prior.spreads[i] < least { return true }
  }

  false
}

// Returns the same constraint, scaled down if a term's starting spread is near overflow. A total
// can have such a term once an earlier one has pinned that variable.
pub fn Constraint.without_overflow(self, prior: Prior) -> Constraint {
  Equation { weights, value } = @equation
  if math.dot(weights.map(weight => weight.abs()), prior.spreads) < 1e295 { return self }
  scale = F64(1).ldexp(-600)
  Constraint {
    equation: Equation { weights: weights.map(weight => scale * weight), value: scale * value },
    kind: @kind,
    observed_magnitude: scale * @observed_magnitude,
  }
}
