// Evidence as a linear equation, and what it means for one to hold.
import math
import ./prior/prior { Prior }
import ./variable { Variable, means_of }
import ./vector

// How far an equation may miss, as a share of the size of its terms.
pub const tolerance = 1e-12

// A mean or an observed value adds only this share of its magnitude to a size. So it allows a miss
// of 1e-14, where adding up 60 numbers in floats can be off by 6.6e-15.
const magnitude_share = 1e-2

// A total pins its vaguest variable to the others, so that variable's starting spread counts for at
// most this many times the next largest. A correlated variable counts in full, since it has the
// covariance's rounding in it too.
const vagueness_limit = 1e9

// Evidence may use up this share of the tolerance. The rest is for the rounding of later means.
pub const usable_share = 0.95

// Says that a weighted sum of all the variables has this value.
pub data Equation {
  weights: List<F64>,
  value: F64,
  known_size: F64 = 0.0,   // The size of the terms that have been moved into the value.
  least_size: F64 = 0.0,   // Part of a size that it once had, which a slight miss still needs.
  is_exact: Bool = false,  // The value wasn't added up, so it has no rounding error.
}

pub fn Equation.fixing(variable_count: Size, variable: Int, value: F64) -> Equation {
  Equation { weights: vector.along_axis(variable_count, variable, 1.0), value, is_exact: true }
}

// It has nothing but weights and a value.
pub spec fn Equation.is_as_stated(self) -> Bool {
  identical(self, Equation { weights: @weights, value: @value })
}

// Returns the same sum, with the value that it has in these means. Their rounding isn't a miss, and
// mustn't outlast them.
pub fn Equation.as_met_by(self, means: [F64]) -> Equation {
  if @shortfall(means).abs() <= @rounding(means) { return self }
  Equation { ..self, value: math.exact_dot(@weights, means) }
}

// Returns the same equation, scaled down if a term's starting spread is near overflow. A total can
// have such a term once an earlier one has pinned that variable.
pub fn Equation.without_overflow(self, prior: Prior) -> Equation {
  if math.dot(@weights.map(weight => weight.abs()), prior.spreads) < 1e295 { return self }
  scale = F64(1).ldexp(-600)
  weights = @weights.map(weight => scale * weight)
  Equation { weights, value: scale * @value, known_size: scale * @known_size, is_exact: @is_exact }
}

// Moves the observed variables' terms into the value. The equation then has to hold for exactly
// what was observed, and how vague those variables once were no longer blurs it.
pub fn Equation.substituting(self, observed: [F64?]) -> Equation {
  claim identical(result.least_size, @least_size)
  claim result.weights.size == @weights.size and every at, observation in observed {
    identical(result.weights.get(at), if observation is none { @weights.get(at) } else { 0.0 })
  }

  var weights = copy @weights, known = List.filled(observed.size, 0.0), known_size = @known_size
  for at, observation in observed {
    value = observation else continue
    known[at] = value
    known_size += (weights[at] * value).abs()
    weights[at] = 0.0
  }

  Equation { weights, value: @shortfall(known), known_size, least_size: @least_size }
}

// Returns the same equation, whose size is never less than it is in these means.
pub fn Equation.keeping_size(self, prior: Prior, means: [F64]) -> Equation {
  Equation { ..self, least_size: @size(prior, means) }
}

// Returns what the weighted sum of these means lacks. It's rounded only once.
pub fn Equation.shortfall(self, means: [F64]) -> F64 {
  var excess = math.ExactSum.new()
  excess.add_dot(@weights, means)
  excess.add(-@value)
  -excess.value()
}

// Returns the size of the numbers that went into the sum, which sets the scale of its rounding.
pub fn Equation.size(self, prior: Prior, means: [F64]) -> F64 {
  spread_limit = if @is_exact { F64.infinity() } else { vagueness_limit * @second_spread(prior) }
  var size = magnitude_share * @known_size
  for i, weight in @weights {
    magnitude = weight.abs() * max(means[i].abs(), prior.means[i].abs())
    var spread = weight.abs() * prior.spreads[i]
    if prior.is_uncorrelated[i] { spread = min(spread, spread_limit) }
    size += max(magnitude_share * magnitude, spread)
  }

  // Means that don't meet it yet will have to be as large as its value.
  max(max(size, magnitude_share * @value.abs()), @least_size)
}

// Returns the second largest of its terms' starting spreads, or 0 if there's no second term.
fn Equation.second_spread(self, prior: Prior) -> F64 {
  var first = 0.0, second = 0.0
  for i, weight in @weights {
    spread = weight.abs() * prior.spreads[i]
    second = max(second, min(first, spread))
    first = max(first, spread)
  }

  second
}

// Returns the sum of its terms in these means, ignoring signs, or its value if that's larger.
pub fn Equation.magnitude(self, means: [F64]) -> F64 {
  terms = math.sum_of_pairs(@weights, means, (weight, mean) => (weight * mean).abs())
  max(@known_size + terms, @value.abs())
}

// Returns how far it could miss just because its value and these means are rounded to floats.
pub fn Equation.rounding(self, means: [F64]) -> F64 {
  if @is_exact { 0.0 } else { F64.epsilon() * @magnitude(means) }
}

// Returns false if a term overflows, or if its spread underflows and would pass for a constant's.
// That does no harm if the other terms are so much larger that the allowance covers it.
pub fn Equation.is_in_range(self, prior: Prior, means: [F64]) -> Bool {
  allowance = @allowance(prior, means)
  if not allowance.is_finite() { return false }
  if allowance >= F64.smallest_normal() { return true }

  for i, weight in @weights {
    varies = weight != 0.0 and prior.spreads[i] != 0.0
    if varies and weight.abs() * prior.spreads[i] < F64.smallest_normal() { return false }
  }

  true
}

// Its allowance is over a hundredth of its magnitude, and of some term's spread. So the rounding of
// its vague variables would bury that term.
pub fn Equation.is_swamped(self, prior: Prior) -> Bool {
  least = 100.0 * @allowance(prior, prior.means)
  if @magnitude(prior.means) >= least { return false }
  for i, weight in @weights {
    if 0.0 < weight.abs() * prior.spreads[i] < least { return true }
  }

  false
}

// Returns how far the equation may miss.
pub fn Equation.allowance(self, prior: Prior, means: [F64]) -> F64 {
  tolerance * @size(prior, means)
}

pub fn Equation.holds(self, prior: Prior, means: [F64]) -> Bool {
  @shortfall(means).abs() <= @allowance(prior, means)
}

// It holds, with room to spare for the rounding of later means.
pub fn Equation.agrees(self, prior: Prior, means: [F64]) -> Bool {
  claim if result { @holds(prior, means) }

  @shortfall(means).abs() / usable_share <= @allowance(prior, means)
}

// Returns a size at which it would agree with these means, and not much more.
pub fn Equation.size_for_miss(self, means: [F64]) -> F64 {
  @shortfall(means).abs() / (0.9 * tolerance)
}

// Returns the weighted sum's loadings.
pub fn Equation.loadings(self, prior: Prior, variables: [Variable]) -> List<F64> {
  var sum = List.filled(prior.factor.rank(), 0.0)
  for i, weight in @weights {
    if weight != 0.0 and variables[i].loadings is some(loadings) {
      vector.add_scaled(edit sum, weight, loadings)
    }
  }

  sum
}

// The weighted sum's spread is within the tolerance, so it's all but the same in every draw.
pub fn Equation.is_steady(self, prior: Prior, variables: [Variable]) -> Bool {
  vector.length(@loadings(prior, variables)) <= @allowance(prior, means_of(variables))
}

pub spec fn Equation.is_met_by(self, prior: Prior, variables: [Variable]) -> Bool {
  @holds(prior, means_of(variables)) and @is_steady(prior, variables)
}
