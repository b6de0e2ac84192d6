// A linear equation in the variables. How closely it has to hold is up to whatever has it.
import math
import ./prior/prior { Prior }
import ./variable { Variable }
import ./vector

// Says that a weighted sum of all the variables has this value.
pub data Equation { weights: List<F64>, value: F64 }

// Returns what the weighted sum of these means lacks. It's rounded only once.
pub fn Equation.shortfall(self, means: [F64]) -> F64 {
  var excess = math.ExactSum.new()
  excess.add_dot(@weights, means)
  excess.add(-@value)
  -excess.value()
}

// Returns the sum of its terms in these means, ignoring signs.
pub fn Equation.magnitude_of_terms(self, means: [F64]) -> F64 {
  math.sum_of_pairs(@weights, means, (weight, mean) => (weight * mean).abs())
}

// The same, or its value if that's larger.
pub fn Equation.magnitude(self, means: [F64]) -> F64 {
  max(@magnitude_of_terms(means), @value.abs())
}

// Returns the same sum, with the value that it has in these means. Their rounding isn't a miss, and
// mustn't outlast them.
pub fn Equation.as_met_by(self, means: [F64], rounding: F64) -> Equation {
  if @shortfall(means).abs() <= rounding { return self }
  Equation { weights: @weights, value: math.exact_dot(@weights, means) }
}

// Returns the weighted sum's loadings.
pub fn Equation.loadings(self, prior: Prior, variables: [Variable]) -> List<F64> {
  var sum = List.filled(prior.factor.rank(), 0.0)
  for i, weight in @weights {
    if weight != 0.0 and variables[i].loadings is some(loadings) {
      vector.add_scaled(edit sum, weight, loadings)
    }
  }

  sum
}
