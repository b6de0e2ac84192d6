// Evidence as a linear equation, and what it means for one to hold.
import math
import ./prior { Prior }
import ./vector

// How far an equation may miss, as a share of the size of its terms.
const tolerance = 1e-12

// Says that a weighted sum of all the variables has this value.
pub data Equation { weights: List<F64>, value: F64 }

pub fn Equation.fixing(variable_count: Size, variable: Int, value: F64) -> Equation {
  Equation { weights: vector.along_axis(variable_count, variable, 1.0), value }
}

// Returns what the weighted sum of these means lacks. It's rounded only once.
pub fn Equation.shortfall(self, means: [F64]) -> F64 {
  var excess = math.ExactSum.new()
  excess.add_dot(@weights, means)
  excess.add(-@value)
  -excess.value()
}

// Returns the size of the numbers that went into the sum, which sets the scale of its rounding.
pub fn Equation.size(self, prior: Prior, means: [F64]) -> F64 {
  var size = 0.0
  for i, weight in @weights {
    size += weight.abs() * max(max(means[i].abs(), prior.means[i].abs()), prior.spreads[i])
  }

  size
}

pub fn Equation.holds(self, prior: Prior, means: [F64]) -> Bool {
  @shortfall(means).abs() <= tolerance * @size(prior, means)
}
