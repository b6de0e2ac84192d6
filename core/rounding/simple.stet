// A simple total has weights that, ignoring signs, are in the ratio of whole numbers up to 10. Its
// figures add up to a whole number of steps, so it can be held exactly.
import math
import ../equation { Equation }
import ../variable { Variable }
import ../vector
import ./grid { Grid }

pub const largest_whole = 10

// Weights such as 1.2 and 1 / 3 are rounded, and may have been worked out from others that were.
const weight_slack = 8.0 * F64.epsilon()

// With figures of up to this many units together, floats tell a step from their own rounding.
const exact_limit = 1e13

// Returns the smallest whole numbers that are in the ratio of these weights, or none if the weights
// aren't simple or are all 0.
pub fn whole_weights(weights: [F64]) -> List<F64>? {
  largest = vector.largest_magnitude(weights)
  if largest == 0.0 { return none }

  for top in 1..=largest_whole {
    if weights.all(weight => weight == 0.0 or is_whole(weight / largest * F64(top))) {
      return weights.map(weight => (weight / largest * F64(top)).round())
    }
  }

  none
}

// Each weight is its whole number times this.
pub fn scale_of(weights: [F64], wholes: [F64]) -> F64 {
  vector.largest_magnitude(weights) / vector.largest_magnitude(wholes)
}

fn is_whole(weight: F64) -> Bool {
  (weight - weight.round()).abs() < weight_slack * weight.abs()
}

// A step is `scale` times a unit of the last place.
pub type Simple {
  grid: Grid,
  terms: List<(Int, F64)>,  // Each variable that's in it, and its whole weight.
  pub readonly scale: F64,
  steps: F64,  // Its value. If that isn't whole, no figures add up to it.
}

// Returns none if the total isn't simple.
pub fn Simple.of(total: Equation, grid: Grid, variables: [Variable]) -> Simple? {
  wholes = try whole_weights(total.weights)
  scale = scale_of(total.weights, wholes)
  terms = List.filled_by(wholes.size, at => (at, wholes[at])).filter(((_, whole)) => whole != 0.0)
  size = math.sum_of(terms, ((at, whole)) => {
    whole.abs() * grid.in_units(variables[at].mean.abs() + variables[at].spread())
  })

  steps = grid.in_units(total.value / scale)
  is_meant = (steps - steps.round()).abs() <= float_rounding(size, terms.size)
  Simple { grid, terms, scale, steps: if is_meant { steps.round() } else { steps } }
}

// Returns how many steps off a value may be, if it was worked out in floats from figures of this
// size. Adding up its own terms sets the limit, but a longer calculation is forgiven while it's off
// by next to nothing. A tenth of a step never is, since that's one more digit.
fn float_rounding(size: F64, term_count: Size) -> F64 {
  adding_up = 0.5 * F64.epsilon() * F64(term_count + 6) * size
  min(adding_up.clamp(1e-6, 0.09), 1e-12 * size)
}

// Figures that are past the limit needn't add up exactly.
pub fn Simple.is_met_by(self, figures: [F64]) -> Bool {
  (lacking, size) = @add_up(figures)
  lacking == 0.0 or size >= exact_limit
}

// Returns the steps that these figures lack, unless they'd be past the limit however they moved.
pub fn Simple.shortfall(self, figures: [F64]) -> F64? {
  (lacking, size) = @add_up(figures)
  if size < exact_limit + F64(@terms.size) { lacking } else { none }
}

// Returns the steps that the figures lack, and their units added up without signs.
fn Simple.add_up(self, figures: [F64]) -> (F64, F64) {
  var sum = 0.0, size = 0.0
  for (at, whole) in @terms {
    units = @grid.in_units(figures[at]).round()
    sum += whole * units
    size += units.abs()
  }

  (@steps - sum, size)
}

expect whole_weights([1.0, -1.2, 0.0]) == some([5.0, -6.0, 0.0])
expect whole_weights([0.1, 0.1 + 0.2, 1.0]) == some([1.0, 3.0, 10.0])
expect whole_weights([1.0, 1.1]) is none
expect whole_weights([1.0, 1.0 + 1e-14]) is none
expect whole_weights([1e200, 1e-200]) is none
