// A weighted sum that a row's figures have to come near. It says whether they do, and what's
// lacking if they don't.
import math
import ../equation { Equation }
import ../variable { Variable }
import ./grid { Grid }
import ./moves { Goal }
import ./simple { Simple }

// A sum in floats is trusted within this share of the tolerance. The rest covers its own rounding.
const safe_share = 0.9

// This many units cover the rounding in scaling a simple total's shortfall.
const exact_room = 1e-10

pub type Target {
  pub readonly equation: Equation,
  pub readonly tolerance: F64,
  simple: Simple?,  // If it has this, it has to add up exactly too.
}

// A stated total has to hold to its tolerance, and exactly if it's simple.
pub fn Target.of_total(
  take total: Equation,
  tolerance: F64,
  grid: Grid,
  variables: [Variable],
) -> Target {
  Target { simple: Simple.of(total, grid, variables), equation: total, tolerance }
}

// Any other sum only has to come within this distance of its value.
pub fn Target.near(take sum: Equation, distance: F64) -> Target {
  Target { equation: sum, tolerance: distance, simple: none }
}

pub fn Target.is_met_by(self, figures: [F64]) -> Bool {
  if @simple is some(simple) and not simple.is_met_by(figures) { return false }
  @rough_shortfall(figures).abs() <= safe_share * @tolerance
    or @equation.shortfall(figures).abs() <= @tolerance
}

// Says what these figures need of the moves. Each move adds its weight to the sum, in units times
// `scale`.
pub fn Target.goal(self, figures: [F64], grid: Grid, take weights: List<F64>, scale: F64) -> Goal {
  if @simple is some(simple) and simple.shortfall(figures) is some(steps) {
    return Goal.around(weights, steps * (simple.scale / scale), exact_room)
  }

  needed = @rough_shortfall(figures) / scale / grid.unit
  Goal.around(weights, needed, safe_share * @tolerance / scale / grid.unit)
}

// Exact sums would take most of a rounded draw's time.
fn Target.rough_shortfall(self, figures: [F64]) -> F64 {
  shortfall = @equation.value - math.dot(@equation.weights, figures)
  if shortfall.is_finite() { shortfall } else { @equation.shortfall(figures) }
}
