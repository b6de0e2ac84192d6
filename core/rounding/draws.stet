// Rounds a model's draws, so that the exact evidence still holds in them. Throughout, `exact` has
// the variables given that evidence, and `current` has them given the readings too.
import ../samples { Samples }
import ../variable { Variable, means_of }
import ../exact/evidence { Evidence }
import ../prior/prior { Prior }
import ./grid { Decimals, Grid }
import ./rounding { Rounding }
import ./settling { settle }
import ./target { Target }

// A draw may miss a total by this many times what the means may.
const draw_factor = 10.0

// Returns the first variable whose observed value isn't a figure, if there is one.
pub fn first_too_fine(grid: Grid, evidence: Evidence) -> Int? {
  evidence.observed.find_where(observed => observed is some(value) and grid.nearest(value) != value)
}

// The determined variables are fixed at their settled figures, and each stated total is a target.
pub fn rounding_for_draws(
  grid: Grid,
  prior: Prior,
  evidence: Evidence,
  exact: [Variable],
  current: [Variable],
) -> Rounding {
  settled = settled_figures(grid, prior, evidence, exact)
  Rounding.new(grid, settled, targets_of(grid, prior, evidence, exact, current))
}

// Returns a figure for each determined variable. The readings have no say in those.
pub fn settled_figures(
  grid: Grid,
  prior: Prior,
  evidence: Evidence,
  exact: [Variable],
) -> List<F64?> {
  settle(grid, evidence.observed, targets_of(grid, prior, evidence, exact, exact), exact)
}

// Returns a target for each stated total.
pub fn targets_of(
  grid: Grid,
  prior: Prior,
  evidence: Evidence,
  exact: [Variable],
  current: [Variable],
) -> List<Target> {
  (constraints, means) = (evidence.totals_under_readings(prior, exact), means_of(current))
  List.filled_by(constraints.size, at => {
    tolerance = draw_factor * constraints[at].tolerance(prior, means)
    Target.of_total(evidence.totals[at].equation, tolerance, grid, current)
  })
}

pub spec fn are_roundings(rounded: Samples, plain: Samples, decimals: Int) -> Bool {
  checked = Decimals.of(decimals) else return false
  rounded.rows.size == plain.rows.size and every draw, row in rounded.rows {
    is_row_rounding(Grid.new(checked), row, plain.rows[draw])
  }
}

// Each value is the figure on one side of the plain one, or is a plain one that's a figure already.
pub spec fn is_row_rounding(grid: Grid, figures: [F64], row: [F64]) -> Bool {
  figures.size == row.size and every at, value in row {
    grid.is_rounding(figures[at], value)
      or (identical(figures[at], value) and grid.nearest(value) == value)
  }
}
