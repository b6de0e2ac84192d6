// Rounds whole draws, so that the exact evidence still holds in them.
import math
import ../equation { Equation }
import ../samples { Samples }
import ../variable { Variable, means_of }
import ../vector
import ../exact/evidence { Evidence }
import ../prior/prior { Prior }
import ./grid { Decimals, Grid }
import ./listing { moves_by_listing }
import ./moves { Goal, Moves }
import ./search { moves_by_search }
import ./simple { Ratio, Simple }

// A draw may miss a total by this many times what the means may.
const draw_factor = 10.0

// A sum in floats is trusted within this share of that. The rest covers the sum's own rounding.
const safe_share = 0.9

// This many units cover the rounding in scaling a simple total's shortfall.
const exact_room = 1e-10

// A stated total, and how far a draw may miss it. A simple one has to add up exactly too.
pub data Target { total: Equation, tolerance: F64, simple: Simple? = none }

pub fn Target.new(
  take total: Equation,
  tolerance: F64,
  grid: Grid,
  variables: [Variable],
) -> Target {
  Target { simple: Simple.of(total, grid, variables), total, tolerance }
}

pub fn Target.is_met_by(self, row: [F64]) -> Bool {
  if @simple is some(simple) and not simple.is_met_by(row) { return false }
  @rough_shortfall(row).abs() <= safe_share * @tolerance
    or @total.shortfall(row).abs() <= @tolerance
}

// Returns what the figures lack and how far off they may be, in units times this weight.
fn Target.gap(self, figures: [F64], grid: Grid, weight: F64) -> (F64, F64) {
  if @simple is some(simple) and simple.shortfall(figures) is some(steps) {
    return (steps * (simple.scale / weight), exact_room)
  }

  (@rough_shortfall(figures) / weight / grid.unit, safe_share * @tolerance / weight / grid.unit)
}

// Exact sums would take most of a rounded draw's time.
fn Target.rough_shortfall(self, row: [F64]) -> F64 {
  shortfall = @total.value - math.dot(@total.weights, row)
  if shortfall.is_finite() { shortfall } else { @total.shortfall(row) }
}

// `exact` has the variables given the evidence, and `current` has them given the readings too.
pub fn targets_of(
  grid: Grid,
  evidence: Evidence,
  prior: Prior,
  exact: [Variable],
  current: [Variable],
) -> List<Target> {
  (constraints, means) = (evidence.totals_under_readings(prior, exact), means_of(current))
  List.filled_by(constraints.size, at => {
    tolerance = draw_factor * constraints[at].tolerance(prior, means)
    Target.new(evidence.totals[at].equation, tolerance, grid, current)
  })
}

pub type Rounding {
  grid: Grid,
  fixed: List<F64?>,  // The figures of the variables that have the same one in every draw.
  targets: List<Target>,
  scaled: List<Scaled>,  // One for each target.
}

// A total's weights on the variables that aren't fixed, divided by `scale`. A total is lone if
// those are simple and no other total has any of those variables. Then they're made whole numbers,
// and otherwise the largest is made 1.
data Scaled { weights: List<F64>, scale: F64, is_whole: Bool, is_lone: Bool }

fn Scaled.new(left: [F64], is_shared: Bool) -> Scaled {
  if not is_shared and Ratio.of(left) is some(ratio) {
    return Scaled { weights: ratio.wholes, scale: ratio.scale, is_whole: true, is_lone: true }
  }

  scale = if left.all(weight => weight == 0.0) { 1.0 } else { vector.largest_magnitude(left) }
  weights = left.map(weight => weight / scale)
  Scaled {
    scale,
    is_whole: weights.all(weight => weight == weight.round()),
    is_lone: false,
    weights,
  }
}

pub fn Rounding.new(grid: Grid, take fixed: List<F64?>, take targets: List<Target>) -> Rounding {
  lefts = targets.map(target => {
    List.filled_by(fixed.size, at => if fixed[at] is none { target.total.weights[at] } else { 0.0 })
  })

  shared =
    List.filled_by(fixed.size, at => at).filter(at => lefts.count(left => left[at] != 0.0) > 1)
  scaled = lefts.map(left => Scaled.new(left, shared.any(at => left[at] != 0.0)))
  Rounding { grid, fixed, targets, scaled }
}

// Each value goes to its nearest figure, unless that breaks a total. Then some go to the figure on
// their other side. Returns none if it finds no figures that meet every total.
pub fn Rounding.round(self, row: [F64]) -> List<F64>? {
  claim if @targets.is_empty() { result is not none }
  claim if result is some(figures) {
    figures.size == row.size and @is_met_by(figures) and every at, figure in figures {
      if @fixed[at] is some(kept) {
        identical(figure, kept)
      } else {
        @grid.is_rounding(figure, row[at])
      }
    }
  }

  figures = @nearest(row)
  if @is_met_by(figures) { return figures }
  moves = @possible_moves(row, figures)
  @make_moves(figures, moves)
}

pub fn Rounding.nearest(self, row: [F64]) -> List<F64> {
  List.filled_by(row.size, at => @fixed[at] else @grid.nearest(row[at]))
}

pub fn Rounding.possible_moves(self, row: [F64], nearest: [F64]) -> Moves {
  Moves.new(row, nearest, List.filled_by(row.size, at => {
    @fixed[at] else @grid.next_nearest(row[at]) else nearest[at]
  }))
}

// Returns the figures after some cheap moves that meet every target, or none if it finds none.
pub fn Rounding.make_moves(self, take nearest: List<F64>, moves: Moves) -> List<F64>? {
  var figures = take nearest
  for at in try @choose_moves(figures, moves) { figures[at] = moves.destinations[at] }
  if @is_met_by(figures) { figures } else { none }
}

// The totals that aren't lone take a search, which may give up.
fn Rounding.choose_moves(self, figures: [F64], moves: Moves) -> List<Int>? {
  var chosen = List<Int>(), searched = List<Goal>()
  for at, scaled in @scaled {
    goal = @goal(at, figures, moves.directions)
    if scaled.is_lone {
      chosen += try moves_by_listing(moves.costs, goal)
    } else {
      searched.push(goal)
    }
  }

  chosen + try moves_by_search(moves.costs, searched)
}

pub fn Rounding.is_met_by(self, figures: [F64]) -> Bool {
  @targets.all(target => target.is_met_by(figures))
}

// Says what a total needs of the moves, in units. Each takes one figure a unit in its direction.
fn Rounding.goal(self, at: Int, figures: [F64], directions: [F64]) -> Goal {
  Scaled { weights, scale, is_whole, .. } = @scaled[at]
  (needed, room) = @targets[at].gap(figures, @grid, scale)

  // The search is only sure to be quick if the ends of a whole sum's range are whole too.
  Goal {
    weights: List.filled_by(weights.size, i => weights[i] * directions[i]),
    low: if is_whole { (needed - room).ceil() } else { needed - room },
    high: if is_whole { (needed + room).floor() } else { needed + room },
  }
}

pub spec fn are_roundings(rounded: Samples, plain: Samples, decimals: Int) -> Bool {
  checked = Decimals.of(decimals) else return false
  rounded.rows.size == plain.rows.size and every draw, row in rounded.rows {
    is_row_rounding(Grid.new(checked), row, plain.rows[draw])
  }
}

// Each value is the figure on one side of the plain one, or is a plain one that's a figure already.
pub spec fn is_row_rounding(grid: Grid, figures: [F64], row: [F64]) -> Bool {
  figures.size == row.size and every at, value in row {
    grid.is_rounding(figures[at], value)
      or (identical(figures[at], value) and grid.nearest(value) == value)
  }
}
