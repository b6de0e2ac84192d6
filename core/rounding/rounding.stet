// Rounds one row at a time, so that some targets are met.
import ../samples { Samples }
import ../vector
import ./grid { Grid }
import ./listing { moves_by_listing }
import ./moves { Goal, Moves }
import ./nesting { masked, terms_of }
import ./search { moves_by_search }
import ./simple { scale_of, whole_weights }
import ./target { Target }

// What stays the same from one row to the next.
pub type Rounding {
  grid: Grid,
  fixed: List<F64?>,  // The figures of the variables that may not move.
  plans: List<Plan>,
}

// How the moves that meet a target are found.
type Method =
  | listing       // Its weights are simple, and it shares no variable. This never misses an answer.
  | whole_search  // Its weights are whole numbers. It's searched for along with the others.
  | search        // So is any other target. The search may give up.

// The weights are the target's on the variables that aren't fixed, divided by `scale`.
type Plan { target: Target, method: Method, weights: List<F64>, scale: F64 }

pub fn Rounding.new(grid: Grid, take fixed: List<F64?>, targets: [Target]) -> Rounding {
  is_shared = List.filled_by(fixed.size, at => {
    fixed[at] is none and targets.count(target => target.equation.weights[at] != 0.0) > 1
  })

  plans = targets.map(target => Plan.new(target, fixed, is_shared))
  Rounding { grid, fixed, plans }
}

fn Plan.new(take target: Target, fixed: [F64?], is_shared: [Bool]) -> Plan {
  movable = masked(target.equation.weights, at => fixed[at] is none)
  terms = terms_of(movable)
  if not terms.any(at => is_shared[at]) and whole_weights(movable) is some(wholes) {
    return Plan { target, method: :listing, scale: scale_of(movable, wholes), weights: wholes }
  }

  // The search wants a largest weight of 1.
  scale = if terms.is_empty() { 1.0 } else { vector.largest_magnitude(movable) }
  weights = movable.map(weight => weight / scale)
  is_whole = weights.all(weight => weight == weight.round())
  Plan { target, method: if is_whole { :whole_search } else { :search }, weights, scale }
}

// Says what the target needs of the moves.
fn Plan.goal(self, figures: [F64], directions: [F64], grid: Grid) -> Goal {
  weights = List.filled_by(@weights.size, at => @weights[at] * directions[at])
  var goal = @target.goal(figures, grid, weights, @scale)

  // The search is only sure to be quick if the ends of a whole sum's range are whole too.
  if @method is :listing | :whole_search {
    (goal.low, goal.high) = (goal.low.ceil(), goal.high.floor())
  }

  goal
}

// Returns none if any row can't be rounded.
pub fn Rounding.round_all(self, take plain: Samples) -> Samples? {
  claim if @plans.is_empty() { result is not none }
  claim if result is some(rounded) {
    rounded.names == (old plain).names
      and rounded.rows.size == (old plain).rows.size
      and every at, figures in rounded.rows { @allows(figures, (old plain).rows[at]) }
  }

  var rows = List<List<F64>>()
  for row in take plain.rows { rows.push(try @round(row)) }
  Samples { names: take plain.names, rows }
}

// Each value goes to its nearest figure, unless that misses a target. Then some go to the figure on
// their other side. Returns none if it finds no figures that meet every target.
fn Rounding.round(self, row: [F64]) -> List<F64>? {
  claim if @plans.is_empty() { result is not none }
  claim if result is some(figures) { figures.size == row.size and @allows(figures, row) }

  figures = @nearest(row)
  if @is_met_by(figures) { return figures }
  moves = @possible_moves(row, figures)
  @make_moves(figures, moves)
}

pub fn Rounding.nearest(self, row: [F64]) -> List<F64> {
  List.filled_by(row.size, at => @fixed[at] else @grid.nearest(row[at]))
}

pub fn Rounding.possible_moves(self, row: [F64], nearest: [F64]) -> Moves {
  Moves.new(row, nearest, List.filled_by(row.size, at => {
    @fixed[at] else @grid.next_nearest(row[at]) else nearest[at]
  }))
}

// Returns the figures after some cheap moves that meet every target, or none if it finds none.
pub fn Rounding.make_moves(self, take nearest: List<F64>, moves: Moves) -> List<F64>? {
  var figures = take nearest
  for at in try @choose_moves(figures, moves) { figures[at] = moves.destinations[at] }
  if @is_met_by(figures) { figures } else { none }
}

fn Rounding.choose_moves(self, figures: [F64], moves: Moves) -> List<Int>? {
  var chosen = List<Int>(), searched = List<Goal>()
  for plan in @plans {
    goal = plan.goal(figures, moves.directions, @grid)
    match plan.method {
      :listing => chosen += try moves_by_listing(moves.costs, goal)
      :whole_search | :search => searched.push(goal)
    }
  }

  chosen + try moves_by_search(moves.costs, searched)
}

pub fn Rounding.is_met_by(self, figures: [F64]) -> Bool {
  @plans.all(plan => plan.target.is_met_by(figures))
}

// The figures meet every target. Each is its variable's fixed one, or else is beside its value.
spec fn Rounding.allows(self, figures: [F64], row: [F64]) -> Bool {
  @is_met_by(figures) and every at, figure in figures {
    if @fixed[at] is some(kept) {
      identical(figure, kept)
    } else {
      @grid.is_rounding(figure, row[at])
    }
  }
}
