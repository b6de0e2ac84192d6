// Chooses the figures of the determined variables. They mustn't vary, so that's done once, from the
// means given the exact evidence, and has to leave the free variables able to make up each total in
// any draw.
import math
import ../equation { Equation }
import ../variable { Variable, means_of }
import ../vector
import ./grid { Grid }
import ./nesting { clusters, masked, nested_groups, terms_of }
import ./rounding { Rounding }
import ./target { Target }

// In the means, moving a free variable costs next to nothing, since its figure isn't kept.
const free_price = 1e-3

// Free variables can always make up a difference of less than a unit in a plain sum.
const units_made_up = 0.999

// Returns a figure for each variable that's determined.
pub fn settle(
  grid: Grid,
  observed: [F64?],
  targets: [Target],
  variables: [Variable],
) -> List<F64?> {
  claim result.size == variables.size and every at, variable in variables {
    if result[at] is some(figure) {
      variable.is_determined()
        and if observed[at] is some(value) {
          identical(figure, value)
        } else {
          grid.is_rounding(figure, variable.mean)
        }
    } else {
      not variable.is_determined()
    }
  }

  moves = determined_moves(grid, observed, targets, variables)
  List.filled_by(variables.size, at => {
    mean = variables[at].mean
    other = if moves.has(at) { grid.next_nearest(mean) } else { none }
    if variables[at].is_determined() {
      some(observed[at] else other else grid.nearest(mean))
    } else {
      none
    }
  })
}

// Returns the variables that go to the figure on their other side. Totals that aren't linked by a
// variable that could move have no say in each other's figures.
fn determined_moves(
  grid: Grid,
  observed: [F64?],
  targets: [Target],
  variables: [Variable],
) -> List<Int> {
  can_move =
    variables.map(each => not each.is_determined() or grid.next_nearest(each.mean) is not none)
  sums = targets.map(target => masked(target.equation.weights, at => can_move[at]))
  var moves = List<Int>()
  for cluster in clusters(sums) {
    if not cluster.any(at => variables[at].is_determined()) { continue }
    if nested_groups(sums.filter(sum => cluster.any(at => sum[at] != 0.0))) is some(groups) {
      for group in groups { moves += moves_in_group(grid, group, variables) }
    } else {
      own = targets.filter(target => cluster.any(at => target.equation.weights[at] != 0.0))
      figures = figures_for_other_totals(grid, observed, own, variables) else continue
      moves += cluster.filter(at => figures[at] != grid.nearest(variables[at].mean))
    }
  }

  moves
}

// A group of nested sums has a whole number of units, and its free variables can always make up
// less than one. So a determined variable moves for each whole unit that's left, closest to a tie
// first.
fn moves_in_group(grid: Grid, group: [F64], variables: [Variable]) -> List<Int> {
  terms = terms_of(group)
  determined = terms.filter(at => variables[at].is_determined())
  gaps = List.filled_by(group.size, at => {
    group[at].sign() * grid.in_units(variables[at].mean - grid.nearest(variables[at].mean))
  })

  // Floats can round a whole unit down. With no free variables, what's left is always whole.
  size = math.sum_of(determined, at => grid.in_units(variables[at].mean.abs()))
  slack = if determined.size == terms.size {
    0.5
  } else {
    (2.0 * F64.epsilon() * size).clamp(1e-9, 0.1)
  }

  left = math.sum_of(determined, at => gaps[at])
  count = (left.abs() + slack).floor().to_int() else panic("each gap is under a unit")
  determined.sorted_by(at => -left.sign() * gaps[at]).first_items(count)
}

// For other totals there's no such rule, so this rounds the means, and keeps the determined terms
// near their sums if it can. Returns none if no figures were found.
fn figures_for_other_totals(
  grid: Grid,
  observed: [F64?],
  targets: [Target],
  variables: [Variable],
) -> List<F64>? {
  means = means_of(variables)
  parts = determined_parts(targets, variables).map(weights => {
    sum = Equation { weights, value: math.exact_dot(weights, means) }
    Target.near(sum, units_made_up * grid.unit * vector.largest_magnitude(weights))
  })

  round_means(Rounding.new(grid, observed, targets + parts), variables)
    else round_means(Rounding.new(grid, observed, targets), variables)
}

// Rounds the means as a draw would be, except that free variables move first.
fn round_means(rounding: Rounding, variables: [Variable]) -> List<F64>? {
  means = means_of(variables)
  figures = rounding.nearest(means)
  if rounding.is_met_by(figures) { return figures }

  var moves = rounding.possible_moves(means, figures)
  for at, variable in variables {
    if not variable.is_determined() { moves.costs[at] *= free_price }
  }

  rounding.make_moves(figures, moves)
}

// Returns the weights of each total's determined terms, and of each group of them that are in just
// the same totals. Where one total is inside another, the rest of the outer one is such a group.
fn determined_parts(targets: [Target], variables: [Variable]) -> List<List<F64>> {
  parts = targets.map(target => {
    masked(target.equation.weights, at => variables[at].is_determined())
  })

  places = List.filled_by(variables.size, at => parts.map(part => part[at] != 0.0))
  var groups = List<List<F64>>()
  for at, place in places {
    if not places[..at].has(place) and place.find(true) is some(first) {
      groups.push(masked(parts[first], other => places[other] == place))
    }
  }

  parts + groups
}
