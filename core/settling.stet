// Chooses the figures of the determined variables. They mustn't vary, so that's done once, from the
// means, and has to leave the free variables able to make up each total in any draw.
import math
import ./equation { Equation }
import ./grid { Grid }
import ./rounding { Rounding, Target }
import ./variable { Variable, means_of }
import ./vector

// In the means, moving a free variable costs next to nothing, since its figure isn't kept.
const free_price = 1e-3

// Free variables can always make up a difference of less than a unit in a plain sum.
const units_made_up = 0.999

// Returns a figure for each variable that's determined.
pub fn settle(
  grid: Grid,
  observed: [F64?],
  targets: [Target],
  variables: [Variable],
) -> List<F64?> {
  claim result.size == variables.size and every at, variable in variables {
    if result[at] is some(figure) {
      variable.is_determined()
        and if observed[at] is some(value) {
          identical(figure, value)
        } else {
          grid.is_rounding(figure, variable.mean)
        }
    } else {
      not variable.is_determined()
    }
  }

  figures = rounded_means(grid, observed, targets, variables)
    else variables.map(variable => grid.nearest(variable.mean))

  List.filled_by(variables.size, at => {
    if variables[at].is_determined() { some(observed[at] else figures[at]) } else { none }
  })
}

// Returns none if there's nothing to choose, or if no figures were found.
fn rounded_means(
  grid: Grid,
  observed: [F64?],
  targets: [Target],
  variables: [Variable],
) -> List<F64>? {
  if not variables.any(each => each.is_determined() and grid.next_nearest(each.mean) is not none) {
    return none
  }

  means = means_of(variables)
  prices = variables.map(variable => if variable.is_determined() { 1.0 } else { free_price })
  parts = determined_parts(targets, variables).map(weights => Target {
    allowance: units_made_up * grid.unit * vector.largest_magnitude(weights),
    total: Equation { value: math.exact_dot(weights, means), weights },
  })

  Rounding.new(grid, observed, targets + parts).round(means, prices)
    else Rounding.new(grid, observed, targets).round(means, prices)
}

// Returns the weights of each total's determined terms, and of each group of them that are in just
// the same totals. Where one total is inside another, the rest of the outer one is such a group.
fn determined_parts(targets: [Target], variables: [Variable]) -> List<List<F64>> {
  parts = targets.map(target => {
    masked(target.total.weights, at => variables[at].is_determined())
  })

  places = List.filled_by(variables.size, at => parts.map(part => part[at] != 0.0))
  var groups = List<List<F64>>()
  for at, place in places {
    if not places[..at].has(place) and place.find(true) is some(first) {
      groups.push(masked(parts[first], other => places[other] == place))
    }
  }

  parts + groups
}

fn masked(weights: [F64], is_kept: fn(Int) -> Bool) -> List<F64> {
  List.filled_by(weights.size, at => if is_kept(at) { weights[at] } else { 0.0 })
}
