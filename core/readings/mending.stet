// Mends the totals that rounding has broken, as it can when readings move the variables a long way.
import ../variable { Variable, means_of }
import ../vector
import ../exact/tolerance { Constraint }
import ../prior/prior { Prior }
import ./row { weighted_sum }
import ./tableau { Held, Tableau }

// A total that follows from some constraints is no larger than their sizes together. If none has
// this share of its size, it was broken by a term that was too faint to count, and not by rounding.
const least_reach = 1e-3

// Each total that's off gets back the value that it has in the exact means.
pub fn mend_means(
  edit means: [F64],
  edit tableau: Tableau,
  totals: [Constraint],
  prior: Prior,
  exact_means: [F64],
) {
  for total in totals {
    if total.is_met_with_room(prior, means) { continue }
    gains = gains_for(total, edit tableau, prior, means) else continue
    as_met = total.equation.as_met_by(exact_means, total.rounding(exact_means))
    vector.add_scaled(edit means, as_met.shortfall(means), gains)
  }
}

// Each total that has some spread left loses it.
pub fn mend_loadings(
  edit variables: [Variable],
  edit tableau: Tableau,
  totals: [Constraint],
  prior: Prior,
) {
  claim every at, variable in variables {
    (variable.loadings is none) == ((old variables)[at].loadings is none)
  }

  for total in totals {
    if total.is_steady(prior, variables) { continue }
    gains = gains_for(total, edit tableau, prior, means_of(variables)) else continue
    drift = total.equation.loadings(prior, variables)
    for i, gain in gains {
      if edit variables[i].loadings is some(loadings) {
        vector.add_scaled(edit loadings, -gain, drift)
      }
    }
  }
}

// Returns a move of one exact constraint's column that adds 1 to a total. A total may follow from
// several, so this uses the one with the most tolerance to spare. The total then takes over that
// column, so that no later move upsets it.
fn gains_for(total: Constraint, edit tableau: Tableau, prior: Prior, means: [F64]) -> List<F64>? {
  row = weighted_sum(tableau.variables, total.equation.weights, tableau.width)
  reaches = tableau.held.map(held => {
    row.entries[held.column].abs() * held.constraint.size(prior, means) / held.unit
  })

  best = try reaches.find_max_by(reach => reach)
  if reaches[best] <= least_reach * total.size(prior, means) { return none }

  column = tableau.held[best].column
  tableau.exchange(column, row.solved_for(column))
  tableau.held[best] = Held { column, constraint: total, unit: 1.0 }
  tableau.variables.map(each => each.entries[column])
}
