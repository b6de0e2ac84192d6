// Mends the totals that rounding has broken, as it can when readings move the variables a long way.
import ../variable { Variable, means_of }
import ../vector
import ../exact/tolerance { Constraint }
import ../prior/prior { Prior }
import ./row { weighted_sum }
import ./tableau { Tableau }

// A total that follows from some constraints is no larger than their sizes together. If none has
// this share of its size, it was broken by a term that was too faint to count, and not by rounding.
const least_reach = 1e-3

// Each total that's off gets back the value that it has in the exact means.
pub fn mend_means(
  edit means: [F64],
  edit tableau: Tableau,
  totals: [Constraint],
  prior: Prior,
  exact_means: [F64],
) {
  for total in totals {
    if total.is_met_with_room(prior, means) { continue }
    held = seat_total(edit tableau, total, prior, means) else continue
    as_met = total.equation.as_met_by(exact_means, total.rounding(exact_means))
    vector.add_scaled(edit means, as_met.shortfall(means), tableau.gains_of_held(held))
  }
}

// Each total that has some spread left loses it.
pub fn mend_loadings(
  edit variables: [Variable],
  edit tableau: Tableau,
  totals: [Constraint],
  prior: Prior,
) {
  claim every at, variable in variables {
    (variable.loadings is none) == ((old variables)[at].loadings is none)
  }

  for total in totals {
    if total.is_steady(prior, variables) { continue }
    held = seat_total(edit tableau, total, prior, means_of(variables)) else continue
    drift = total.equation.loadings(prior, variables)
    for i, gain in tableau.gains_of_held(held) {
      if edit variables[i].loadings is some(loadings) {
        vector.add_scaled(edit loadings, -gain, drift)
      }
    }
  }
}

// Has a total take over a held column, so that moving it mends the total and no later move upsets
// that. A total may follow from several constraints, so it replaces the one with the most tolerance
// to spare. Returns its place among those that are held, or none if no column can mend it.
fn seat_total(edit tableau: Tableau, total: Constraint, prior: Prior, means: [F64]) -> Int? {
  row = weighted_sum(tableau.variables, total.equation.weights, tableau.width)
  reaches = tableau.held.map(held => {
    row.entries[held.column].abs() * held.constraint.size(prior, means) / held.unit
  })

  best = try reaches.find_max_by(reach => reach)
  if reaches[best] <= least_reach * total.size(prior, means) { return none }
  tableau.replace_held(best, total, row)
  best
}
