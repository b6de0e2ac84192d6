// The distribution of a tableau's free columns. Each shock is a standard normal, and so is each
// reading's error in margins, so this is a least squares problem. The tableau has made it well
// conditioned, however far apart the spreads and margins are.
import math
import ../vector
import ./row { Row, weighted_sum }
import ./tableau { Tableau }

pub type Fit {
  variables: List<Row>,
  rows: List<List<F64>>,  // One for each reading, and then one for each shock.
  taken_by: List<Int>,    // The reading that each of the first columns stands for.
  root: List<List<F64>>,  // The lower Cholesky factor of the columns' inverse covariance.
}

pub fn Fit.new(tableau: Tableau) -> Fit {
  columns = tableau.free_columns()
  rows = tableau.readings.map(row => row.entries_at(columns))
    + tableau.shocks.map(row => row.entries_at(columns))
  Fit {
    variables: tableau.variables.map(row => row.at(columns)),
    taken_by: tableau.taken.map(each => each.reading),
    root: root_of_products(rows, columns.size),
    rows,
  }
}

// Moves the means to where the residuals' sum of squares is least. A residual is what a row lacks.
pub fn Fit.move_to_best(self, edit means: [F64], edit residuals: [F64]) {
  move = solve_upper(@root, solve_lower(@root, @combined_rows(residuals)))
  for i, row in @variables { means[i] += math.dot(row.entries, move) }
  for at, row in @rows { residuals[at] -= math.dot(row, move) }
}

fn Fit.combined_rows(self, weights: [F64]) -> List<F64> {
  var sum = List.filled(@root.size, 0.0)
  for at, row in @rows { vector.add_scaled(edit sum, weights[at], row) }
  sum
}

// The shocks that are used up have loadings of 0.
pub fn Fit.loadings_of(self, variable: Int, shock_count: Size) -> List<F64> {
  var loadings = @loadings(@variables[variable].entries)
  loadings.grow_to(shock_count, 0.0)
  loadings
}

// Returns the spread of a weighted sum of the variables.
pub fn Fit.spread(self, weights: [F64]) -> F64 {
  vector.length(@loadings(weighted_sum(@variables, weights, @root.size).entries))
}

// Returns how far a reading is from what everything else says of its sum, in spreads of that gap.
// That's the same as its residual, in spreads of that residual.
pub fn Fit.surprise(self, reading: Int, residuals: [F64]) -> F64 {
  column = @taken_by.find(reading) else return residuals[reading] / @residual_spread(@rows[reading])

  // A reading with a column of its own may be met so closely that its residual is all rounding. But
  // it's balanced by the residuals of the other rows in that column, so they stand in for it.
  var others = @rows.map(row => -row[column])
  others[reading] = 0.0
  length = vector.length(others)
  weights = others.map(entry => entry / length)
  math.dot(weights, residuals) / @residual_spread(@combined_rows(weights))
}

// Each row's error has a variance of 1, and the fit takes up part of that.
fn Fit.residual_spread(self, row: [F64]) -> F64 {
  loadings = @loadings(row)
  (1.0 - math.dot(loadings, loadings)).sqrt()
}

// Turns a weighted sum of the columns into one of independent standard normal shocks.
fn Fit.loadings(self, entries: [F64]) -> List<F64> { solve_lower(@root, entries) }

// Factors the sum of each row times its transpose. Each column has a row that's 1 there and 0
// elsewhere, so no pivot is under 1.
fn root_of_products(rows: [List<F64>], width: Size) -> List<List<F64>> {
  var root = List<List<F64>>()
  for column in 0..width {
    var products = List.filled(column + 1, 0.0)
    for row in rows {
      if row[column] != 0.0 {
        vector.add_scaled(edit products, row[column], row[..column + 1])
      }
    }

    var line = solve_lower(root, products[..column])
    line.push((products[column] - math.dot(line, line)).sqrt())
    root.push(line)
  }

  root
}

fn solve_lower(triangle: [List<F64>], values: [F64]) -> List<F64> {
  var solved = copy values
  for at, line in triangle {
    solved[at] = (solved[at] - math.dot(line[..at], solved[..at])) / line[at]
  }

  solved
}

// Solves with the triangle's transpose.
fn solve_upper(triangle: [List<F64>], values: [F64]) -> List<F64> {
  var solved = copy values
  for at, line in reverse triangle {
    solved[at] /= line[at]
    vector.add_scaled(edit solved[..at], -solved[at], line[..at])
  }

  solved
}

expect solve_upper([[2.0], [1.0, 3.0]], [4.0, 6.0]) == [1.0, 2.0]
expect root_of_products([[2.0, 1.0], [0.0, 3.0]], 2) == [[2.0], [1.0, 3.0]]
