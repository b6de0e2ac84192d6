// The distribution of a tableau's free columns. Each shock is a standard normal, so this is a least
// squares problem. The tableau has made it well conditioned, however far apart the spreads are.
import math
import ./posterior { Solution }
import ./prior { Prior }
import ./row { Row, weighted_sum }
import ./tableau { Tableau }
import ./vector

pub type Fit {
  variables: List<Row>,
  root: List<List<F64>>,  // The lower Cholesky factor of the columns' inverse covariance.
}

pub fn Fit.new(prior: Prior, exact: Solution) -> Fit {
  tableau = Tableau.new(prior, exact)
  rows = tableau.shocks.map(row => row.at(tableau.open).entries)
  Fit {
    variables: tableau.variables.map(row => row.at(tableau.open)),
    root: root_of_products(rows, tableau.open.size),
  }
}

// Returns the spread of a weighted sum of the variables.
pub fn Fit.spread(self, weights: [F64]) -> F64 {
  vector.length(@loadings(weighted_sum(@variables, weights, @root.size).entries))
}

// Turns a weighted sum of the columns into one of independent standard normal shocks.
fn Fit.loadings(self, entries: [F64]) -> List<F64> { solve_lower(@root, entries) }

// Factors the sum of each row times its transpose. Each column has a row that's 1 there and 0
// elsewhere, so no pivot is under 1.
fn root_of_products(rows: [List<F64>], width: Size) -> List<List<F64>> {
  var root = List<List<F64>>()
  for column in 0..width {
    var products = List.filled(column + 1, 0.0)
    for row in rows {
      if row[column] != 0.0 {
        vector.add_scaled(edit products, row[column], row[..column + 1])
      }
    }

    var line = solve_lower(root, products[..column])
    line.push((products[column] - math.dot(line, line)).sqrt())
    root.push(line)
  }

  root
}

fn solve_lower(triangle: [List<F64>], values: [F64]) -> List<F64> {
  var solved = copy values
  for at, line in triangle {
    solved[at] = (solved[at] - math.dot(line[..at], solved[..at])) / line[at]
  }

  solved
}

expect root_of_products([[2.0, 1.0], [0.0, 3.0]], 2) == [[2.0], [1.0, 3.0]]
