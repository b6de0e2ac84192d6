// Cholesky factoring with diagonal pivoting, for a covariance that may be singular or impossible.
// It works on correlations, so that no decision depends on a variable's units.
import ../vector

// A correlation, or a share of a variance, that's this close to zero is taken for rounding error.
// It's some thousands of roundings, since a covariance is usually a sum over many rows of data.
pub const negligible_share = 1e-12

pub data Factor {
  // A row for each variable and a column for each pivot. The dot product of two rows is their
  // variables' covariance.
  loadings: List<List<F64>>,
  // The variables that vary, but only as a combination of the pivots.
  dependent: List<Dependent>,
}

// `leftover` is the share of the variance that the factor leaves out. It may be negative.
pub data Dependent { variable: Int, leftover: F64 }

pub fn Factor.rank(self) -> Size { @loadings.first()?.size else 0 }

// A weight for each variable, in a combination whose variance came out negative.
pub data Indefinite { weights: List<F64> }

// What's left of a standardized variable once the pivots so far have explained what they can.
type Remainder {
  variable: Int,
  weights: List<F64>,      // The remainder as a combination of the variables.
  covariances: List<F64>,  // With each variable's remainder.
}

fn Remainder.variance(self) -> F64 { @covariances[@variable] }

// The covariance has to be square and finite, and symmetric apart from rounding.
pub fn factor(covariance: [List<F64>]) -> Factor fails Indefinite {
  check_variances(covariance)
  spreads = List.filled_by(covariance.size, i => covariance[i][i].sqrt())
  var remainders = standardize(covariance, spreads)
  var loadings = List.filled(covariance.size, List<F64>())
  loop {
    decreases remainders.size

    check_remainders(remainders)
    largest = remainders.find_max_by(remainder => remainder.variance()) else break
    if remainders[largest].variance() <= negligible_share { break }

    pivot = remainders.remove(largest)
    column = take_out_pivot(pivot, edit remainders)
    for i in 0..loadings.size { loadings[i].push(column[i] * spreads[i]) }
  }

  dependent =
    remainders.map(each => Dependent { variable: each.variable, leftover: each.variance() })
  Factor { loadings, dependent }
}

// Refuses what can't be standardized: a negative variance, or a constant that moves with something.
fn check_variances(covariance: [List<F64>]) fails Indefinite {
  for i, row in covariance {
    if row[i] < 0.0 {
      fail Indefinite { weights: vector.along_axis(row.size, i, 1.0) }
    }
  }

  for i, row in covariance {
    if row[i] > 0.0 { continue }
    other = row.find_where(entry => entry != 0.0) else continue
    other_variance = covariance[other][other]

    // With a weight of w on the other, the variance is w * (2 * row[other] + w * other_variance).
    var weights = vector.along_axis(row.size, i, 1.0)
    weights[other] = -row[other] / max(other_variance, row[other].abs())
    fail Indefinite { weights }
  }
}

// Scales each variable to a variance of 1, and leaves out the constants.
fn standardize(covariance: [List<F64>], spreads: [F64]) -> List<Remainder> {
  var remainders = List<Remainder>()
  for i, spread in spreads {
    if spread == 0.0 { continue }
    var covariances = vector.along_axis(spreads.size, i, 1.0)
    for j, other_spread in spreads {
      if j == i or other_spread == 0.0 { continue }

      // The spreads' product could underflow. A fixed order of division keeps the result symmetric.
      (larger, smaller) = (max(spread, other_spread), min(spread, other_spread))
      covariances[j] = (covariance[i][j] / larger + covariance[j][i] / larger) / smaller / 2.0
    }

    weights = vector.along_axis(spreads.size, i, 1.0 / spread)
    remainders.push(Remainder { variable: i, weights, covariances })
  }

  remainders
}

// Looks for a negative variance in each remainder, and in the sum or difference of each two. The
// pairs catch remainders that have no variance to pivot on, and yet move together.
fn check_remainders(remainders: [Remainder]) fails Indefinite {
  for at, first in remainders {
    if first.variance() < -negligible_share { fail Indefinite { weights: first.weights } }
    for second in remainders[..at] {
      between = first.covariances[second.variable]
      if (first.variance() + second.variance()) / 2.0 - between.abs() < -negligible_share {
        var weights = copy second.weights
        vector.add_scaled(edit weights, -between.sign(), first.weights)
        fail Indefinite { weights }
      }
    }
  }
}

// Takes what the pivot explains out of the others, and returns the standardized factor's column.
fn take_out_pivot(pivot: Remainder, edit others: [Remainder]) -> List<F64> {
  spread = pivot.variance().sqrt()
  var column = vector.along_axis(pivot.weights.size, pivot.variable, spread)
  for edit other in others {
    between = pivot.covariances[other.variable]
    column[other.variable] = between / spread
    slope = between / pivot.variance()
    vector.add_scaled(edit other.weights, -slope, pivot.weights)
    vector.add_scaled(edit other.covariances, -slope, pivot.covariances)
  }

  column
}
