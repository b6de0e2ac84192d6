// The distribution before any evidence.
import ../variable { Variable }
import ../vector
import ./cholesky { Dependent, Factor }

pub data Prior { means: List<F64>, spreads: List<F64>, is_uncorrelated: List<Bool>, factor: Factor }

pub fn Prior.new(means: [F64], covariance: [List<F64>], take factor: Factor) -> Prior {
  Prior {
    means,
    spreads: factor.loadings.map(row => vector.length(row)),
    is_uncorrelated: covariance.map(row => row.count(entry => entry != 0.0) <= 1),
    factor,
  }
}

// Returns the smallest part of a variable's spread that the covariance can tell from rounding
// error.
pub fn Prior.resolution(self, variable: Int) -> F64 {
  F64(cholesky.negligible_share).sqrt() * @spreads[variable]
}

// Returns a bound on the spread that a dependent variable may have of its own. That's what the
// factor left out, and what one rounding of its variance could hide, with a margin.
fn Prior.doubt(self, dependent: Dependent) -> F64 {
  2.0 * (dependent.leftover.abs() + F64.epsilon()).sqrt() * @spreads[dependent.variable]
}

// Returns a variable's share in each dependent variable's doubt.
pub fn Prior.doubts(self, variable: Int) -> List<F64> {
  @factor.dependent.map(each => if each.variable == variable { @doubt(each) } else { 0.0 })
}

pub fn Prior.variables(self) -> List<Variable> {
  List.filled_by(@means.size, i => Variable {
    mean: @means[i],
    loadings: if @spreads[i] == 0.0 { none } else { @factor.loadings[i] },
  })
}
