// A slow model to compare the package with: the textbook formulas for conditioning, in exact
// fractions. It has no factor and no tolerance, and shares no code with the package.
import big { Integer }

// The means and covariances are numerators, over one denominator.
pub type Exact { means: List<Integer>, covariances: List<List<Integer>>, denominator: Integer }

pub fn Exact.new(means: [Int], covariance: [List<Int>]) -> Exact {
  Exact {
    means: means.map(Integer.from_int),
    covariances: covariance.map(row => row.map(Integer.from_int)),
    denominator: Integer.from_int(1),
  }
}

pub fn Exact.mean(self, i: Int) -> F64 { @to_float(@means[i]) }
pub fn Exact.covariance(self, i: Int, j: Int) -> F64 { @to_float(@covariances[i][j]) }
pub fn Exact.is_determined(self, i: Int) -> Bool { @covariances[i][i].is_zero() }

pub fn Exact.knows_total(self, weights: [Int]) -> Bool {
  weighted(@covariances.map(row => weighted(row, weights)), weights).is_zero()
}

// Given a total t, E[x] gains Cov(x, t) (t - E[t]) / Var(t), and Cov(x, y) loses
// Cov(x, t) Cov(y, t) / Var(t). The old denominator always cancels (Bareiss, 1968).
pub fn Exact.observe(edit self, weights: [Int], total: Int) {
  with_total = @covariances.map(row => weighted(row, weights))
  variance = weighted(with_total, weights)
  surprise = @denominator.mul_int(total).sub(weighted(@means, weights))
  if variance.is_zero() {
    expect surprise.is_zero()
    return
  }

  for i, first in with_total {
    @means[i] = @cancel(@means[i].mul(variance).add(first.mul(surprise)))
    for j, second in with_total {
      @covariances[i][j] = @cancel(@covariances[i][j].mul(variance).sub(first.mul(second)))
    }
  }

  @denominator = variance
}

fn Exact.cancel(self, numerator: Integer) -> Integer {
  division = numerator.div_rem_truncated(@denominator) else panic("the denominator is 0")
  expect division.remainder.is_zero()
  division.quotient
}

fn Exact.to_float(self, numerator: Integer) -> F64 {
  numerator.divide_to_float(@denominator) else panic("the fraction doesn't fit in a float")
}

fn weighted(values: [Integer], weights: [Int]) -> Integer {
  var sum = Integer.from_int(0)
  for i, value in values { sum = sum.add(value.mul_int(weights[i])) }
  sum
}
