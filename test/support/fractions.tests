// A slow model to compare the package with: the textbook formulas for conditioning, in exact
// fractions. It has no factor and no tolerance, and shares no code with the package.
import big { Integer }

// All the Integers are numerators, over one denominator.
pub type Exact {
  means: List<Integer>,
  covariances: List<List<Integer>>,
  totals: List<List<Int>> = [],  // The weights of each total that it has been told.
  gains: List<List<Integer>>,    // How far each variable's mean moves with each of those totals.
  denominator: Integer,
}

// A weighted sum, split into a multiple of each total so far, and the weights that are left over.
pub data Split { multiples: List<F64>, rest: List<F64> }

pub fn Exact.new(means: [Int], covariance: [List<Int>]) -> Exact {
  Exact {
    means: means.map(Integer.from_int),
    covariances: covariance.map(row => row.map(Integer.from_int)),
    gains: means.map(_ => List<Integer>()),
    denominator: Integer.from_int(1),
  }
}

pub fn Exact.mean(self, i: Int) -> F64 { @to_float(@means[i]) }
pub fn Exact.covariance(self, i: Int, j: Int) -> F64 { @to_float(@covariances[i][j]) }
pub fn Exact.spread(self, i: Int) -> F64 { @covariance(i, i).sqrt() }
pub fn Exact.is_determined(self, i: Int) -> Bool { @covariances[i][i].is_zero() }

pub fn Exact.mean_of(self, weights: [Int]) -> F64 { @to_float(weighted(@means, weights)) }

pub fn Exact.spread_of(self, weights: [Int]) -> F64 {
  @to_float(weighted(@covariances.map(row => weighted(row, weights)), weights)).sqrt()
}

pub fn Exact.knows_total(self, weights: [Int]) -> Bool {
  weighted(@covariances.map(row => weighted(row, weights)), weights).is_zero()
}

// The rest is independent of the totals. If the sum is known, it's a relation in the covariance.
pub fn Exact.split(self, weights: [Int]) -> Split {
  multiples = @multiples(weights)
  rest = List.filled_by(weights.size, i => {
    @denominator.mul_int(weights[i]).sub(weighted(multiples, @totals.map(total => total[i])))
  })

  Split {
    multiples: multiples.map(each => @to_float(each)),
    rest: rest.map(each => @to_float(each)),
  }
}

fn Exact.multiples(self, weights: [Int]) -> List<Integer> {
  List.filled_by(@totals.size, at => weighted(@gains.map(row => row[at]), weights))
}

// Given a total t, E[x] gains Cov(x, t) (t - E[t]) / Var(t), and Cov(x, y) loses
// Cov(x, t) Cov(y, t) / Var(t). The old denominator always cancels (Bareiss, 1968). A reading's
// error adds to Var(t), and to nothing else.
pub fn Exact.observe(edit self, weights: [Int], total: Int, margin: Int = 0) {
  with_total = @covariances.map(row => weighted(row, weights))
  variance = weighted(with_total, weights).add(@denominator.mul_int(margin).mul_int(margin))
  surprise = @denominator.mul_int(total).sub(weighted(@means, weights))
  multiples = @multiples(weights)
  @totals.push(weights)
  if variance.is_zero() {
    expect surprise.is_zero()
    for edit row in @gains { row.push(Integer.from_int(0)) }
    return
  }

  for i, first in with_total {
    @means[i] = @cancel(@means[i].mul(variance).add(first.mul(surprise)))
    for j, second in with_total {
      @covariances[i][j] = @cancel(@covariances[i][j].mul(variance).sub(first.mul(second)))
    }

    for at, multiple in multiples {
      @gains[i][at] = @cancel(@gains[i][at].mul(variance).sub(first.mul(multiple)))
    }

    @gains[i].push(first)
  }

  @denominator = variance
}

fn Exact.cancel(self, numerator: Integer) -> Integer {
  division = numerator.div_rem_truncated(@denominator) else panic("the denominator is 0")
  expect division.remainder.is_zero()
  division.quotient
}

fn Exact.to_float(self, numerator: Integer) -> F64 {
  numerator.divide_to_float(@denominator) else panic("the fraction doesn't fit in a float")
}

fn weighted(values: [Integer], weights: [Int]) -> Integer {
  var sum = Integer.from_int(0)
  for i, value in values { sum = sum.add(value.mul_int(weights[i])) }
  sum
}
