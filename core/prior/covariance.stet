// Checks a caller's covariance, and either factors it or says what's wrong with it.
import big { Integer }
import ../refusal { Combination, Refusal }
import ../vector
import ./cholesky { Factor }

pub fn checked_factor(names: [Text], covariance: [List<F64>]) -> Factor fails Refusal {
  claim if fails :impossible(combination) { shows_flaw(combination, names, covariance) }

  if covariance.size != names.size or covariance.any(row => row.size != names.size) {
    fail :wrong_size
  }

  if covariance.any(row => row.any(entry => not entry.is_finite())) { fail :not_finite }
  for i, first in names {
    for j in i + 1..names.size {
      if is_asymmetric_at(covariance, i, j) { fail :not_symmetric(first, names[j]) }
    }
  }

  cholesky.factor(covariance) catch indefinite {
    combination = confirm(names, covariance, indefinite.weights) else fail :beyond_precision
    fail :impossible(combination)
  }
}

// The two halves of a covariance are often computed separately, so they may differ by rounding.
fn is_asymmetric_at(covariance: [List<F64>], i: Int, j: Int) -> Bool {
  scale = covariance[i][i].abs().sqrt() * covariance[j][j].abs().sqrt()
  not covariance[i][j].is_near(covariance[j][i], cholesky.negligible_share * scale)
}

// Labels the combination that the factoring found, and scales its largest weight to 1. Returns none
// if its variance isn't really negative, which the factoring's own rounding could have hidden.
fn confirm(names: [Text], covariance: [List<F64>], found: [F64]) -> Combination? {
  claim if result is some(combination) { shows_flaw(combination, names, covariance) }

  largest = vector.largest_magnitude(found)
  scaled = List.filled_by(names.size, i => (copy names[i], found[i] / largest))
  if scaled.any(((_, weight)) => not weight.is_finite()) { return none }

  terms = scaled.filter(((_, weight)) => weight != 0.0)
  variance = exact_variance(terms, names, covariance)
  if variance < 0.0 { Combination { terms, variance } } else { none }
}

// The reported variance is that of the reported terms, and it's negative.
pub spec fn shows_flaw(combination: Combination, names: [Text], covariance: [List<F64>]) -> Bool {
  combination.variance < 0.0
    and identical(combination.variance, exact_variance(combination.terms, names, covariance))
}

// Rounds only once, at the end, so neither cancellation nor underflow can change the sign.
fn exact_variance(terms: [(Text, F64)], names: [Text], covariance: [List<F64>]) -> F64 {
  weights = terms.map(((name, weight)) => {
    (names.find(name) else panic("the name is unknown"), in_smallest_floats(weight))
  })

  var sum = Integer.from_int(0)
  for (i, first) in weights {
    for (j, second) in weights {
      sum = sum.add(in_smallest_floats(covariance[i][j]).mul(first).mul(second))
    }
  }

  one = Integer.from_int(1).shl(3 * fraction_bits)
  sum.divide_to_float(one) else F64(sum.sign()) * F64.infinity()
}

// Every finite float is a whole multiple of 2 to the power of minus this.
const fraction_bits = 1074

fn in_smallest_floats(value: F64) -> Integer {
  (fraction, exponent) = value.frexp()
  digits = Integer.from_float(fraction.ldexp(53)) else panic("the value isn't finite")
  digits.shl(exponent + fraction_bits).shr(53)
}
