// Checks a caller's covariance, and either factors it or says what's wrong with it.
import big { Integer }
import ./cholesky { Factor }
import ./refusal { Combination, Refusal }
import ./vector

pub fn checked_factor(names: [Text], covariance: [List<F64>]) -> Factor fails Refusal {
  if covariance.size != names.size or covariance.any(row => row.size != names.size) {
    fail :wrong_size
  }

  if covariance.any(row => row.any(entry => not entry.is_finite())) { fail :not_finite }
  for i, first in names {
    for j in i + 1..names.size {
      if is_asymmetric_at(covariance, i, j) { fail :not_symmetric(first, names[j]) }
    }
  }

  cholesky.factor(covariance) catch indefinite {
    combination = confirm(names, covariance, indefinite.weights) else fail :beyond_precision
    fail :impossible(combination)
  }
}

// The two halves of a covariance are often computed separately, so they may differ by rounding.
fn is_asymmetric_at(covariance: [List<F64>], i: Int, j: Int) -> Bool {
  scale = covariance[i][i].abs().sqrt() * covariance[j][j].abs().sqrt()
  not covariance[i][j].is_near(covariance[j][i], cholesky.negligible_share * scale)
}

// Labels the combination that the factoring found, and scales its largest weight to 1. Returns none
// if its variance isn't really negative, which the factoring's own rounding could have hidden.
fn confirm(names: [Text], covariance: [List<F64>], found: [F64]) -> Combination? {
  claim if result is some(combination) { combination.variance < 0.0 }

  largest = vector.largest_magnitude(found)
  weights = found.map(weight => weight / largest)
  if weights.any(weight => not weight.is_finite()) { return none }
  variance = exact_variance(covariance, weights)
  if not (variance < 0.0) { return none }

  terms = List.filled_by(names.size, i => (copy names[i], weights[i]))
  Combination { terms: terms.filter(((_, weight)) => weight != 0.0), variance }
}

// Rounds only once, at the end, so neither cancellation nor underflow can change the sign.
fn exact_variance(covariance: [List<F64>], weights: [F64]) -> F64 {
  whole_weights = weights.map(in_smallest_floats)
  var sum = Integer.from_int(0)
  for i, row in covariance {
    var row_sum = Integer.from_int(0)
    for j, entry in row {
      row_sum = row_sum.add(in_smallest_floats(entry).mul(whole_weights[j]))
    }

    sum = sum.add(row_sum.mul(whole_weights[i]))
  }

  one = Integer.from_int(1).shl(3 * fraction_bits)
  sum.divide_to_float(one) else F64(sum.sign()) * F64.infinity()
}

// Every finite float is a whole multiple of 2 to the power of minus this.
const fraction_bits = 1074

fn in_smallest_floats(value: F64) -> Integer {
  (fraction, exponent) = value.frexp()
  digits = Integer.from_float(fraction.ldexp(53)) else panic("the value isn't finite")
  digits.shl(exponent + fraction_bits).shr(53)
}
