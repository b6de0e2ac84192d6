import big { Integer }
import math
import random

const pair: List<Text> = ["a", "b"]

// Each variable is named by its position.
fn refusal_of(covariance: [List<F64>]) -> Refusal? {
  names = List.filled_by(covariance.size, i => "{i}")
  _ = checked_factor(names, covariance) catch reason { return reason }
  none
}

fn expect_impossible(covariance: [List<F64>]) {
  some(:impossible(combination)) = refusal_of(covariance) else panic("it wasn't called impossible")
  expect_shows_flaw(combination, covariance)
}

// Works out the variance of the reported terms in fractions, sharing no code with the package.
fn expect_shows_flaw(combination: Combination, covariance: [List<F64>]) {
  var sum = Fraction.new(0.0)
  for (first, first_weight) in combination.terms {
    for (second, second_weight) in combination.terms {
      entry = Fraction.new(covariance[position(first)][position(second)])
      sum = sum.plus(entry.times(Fraction.new(first_weight)).times(Fraction.new(second_weight)))
    }
  }

  expect sum.numerator.sign() == -1
  rounded = sum.numerator.divide_to_float(Integer.from_int(1).shl(sum.halvings))
  expect combination.variance == (rounded else -F64.infinity())
  expect combination.terms.all(((_, weight)) => 0.0 < weight.abs() <= 1.0)
  expect combination.terms.any(((_, weight)) => weight.abs() == 1.0)
}

// Its denominator is a power of two.
type Fraction { numerator: Integer, halvings: Size }

fn Fraction.new(value: F64) -> Fraction {
  var whole = value, halvings = 0
  while whole != whole.floor() { (whole, halvings) = (2.0 * whole, halvings + 1) }
  Fraction { numerator: Integer.from_float(whole) else panic("it isn't finite"), halvings }
}

fn Fraction.times(self, other: Fraction) -> Fraction {
  Fraction { numerator: @numerator.mul(other.numerator), halvings: @halvings + other.halvings }
}

fn Fraction.plus(self, other: Fraction) -> Fraction {
  halvings = max(@halvings, other.halvings)
  numerator =
    @numerator.shl(halvings - @halvings).add(other.numerator.shl(halvings - other.halvings))
  Fraction { numerator, halvings }
}

fn position(name: Str) -> Int { name.to_int() else panic("the name isn't a position") }

test "a malformed covariance is refused" {
  expect checked_factor(pair, [[1.0, 0.0]]) fails :wrong_size
  expect checked_factor(pair, [[1.0, 0.0], [0.0]]) fails :wrong_size
  expect checked_factor(pair, [[1.0, 0.0], [0.0, F64.nan()]]) fails :not_finite
  expect checked_factor(pair, [[1.0, 0.0], [0.5, 1.0]]) fails :not_symmetric("a", "b")
}

test "rounding makes a covariance neither asymmetric nor impossible" {
  expect refusal_of([[1.0, 0.1 + 0.2], [0.3, 1.0]]) is none
  expect refusal_of([[0.3, 0.1 + 0.2], [0.1 + 0.2, 0.3]]) is none
  expect_impossible([[1.0, 1.0 + 1e-11], [1.0 + 1e-11, 1.0]])
}

type Count = Int where 2 <= it <= 40

test "the halves may differ by 1e-12 in a correlation, anywhere and in any units" (
  seed: u32,
  size: Count,
) {
  var rng = random.new(seed)
  names = List.filled_by(size, i => "{i}")
  typical = rng.between(-100, 100)
  units = List.filled_by(size, _ => F64(10).powi(typical + rng.between(-20, 20)))
  var covariance = List.filled_by(size, i => vector.along_axis(size, i, units[i] * units[i]))
  [i, j] = rng.sample(List.filled_by(size, at => at), 2) else panic("there are two")
  scale = each(-1.0, 1.0) * units[i] * units[j]

  covariance[i][j] = 1.1e-12 * scale
  expect refusal_of(covariance) == :not_symmetric(names[min(i, j)], names[max(i, j)])

  // The other half is 0, and the two are averaged.
  covariance[i][j] = 0.9e-12 * scale
  loadings = checked_factor(names, covariance).loadings
  expect (math.dot(loadings[i], loadings[j]) / scale).is_near(0.45e-12, 1e-15)
}

test "a constant's covariances have no room to differ" {
  expect checked_factor(pair, [[0.0, 1e-30], [0.0, 1e30]]) fails :not_symmetric("a", "b")
}

test "the refusal names only the variables that take part" {
  reason = refusal_of([[5.0, 0.0, 0.0], [0.0, 1.0, 3.0], [0.0, 3.0, 4.0]]) else panic("accepted")
  expect "{reason}" == "the covariance is impossible: 1 * 1 + -0.5 * 2 would have a variance of -1"
}

// A symmetric matrix is a covariance exactly when none of its principal minors is negative.
test "every small 3 by 3 matrix is judged as its minors say" {
  for code in 0..5.pow(6) {
    [a, b, c] = [0, 1, 2].map(place => F64(code / 5.pow(place) % 5 - 1)) else panic("three")
    [x, y, z] = [3, 4, 5].map(place => F64(code / 5.pow(place) % 5 - 2)) else panic("three")
    determinant = a * b * c + 2.0 * x * y * z - a * z * z - b * y * y - c * x * x
    minors = [a, b, c, a * b - x * x, a * c - y * y, b * c - z * z, determinant]
    covariance: List<List<F64>> = [[a, x, y], [x, b, z], [y, z, c]]
    if minors.all(minor => minor >= 0.0) {
      expect refusal_of(covariance) is none
    } else {
      expect_impossible(covariance)
    }
  }
}

// Of n variables, each two can have a correlation of -1 / (n - 1), and no less.
test "a slight flaw that takes every variable to show is found, in any units" (seed: u32) {
  var rng = random.new(seed)
  units = List.filled_by(rng.between(3, 60), _ => F64(10).powi(rng.between(-100, 100)))
  correlation = -(1.0 + 1e-9) / F64(units.size - 1)
  expect_impossible(List.filled_by(units.size, i => {
    List.filled_by(units.size, j => units[i] * units[j] * (if i == j { 1.0 } else { correlation }))
  }))
}

test "a flaw whose variance is too small for a float is still refused" {
  expect checked_factor(pair, [[0.0, 1e-200], [1e-200, 1.0]]) fails :beyond_precision
}

// Products of such numbers underflow, and this matrix was once called impossible.
test "a singular covariance is accepted even where its entries are the smallest floats" {
  unit = F64.from_bits(1) * each(1.0, 1e3, 1e6, 1e10)
  rows: List<List<F64>> = [[10.0, -8.0, -14.0], [-8.0, 10.0, 10.0], [-14.0, 10.0, 20.0]]
  expect refusal_of(rows.map(row => row.map(entry => entry * unit))) is none
}

type Power = Int where -1074 <= it <= 1000

// Scaling by a power of two is exact, so it can't change whether a matrix is a covariance.
test "a matrix is judged alike, and its flaw is reported exactly, at any scale" (
  seed: u32,
  power: Power,
) {
  var rng = random.new(seed)
  loadings = List.filled_by(4, _ => (rng.between(-9, 9), rng.between(-9, 9)))
  var rows =
    loadings.map(first => loadings.map(second => { F64(first.0 * second.0 + first.1 * second.1) }))

  expect refusal_of(rows.map(row => row.map(entry => entry.ldexp(power)))) is none

  // Four variables on two shocks have no variance to spare.
  for i in 0..4 { rows[i][i] -= 1.0 }
  scaled = rows.map(row => row.map(entry => entry.ldexp(power)))
  if power < -1000 and refusal_of(scaled) is some(:beyond_precision) { return }
  expect_impossible(scaled)
}

type Exponent = Int where -323 <= it <= 308

test "a flaw is reported exactly, however far apart the entries are" (exponents: [Exponent; 6]) {
  [a, b, c, x, y, z] = exponents.map(power => F64.from_decimal(1, power)) else panic("six")
  covariance: List<List<F64>> = [[a, x, -y], [x, b, z], [-y, z, c]]
  if refusal_of(covariance) is some(:impossible(combination)) {
    expect_shows_flaw(combination, covariance)
  }
}
