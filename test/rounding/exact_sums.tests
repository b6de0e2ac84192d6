// A simple total adds up exactly in rounded draws, whatever its tolerance.
import normals { Model }
import random
import ../support/models { independent, independent_around }
import ../support/rounded_rows { Total, expect_kept, given, sum_where, units_in, weighted_units }

fn expect_sums(model: Model, count: Size, decimals: Int, units: Int) {
  for row in expect_kept(model, [], count, decimals) {
    expect row.sum(figure => units_in(figure, decimals)) == units
  }
}

fn with_unknown(total: F64) -> Model {
  model = independent_around([0.0, 30_000.0, 40_000.0], [1e15, 1000.0, 1000.0])
  given(model, [Total { weights: [1.0; 3], value: total }])
}

test "a total with an unknown adds up exactly" {
  model = with_unknown(100_000.0)
  expect expect_kept(model, [], 3, 0)[2] == [28_570.0, 29_682.0, 41_748.0]
  expect_sums(model, 2000, 0, 100_000)
  expect_sums(model, 2000, 2, 10_000_000)
}

test "a total that's between figures is refused, whatever its tolerance" {
  (total, decimals) = each((100_004.0, -1), (100_000.000001, 2), (100_000.0, -6))
  var rng = random.new(1)
  expect with_unknown(total).draw_rounded(edit rng, 1, decimals) fails :totals_not_roundable
}

test "billions add up to the cent" {
  three = independent_around([3e9, 2e9, 1e9], [5e8; 3])
  expect_sums(given(three, [sum_where(3, 6e9, _ => true)]), 10_000, 2, 600_000_000_000)
  many = independent_around([1e9; 24], [1e8; 24])
  expect_sums(given(many, [sum_where(24, 24e9, _ => true)]), 1000, 2, 2_400_000_000_000)
}

test "a value that's off only by float rounding counts as the figure meant" {
  (value, cents) = each(
    (0.1 + 0.2, 30),
    (0.1 + 0.2 - 0.3, 0),
    (1000.1 - 1000.0, 10),
    (99.9999999999986, 10_000),  // This is 0.1, added up 1,000 times.
  )

  expect_sums(given(independent([1.0; 2]), [sum_where(2, value, _ => true)]), 1000, 2, cents)
}

// Some rows have figures of both signs, and are past the limit.
test "a total adds up exactly right up to the limit" {
  (value, units) = each((10.0, 10.pow(13)), (9.999999999999, 10.pow(13) - 1))
  model = given(independent([2.0; 3]), [sum_where(3, value, _ => true)])
  var rng = random.new(1)
  for row in model.draw_rounded(edit rng, 300, 12).rows {
    figures = row.map(figure => units_in(figure, 12))
    expect figures.sum() == units or figures.sum(figure => figure.abs()) >= 10.pow(13)
  }
}

type Decimals = Int where -12 <= it <= 12
type Digits = Int where 1 <= it <= 13

// The weights are whole numbers times any scale, the row's figures have up to 13 digits together,
// and one variable may be unknown. The value may be some tenths of a step from any that figures
// could have.
test "a simple total adds up exactly in any row that's given, and a plain sum is given" (
  seed: u32,
  decimals: Decimals,
  digits: Digits,
) {
  var rng = random.new(seed)
  size = rng.between(2, 20)
  largest = [1, 3, 10][rng.below(3)]
  wholes = List.filled_by(size, _ => rng.between(1, largest) * (2 * rng.below(2) - 1))
  share = max(10.pow(digits) / size, 2)
  truth = List.filled_by(size, _ => rng.between(6 * share / 10, 8 * share / 10))
  var steps = 0
  for i, whole in wholes { steps += whole * truth[i] }

  var spreads = List.filled(size, F64.from_decimal(share, -decimals - 4))
  if rng.chance(0.5) { spreads[0] *= 1e12 }
  tenths = if rng.chance(0.3) { rng.between(2, 8) } else { 0 }
  scale = [1.0, 0.1, 1.0 / 3.0, (20.0 * rng.normal()).exp()][rng.below(4)]
  total = Total {
    weights: wholes.map(whole => scale * F64(whole)),
    value: scale * F64.from_decimal(10 * steps + tenths, -decimals - 1),
  }

  means = truth.map(units => F64.from_decimal(units, -decimals))
  model = given(independent_around(means, spreads), [total])
  rows = expect_kept(model, [], 5, decimals) catch :totals_not_roundable {
    expect tenths != 0 or largest > 1
    return
  }

  expect tenths == 0
  for row in rows { expect weighted_units(row, wholes, decimals) == steps }
}
