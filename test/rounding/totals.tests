// Stated totals have to hold in rounded draws.
import math
import normals { Model }
import random { Rng }
import ../support/models { independent, independent_around, state }
import ../support/rounded_rows {
  Total, expect_figures, expect_kept, given, sum_where, units_in, weighted_units,
}
import ../support/world { Statement, World }

type Decimals = Int where -12 <= it <= 12

test "the values that are closest to a tie make up a total" {
  totals = [sum_where(4, 100.0, i => i < 3)]
  model = given(independent_around([33.4, 33.35, 33.25, 0.49], [1e-3; 4]), totals)
  for row in expect_kept(model, totals, 20, 0) { expect row == [34.0, 33.0, 33.0, 0.0] }
}

test "a total holds beside an observed value and a reading" {
  totals = [Total { weights: [1.0; 5], value: 3300.0 }]
  var model = given(independent_around([600.0; 5], [200.0; 5]), totals)
  model.observe("b", 700.0)
  model.give_reading("flash", "c", 812.345, 30.0)
  expect expect_kept(model, totals, 200, each(-2, 0, 2, 5)).all(row => row[1] == 700.0)
}

test "differences, averages and small whole weights hold" {
  (weights, value) = each(
    ([1.0, -1.0, -1.0, 1.0], 7.0),
    ([1.0 / 3.0, 1.0 / 3.0, 1.0 / 3.0, 0.0], 10.0 / 3.0),
    ([2.0, 1.0, -2.0, 1.0], 11.0),
    ([0.1, 0.2, 0.1, 0.3], 1.3),
  )

  totals = [Total { weights, value }]
  _ = expect_kept(given(independent([5.0; 4]), totals), totals, 300, each(0, 2))
}

test "the units of a total don't matter" {
  scale = each(1e-200, 1e200)
  scaled = given(independent([5.0; 4]), [Total { weights: [scale; 4], value: 7.0 * scale }])
  _ = expect_kept(scaled, [Total { weights: [1.0; 4], value: 7.0 }], 100, 2)
}

// The cells are in 6 rows of 10, and the grand total follows from the others.
fn table_totals(cell: F64) -> List<Total> {
  List.filled_by(6, row => sum_where(60, 10.0 * cell, i => i / 10 == row))
    + List.filled_by(10, column => sum_where(60, 6.0 * cell, i => i % 10 == column))
    + [sum_where(60, 60.0 * cell, _ => true)]
}

// With the larger cells, each total's tolerance is a good part of a cent.
test "a table's rows and columns all add up" {
  (cell, spread) = each((100.25, 20.0), (1e8, 1e7))
  totals = table_totals(cell)
  _ = expect_kept(given(independent_around([cell; 60], [spread; 60]), totals), totals, 200, 2)
}

test "nested totals all add up" {
  totals = [3, 6, 30, 60].flat_map(width => {
    List.filled_by(60 / width, group => sum_where(60, F64(width), i => i / width == group))
  })

  _ = expect_kept(given(independent([20.0; 60]), totals), totals, 200, 0)
}

test "a miss within the tolerance moves nothing, past the limit or if the total isn't simple" {
  total =
    each(Total { weights: [1.0; 3], value: 10.1 }, Total { weights: [1.0, 1.0, 1.1], value: 1.0 })

  model = given(independent([5.0; 3]), [total])
  var rng = random.new(1), plain_rng = random.new(1)
  nearest = model.draw(edit plain_rng, 100).rows.map(row => row.map(value => nearest_to(value, 12)))
  expect model.draw_rounded(edit rng, 100, 12).rows == nearest
}

fn nearest_to(value: F64, decimals: Int) -> F64 {
  value.to_fixed(decimals).to_float() else panic("these are digits")
}

test "weights that no figures can meet are refused, and leave the generator alone" {
  size = each(2, 60)
  weights = List.filled_by(size, i => F64(i + 2).sqrt())
  model = given(independent([5.0; 60][..size]), [Total { weights, value: 1.0 }])
  var rng = random.new(1)
  expect model.draw_rounded(edit rng, 3, 0) fails :totals_not_roundable
  expect rng.stand_in() == random.new(1).stand_in()
}

// A slow model, which tries every way of rounding a row up or down to whole numbers.
fn roundings(row: [F64], totals: [Total]) -> List<List<F64>> {
  choices = List.filled_by(1 << row.size, bits => {
    List.filled_by(row.size, i => if ((bits >> i) & 1) == 1 {
      row[i].ceil()
    } else {
      row[i].floor()
    })
  })

  choices.filter(choice => totals.all(total => math.dot(total.weights, choice) == total.value))
}

fn random_totals(edit rng: Rng, size: Size) -> List<Total> {
  truth = List.filled_by(size, _ => F64(rng.between(-9, 9)))
  largest = rng.between(1, 3)
  List.filled_by(rng.between(1, 3), _ => {
    weights = List.filled_by(size, _ => F64(rng.between(-largest, largest)))
    Total { value: math.dot(weights, truth), weights }
  })
}

test "a draw is the nearest if that adds up, and is refused only if nothing does" (seed: u32) {
  var rng = random.new(seed)
  totals = random_totals(edit rng, 7)
  model = given(independent([5.0; 7]), totals)
  for _ in 0..3 {
    var plain_rng = copy rng
    plain = model.draw(edit plain_rng, 1).rows[0]
    ways = roundings(plain, totals)
    if ways.is_empty() {
      expect model.draw_rounded(edit rng, 1, 0) fails :totals_not_roundable
      _ = model.draw(edit rng, 1)
    } else {
      row = model.draw_rounded(edit rng, 1, 0).rows[0]
      nearest = plain.map(value => value.round())
      expect ways.has(row)
      expect row == nearest or not ways.has(nearest)
    }
  }
}

test "a seed repeats its rounded draws, however they're batched" {
  model = given(independent([20.0; 60]), table_totals(3.0))
  var whole = random.new(3), parts = random.new(3)
  first = model.draw_rounded(edit parts, 2, 0).rows
  second = model.draw_rounded(edit parts, 3, 0).rows
  expect model.draw_rounded(edit whole, 5, 0).rows == first + second
}

test "a constant keeps its nearest figure, and the free variables make up the total" {
  totals = [Total { weights: [1.0; 3], value: 10.0 }]
  model = given(independent_around([0.49, 4.25, 5.26], [0.0, 5.0, 5.0]), totals)
  expect expect_kept(model, totals, 100, 0)[0][0] == 0.0
}

test "constants that make up a total by themselves move, the same way in every draw" {
  totals = [sum_where(4, 1.0, i => i < 3), Total { weights: [1.0; 4], value: 8.0 }]
  model = given(independent_around([0.4, 0.35, 0.25, 0.0], [0.0, 0.0, 0.0, 1.0]), totals)
  expect expect_kept(model, totals, 5, 0)[0] == [1.0, 0.0, 0.0, 7.0]
}

test "constants move if the free variables couldn't always make up for them" {
  totals = [Total { weights: [1.0; 5], value: 10.0 }]
  model = given(independent_around([0.4, 0.45, 0.4, 4.4, 4.35], [0.0, 0.0, 0.0, 5.0, 5.0]), totals)
  expect expect_kept(model, totals, 100, 0)[0][..3] == [0.0, 1.0, 0.0]
}

test "values that the totals fix between figures are refused" {
  totals = [Total { weights: [1.0, 1.0], value: 100.0 }, Total { weights: [1.0, -1.0], value: 1.0 }]
  model = given(independent([5.0; 2]), totals)
  var rng = random.new(1)
  expect model.draw_rounded(edit rng, 1, 0) fails :totals_not_roundable
  expect model.draw_rounded(edit rng, 1, 1).rows == [[50.5, 49.5]]
}

// The truth adds up to a whole number over each of these ranges.
fn nested_totals(edit rng: Rng, edit truth: [F64], start: Int, end: Int) -> List<Total> {
  middle = rng.between(start, end)
  inner = if end - start > 2 and start < middle < end {
    nested_totals(edit rng, edit truth, start, middle)
  } else {
    []
  }

  sum = math.exact_sum(truth[start..end])
  truth[end - 1] += sum.round() - sum
  inner + [sum_where(truth.size, sum.round(), i => start <= i < end)]
}

test "nested totals are never refused, whatever constants are in them" (seed: u32) {
  var rng = random.new(seed)
  var truth = List.filled_by(20, _ => F64(rng.below(3)) + 0.3 + F64(rng.below(5)) / 20.0)
  middle = rng.between(1, 19)
  totals =
    nested_totals(edit rng, edit truth, 0, middle) + nested_totals(edit rng, edit truth, middle, 20)
  share = rng.float()
  spreads = truth.map(_ => if rng.chance(share) { 0.0 } else { 3.0 })
  _ = expect_kept(given(independent_around(truth, spreads), totals), totals, 20, 0)
}

test "a total holds even if adding it up in floats would overflow" {
  totals = [
    Total { weights: [1.0, -1.0, 1.0, -1.0, 1.0, 0.0, 0.0, 0.0], value: 1e308 },
    sum_where(8, 10.0, i => i >= 5),
  ]
  spreads = [0.0, 0.0, 0.0, 0.0, 0.0, 5.0, 5.0, 5.0]
  model = independent_around([1e308, -1e308, 1e308, 1e308, -1e308, 0.0, 0.0, 0.0], spreads)
  _ = expect_kept(given(model, totals), totals, 20, 0)
}

// The weights and the units are arbitrary floats, so most coarse decimals are refused.
test "any problem is either refused, or rounded within README.md's tolerance" (
  seed: u32,
  decimals: Decimals,
) {
  var rng = random.new(seed)
  world = World.with_sums(edit rng, rng.between(2, 8), 2)
  var model = world.model(), told = List<Statement>()
  for _ in 0..rng.between(1, 3) {
    told.push(world.true_statement(edit rng, told))
    world.tell(edit model, told[told.size - 1])
  }

  observed = told.filter_map(statement => world.observation(statement)).map(((i, _)) => i)
  var plain_rng = copy rng
  samples = model.draw_rounded(edit rng, 3, decimals) catch reason {
    expect reason is :totals_not_roundable | :observation_too_fine(_)
    expect rng.stand_in() == plain_rng.stand_in()
    return
  }

  for at, plain in model.draw(edit plain_rng, 3).rows {
    row = samples.rows[at]
    expect_figures(row, plain, decimals, observed)
    for statement in told {
      weights = world.terms(statement.weights).map(((_, weight)) => weight)
      tolerance = 10.0 * world.tolerance_of(statement, model, told)
      expect math.exact_dot(weights, row).is_near(F64(statement.total), tolerance)
    }
  }
}

fn expect_sums(model: Model, count: Size, decimals: Int, units: Int) {
  for row in expect_kept(model, [], count, decimals) {
    expect row.sum(figure => units_in(figure, decimals)) == units
  }
}

fn with_unknown(total: F64) -> Model {
  model = independent_around([0.0, 30_000.0, 40_000.0], [1e15, 1000.0, 1000.0])
  given(model, [Total { weights: [1.0; 3], value: total }])
}

test "a total with an unknown adds up exactly" {
  model = with_unknown(100_000.0)
  expect expect_kept(model, [], 3, 0)[2] == [28_570.0, 29_682.0, 41_748.0]
  expect_sums(model, 2000, 0, 100_000)
  expect_sums(model, 2000, 2, 10_000_000)
}

test "a total that's between figures is refused, whatever its tolerance" {
  (total, decimals) = each((100_004.0, -1), (100_000.000001, 2), (100_000.0, -6))
  var rng = random.new(1)
  expect with_unknown(total).draw_rounded(edit rng, 1, decimals) fails :totals_not_roundable
}

test "billions add up to the cent" {
  three = independent_around([3e9, 2e9, 1e9], [5e8; 3])
  expect_sums(given(three, [sum_where(3, 6e9, _ => true)]), 10_000, 2, 600_000_000_000)
  many = independent_around([1e9; 24], [1e8; 24])
  expect_sums(given(many, [sum_where(24, 24e9, _ => true)]), 1000, 2, 2_400_000_000_000)
}

test "a value that's off only by float rounding counts as the figure meant" {
  (value, cents) = each(
    (0.1 + 0.2, 30),
    (0.1 + 0.2 - 0.3, 0),
    (1000.1 - 1000.0, 10),
    (99.9999999999986, 10_000),  // This is 0.1, added up 1,000 times.
  )

  expect_sums(given(independent([1.0; 2]), [sum_where(2, value, _ => true)]), 1000, 2, cents)
}

// Some rows have figures of both signs, and are past the limit.
test "a total adds up exactly right up to the limit" {
  (value, units) = each((10.0, 10.pow(13)), (9.999999999999, 10.pow(13) - 1))
  model = given(independent([2.0; 3]), [sum_where(3, value, _ => true)])
  var rng = random.new(1)
  for row in model.draw_rounded(edit rng, 300, 12).rows {
    figures = row.map(figure => units_in(figure, 12))
    expect figures.sum() == units or figures.sum(figure => figure.abs()) >= 10.pow(13)
  }
}

type Digits = Int where 1 <= it <= 13

// The weights are whole numbers times any scale, the row's figures have up to 13 digits together,
// and one variable may be unknown. The value may be some tenths of a step from any that figures
// could have.
test "a simple total adds up exactly in any row that's given, and a plain sum is given" (
  seed: u32,
  decimals: Decimals,
  digits: Digits,
) {
  var rng = random.new(seed)
  size = rng.between(2, 20)
  largest = [1, 3, 10][rng.below(3)]
  wholes = List.filled_by(size, _ => rng.between(1, largest) * (2 * rng.below(2) - 1))
  share = max(10.pow(digits) / size, 2)
  truth = List.filled_by(size, _ => rng.between(6 * share / 10, 8 * share / 10))
  var steps = 0
  for i, whole in wholes { steps += whole * truth[i] }

  var spreads = List.filled(size, F64.from_decimal(share, -decimals - 4))
  if rng.chance(0.5) { spreads[0] *= 1e12 }
  tenths = if rng.chance(0.3) { rng.between(2, 8) } else { 0 }
  scale = [1.0, 0.1, 1.0 / 3.0, (20.0 * rng.normal()).exp()][rng.below(4)]
  total = Total {
    weights: wholes.map(whole => scale * F64(whole)),
    value: scale * F64.from_decimal(10 * steps + tenths, -decimals - 1),
  }

  means = truth.map(units => F64.from_decimal(units, -decimals))
  model = given(independent_around(means, spreads), [total])
  rows = expect_kept(model, [], 5, decimals) catch :totals_not_roundable {
    expect tenths != 0 or largest > 1
    return
  }

  expect tenths == 0
  for row in rows { expect weighted_units(row, wholes, decimals) == steps }
}
