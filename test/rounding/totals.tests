// Stated totals have to hold in rounded draws.
import math
import random
import ../support/models { independent, independent_around }
import ../support/rounded_rows { Total, expect_figures, expect_kept, given, sum_where }
import ../support/world { Statement, World }

type Decimals = Int where -12 <= it <= 12

test "the values that are closest to a tie make up a total" {
  totals = [sum_where(4, 100.0, i => i < 3)]
  model = given(independent_around([33.4, 33.35, 33.25, 0.49], [1e-3; 4]), totals)
  for row in expect_kept(model, totals, 20, 0) { expect row == [34.0, 33.0, 33.0, 0.0] }
}

test "a total holds beside an observed value and a reading" {
  totals = [Total { weights: [1.0; 5], value: 3300.0 }]
  var model = given(independent_around([600.0; 5], [200.0; 5]), totals)
  model.observe("b", 700.0)
  model.give_reading("flash", "c", 812.345, 30.0)
  expect expect_kept(model, totals, 200, each(-2, 0, 2, 5)).all(row => row[1] == 700.0)
}

test "differences, averages and small whole weights hold" {
  (weights, value) = each(
    ([1.0, -1.0, -1.0, 1.0], 7.0),
    ([1.0 / 3.0, 1.0 / 3.0, 1.0 / 3.0, 0.0], 10.0 / 3.0),
    ([2.0, 1.0, -2.0, 1.0], 11.0),
    ([0.1, 0.2, 0.1, 0.3], 1.3),
  )

  totals = [Total { weights, value }]
  _ = expect_kept(given(independent([5.0; 4]), totals), totals, 300, each(0, 2))
}

test "the units of a total don't matter" {
  scale = each(1e-200, 1e200)
  scaled = given(independent([5.0; 4]), [Total { weights: [scale; 4], value: 7.0 * scale }])
  _ = expect_kept(scaled, [Total { weights: [1.0; 4], value: 7.0 }], 100, 2)
}

// The cells are in 6 rows of 10, and the grand total follows from the others.
fn table_totals(cell: F64) -> List<Total> {
  List.filled_by(6, row => sum_where(60, 10.0 * cell, i => i / 10 == row))
    + List.filled_by(10, column => sum_where(60, 6.0 * cell, i => i % 10 == column))
    + [sum_where(60, 60.0 * cell, _ => true)]
}

// With the larger cells, each total's tolerance is a good part of a cent.
test "a table's rows and columns all add up" {
  (cell, spread) = each((100.25, 20.0), (1e8, 1e7))
  totals = table_totals(cell)
  _ = expect_kept(given(independent_around([cell; 60], [spread; 60]), totals), totals, 200, 2)
}

test "nested totals all add up" {
  totals = [3, 6, 30, 60].flat_map(width => {
    List.filled_by(60 / width, group => sum_where(60, F64(width), i => i / width == group))
  })

  _ = expect_kept(given(independent([20.0; 60]), totals), totals, 200, 0)
}

test "a miss within the tolerance moves nothing, past the limit or if the total isn't simple" {
  total =
    each(Total { weights: [1.0; 3], value: 10.1 }, Total { weights: [1.0, 1.0, 1.1], value: 1.0 })

  model = given(independent([5.0; 3]), [total])
  var rng = random.new(1), plain_rng = random.new(1)
  nearest = model.draw(edit plain_rng, 100).rows.map(row => row.map(value => nearest_to(value, 12)))
  expect model.draw_rounded(edit rng, 100, 12).rows == nearest
}

fn nearest_to(value: F64, decimals: Int) -> F64 {
  value.to_fixed(decimals).to_float() else panic("these are digits")
}

test "a seed repeats its rounded draws, however they're batched" {
  model = given(independent([20.0; 60]), table_totals(3.0))
  var whole = random.new(3), parts = random.new(3)
  first = model.draw_rounded(edit parts, 2, 0).rows
  second = model.draw_rounded(edit parts, 3, 0).rows
  expect model.draw_rounded(edit whole, 5, 0).rows == first + second
}

test "a total holds even if adding it up in floats would overflow" {
  totals = [
    Total { weights: [1.0, -1.0, 1.0, -1.0, 1.0, 0.0, 0.0, 0.0], value: 1e308 },
    sum_where(8, 10.0, i => i >= 5),
  ]
  spreads = [0.0, 0.0, 0.0, 0.0, 0.0, 5.0, 5.0, 5.0]
  model = independent_around([1e308, -1e308, 1e308, 1e308, -1e308, 0.0, 0.0, 0.0], spreads)
  _ = expect_kept(given(model, totals), totals, 20, 0)
}

// The weights and the units are arbitrary floats, so most coarse decimals are refused.
test "any problem is either refused, or rounded within README.md's tolerance" (
  seed: u32,
  decimals: Decimals,
) {
  var rng = random.new(seed)
  world = World.with_sums(edit rng, rng.between(2, 8), 2)
  var model = world.model(), told = List<Statement>()
  for _ in 0..rng.between(1, 3) {
    told.push(world.true_statement(edit rng, told))
    world.tell(edit model, told[told.size - 1])
  }

  observed = told.filter_map(statement => world.observation(statement)).map(((i, _)) => i)
  var plain_rng = copy rng
  samples = model.draw_rounded(edit rng, 3, decimals) catch reason {
    expect reason is :totals_not_roundable | :observation_too_fine(_)
    expect rng.stand_in() == plain_rng.stand_in()
    return
  }

  for at, plain in model.draw(edit plain_rng, 3).rows {
    row = samples.rows[at]
    expect_figures(row, plain, decimals, observed)
    for statement in told {
      weights = world.terms(statement.weights).map(((_, weight)) => weight)
      tolerance = 10.0 * world.tolerance_of(statement, model, told)
      expect math.exact_dot(weights, row).is_near(F64(statement.total), tolerance)
    }
  }
}
