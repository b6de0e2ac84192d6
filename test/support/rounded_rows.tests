// States totals, and checks that rounded draws keep them.
import math
import normals { Model }
import random
import ./models { state }

pub data Total { weights: List<F64>, value: F64 }

pub fn given(take model: Model, totals: [Total]) -> Model {
  var told = take model
  for total in totals { state(edit told, total.weights, total.value) }
  told
}

pub fn sum_where(size: Size, value: F64, is_in: fn(Int) -> Bool) -> Total {
  Total { weights: List.filled_by(size, i => if is_in(i) { 1.0 } else { 0.0 }), value }
}

// Only an observed value may be -0.
pub fn expect_figures(row: [F64], plain: [F64], decimals: Int, observed: [Int] = []) {
  for i, figure in row {
    expect figure == 0.0 or (figure.decimal_digits() is some((_, power)) and power >= -decimals)
    if observed.has(i) {
      expect figure.bits() == plain[i].bits()
    } else {
      expect figure != 0.0 or figure.bits() == 0
    }

    expect (figure - plain[i]).abs() <= F64.from_decimal(1, -decimals)
  }
}

// Returns the rounded draws, having checked them against the plain ones. The totals have to add up
// in decimals, which is more than their tolerance asks.
pub fn expect_kept(model: Model, totals: [Total], count: Size, decimals: Int) -> List<List<F64>> {
  var rng = random.new(1), plain_rng = random.new(1)
  rows = model.draw_rounded(edit rng, count, decimals).rows
  unit = F64.from_decimal(1, -decimals)
  determined = model.determined().filter_map(name => model.names.find(name))
  for at, plain in model.draw(edit plain_rng, count).rows {
    expect_figures(rows[at], plain, decimals)
    for i in determined { expect rows[at][i].bits() == rows[0][i].bits() }

    for total in totals {
      expect math.exact_dot(total.weights, rows[at]).is_near(total.value, 1e-3 * unit)
    }
  }

  expect rng.stand_in() == plain_rng.stand_in()
  rows
}

// The figures are whole numbers of units, so Ints add them up exactly.
pub fn units_in(figure: F64, decimals: Int) -> Int {
  (digits, power) = figure.decimal_digits() else panic("it's finite")
  if digits == 0 { 0 } else { digits * 10.pow(power + decimals) }
}

pub fn weighted_units(row: [F64], wholes: [Int], decimals: Int) -> Int {
  List.filled_by(row.size, i => wholes[i] * units_in(row[i], decimals)).sum()
}

// Returns the rows for a seed of 1.
pub fn rounded(model: Model, count: Size, decimals: Int) -> List<List<F64>> {
  var rng = random.new(1)
  model.draw_rounded(edit rng, count, decimals).rows
}
