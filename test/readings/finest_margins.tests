// The limit on how fine a margin can be, from both sides.
import ../support/expectations { expect_rounded }
import ../support/models { correlated_pair, from_loadings, independent, state }

// b's spread is 5.
test "a margin may be a billionth of a correlated term's spread, and no less" {
  unit = each(1.0, 1e-100, 1e100)
  terms: List<(Text, F64)> = [("a", unit), ("b", -unit)]
  var model = correlated_pair()
  expect model.give_weighted_reading(
    "gap",
    terms,
    60.0 * unit,
    4.9e-9 * unit,
  ) fails :beyond_precision
  model.give_weighted_reading("gap", terms, 60.0 * unit, 5.1e-9 * unit)
  expect (model.report()[0].spread / unit).is_near(5.1e-9, 1e-15)
  expect model.report()[0].surprise.is_near(10.0 / F64(17).sqrt(), 1e-12)
}

test "a reading of one variable, or of uncorrelated ones, may have 1e-20 of its figures as a margin" {
  var single = correlated_pair()
  expect single.give_reading("a", "a", 110.0, 1e-18) fails :beyond_precision
  single.give_reading("a", "a", 110.0, 1.2e-18)
  expect single.mean("a") == 110.0 and single.spread("a").is_near(1.2e-18, 1e-30)
  expect_rounded(single, "b", 57.5, 4.0, 12)
  expect single.determined().is_empty()

  var sum = independent([3.0, 4.0])
  expect sum.give_total_reading("sum", ["a", "b"], 0.3, 2.9e-21) fails :beyond_precision
  for label in ["sum", "again"] { sum.give_total_reading(label, ["a", "b"], 0.3, 3.1e-21) }
  expect_rounded(sum, "a", 0.108, 2.4, 12)
  expect sum.report().all(line => line.surprise.is_near(0.0, 1e-9))
}

test "a reading may be any distance off, if its margin is a billionth of the spreads" {
  value = each(1e30, -1e290)
  var model = correlated_pair()
  model.give_total_reading("wild", ["a", "b"], value, 6e-9)
  expect (model.mean("a") / value).is_near(28.0 / 65.0, 1e-12)
  expect (model.report()[0].surprise / value).is_near(1.0 / F64(65).sqrt(), 1e-12)
}

test "a reading of what's fixed may have any margin" {
  var model = correlated_pair()
  state(edit model, [1.0, 1.0], 150.0)
  model.give_reading("a", "a", 110.0, 3.0)
  before = model.estimates()
  model.give_total_reading("sum", ["a", "b"], 1e6, each(1e-6, 1e-12, 1e-200))
  expect model.estimates() == before
}

test "a vague variable that's correlated with another can be read by itself" {
  var model = from_loadings([0.0; 3], [[6e14, 8e14, 0.0], [0.0, 0.0, 1.0], [1.0, 0.0, 0.0]])
  expect model.give_total_reading("sum", ["a", "b"], 95.0, 2.0) fails :beyond_precision
  model.give_reading("a", "a", 95.0, 2.0)
  expect_rounded(model, "a", 95.0, 2.0, 12)
  expect_rounded(model, "c", 0.0, 0.8, 12)
}

test "a reading whose spread and margin both underflow is beyond precision" {
  var model = independent([1e-130])
  expect model.give_weighted_reading("a", [("a", 1e-193)], 0.0, 1e-323) fails :beyond_precision
  model.give_weighted_reading("a", [("a", 1e-160)], 0.0, 1e-290)
  expect model.spread("a").is_near(F64(0.5).sqrt() * 1e-130, 1e-142)
}

// The second reading's share of the first one's column is divided by 1e41, and underflows.
test "a surprise is finite when two readings' weights are 1e280 apart" {
  var model = independent([7.5, 3.78e41])
  model.give_weighted_reading("first", [("a", 1e280), ("b", 1.0)], 0.0, 1e-9)
  model.give_weighted_reading("second", [("a", 1e7), ("b", 0.95)], 1.0, 1.0)
  expect model.report().all(line => line.surprise.abs() < 1e-9)
}

test "a reading whose spread or sum overflows is beyond precision" {
  var model = independent([3.0])
  expect model.give_weighted_reading("a", [("a", 1e308)], 0.0, 1.0) fails :beyond_precision
  expect model.give_reading("a", "a", 0.0, 1e-308) fails :beyond_precision
  model.observe("a", 2.0)
  expect model.give_weighted_reading("a", [("a", 1e308)], 1e308, 1.0) fails :beyond_precision
}

test "a total that would overflow in the starting spreads still counts beside a reading" {
  var model = independent([3e10, 1.0, 1.0])
  model.give_total_reading("sum", ["b", "c"], 3.0, 1.0)
  state(edit model, [1.0, 0.0, 1.0], 1.0)
  state(edit model, [1e298, 0.0, 0.0], 0.0)
  expect_rounded(model, "b", 1.0, 0.7071)
  expect model.report()[0].spread.is_near(0.7071, 1e-4)
}
