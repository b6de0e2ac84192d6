// Giving readings, with and without exact evidence.
import math
import random
import ../support/expectations { expect_estimate, expect_places, expect_rounded, expect_surprises }
import ../support/models { correlated_pair, independent_around, names, with_flash }

test "a reading moves its variable part of the way, and those that are correlated with it" {
  model = with_flash()
  expect_estimate(model, "a", 106.4, 2.4)
  expect_rounded(model, "b", 54.8, 4.3863)
  expect_places(model.covariance("a", "b"), 4.32, 12)
  sum = model.estimate_total(["a", "b"])
  expect_places(sum.mean, 161.2, 12)
  expect_places(sum.spread, 5.8, 12)
  expect model.determined().is_empty()
}

test "draws follow a reading" {
  var rng = random.new(1)
  samples = with_flash().draw(edit rng, 40_000)
  a = samples.column("a").map(value => value - 106.4)
  b = samples.column("b").map(value => value - 54.8)
  expect (math.sum(a) / 40_000.0).is_near(0.0, 0.05)
  expect (math.sum(b) / 40_000.0).is_near(0.0, 0.09)
  expect (math.dot(a, a) / 40_000.0).sqrt().is_near(2.4, 0.04)
  expect (math.dot(b, b) / 40_000.0).sqrt().is_near(4.3863, 0.07)
  expect (math.dot(a, b) / 40_000.0).is_near(4.32, 0.25)
}

test "readings with different labels each count, whatever the labels are" {
  var model = with_flash()
  model.give_reading(each("survey", "a", "", "Flash"), "a", 110.0, 3.0)
  expect_rounded(model, "a", 107.8049, 1.8741)
  expect_surprises(model, [0.9370, 0.9370])
}

test "an observation overrides a reading, and a reading of what's fixed changes no estimate" {
  var model = with_flash(), rng = random.new(1)
  model.observe("a", 101.0)
  expect_estimate(model, "b", 50.75, 4.0)
  expect_surprises(model, [3.0], 12)
  before = model.estimates()
  model.give_reading("wild", "a", 1e6, 0.001)
  expect model.estimates() == before
  expect_surprises(model, [3.0, 999_899_000.0], 0)
  expect model.mean("a") == 101.0
  expect model.draw(edit rng, 100).column("a").all(value => value == 101.0)

  model.withdraw_reading("flash")
  model.withdraw_reading("wild")
  expect_estimate(model, "a", 101.0, 0.0)
  expect_estimate(model, "b", 50.75, 4.0)
}

test "a total holds whether it comes before or after the readings of its terms" {
  var model = independent_around([30.0; 3], [10.0; 3]), rng = random.new(1)
  var left: List<Int> = [0, 1, 2, 3]
  while not left.is_empty() {
    next = left.remove(each(0..left.size))
    if model.names.get(next) is some(name) {
      model.give_reading(name, name, 33.0, 0.3)
    } else {
      model.observe_total(names(3), 100.0)
    }
  }

  for name in names(3) { expect_rounded(model, name, 33.3333, 0.2448) }
  expect_surprises(model, [-1.9228; 3])
  expect model.determined().is_empty()
  expect model.draw(edit rng, 100).rows.all(row => math.exact_sum(row).is_near(100.0, 3e-11))
  expect model.observe_total(names(3), 99.0) fails :contradiction(_)
  model.observe_total(names(3), 99.0) catch :contradiction(conflict) {
    expect conflict.stated == 99.0 and conflict.implied.is_near(100.0, 3e-11)
  }
}

test "a reading is refused for its numbers and terms, and changes nothing" {
  var model = correlated_pair()
  gap: List<(Text, F64)> = [("a", 1.0), ("b", -1.0)]
  model.give_weighted_reading("gap", gap, 60.0, 8.0)
  expect_rounded(model, "a", 100.4938, 3.9752)
  expect_rounded(model, "b", 48.3951, 4.7868)

  before = (model.estimates(), model.report())
  for margin in [0.0, -0.0, -1.0] {
    expect model.give_weighted_reading("gap", gap, 60.0, margin) fails :margin_not_positive
  }

  for bad in [F64.infinity(), -F64.infinity(), F64.nan()] {
    expect model.give_weighted_reading("gap", gap, 60.0, bad) fails :not_finite
    expect model.give_weighted_reading("gap", gap, bad, 8.0) fails :not_finite
    expect model.give_weighted_reading("gap", [("a", bad)], 60.0, 8.0) fails :not_finite
  }

  expect model.give_reading("gap", "z", 60.0, 8.0) fails :unknown_name("z")
  expect model.give_total_reading("gap", ["a", "a"], 60.0, 8.0) fails :repeated_name("a")
  expect model.give_reading("gap", "a", 1e300, 1e-300) fails :beyond_precision
  expect (model.estimates(), model.report()) == before
}

// Rounding to hundreds has a spread of 100 / sqrt(12). Stated exactly, such figures seldom add up.
test "a month's rounded lines and subtotals are all accepted, and the total is in its 90% range" {
  var rng = random.new(1), hit_count = 0
  start = independent_around([5000.0; 24], [800.0; 24])
  groups = [(0, 6), (6, 12), (12, 18), (18, 24), (0, 24)]
  for _ in 0..200 {
    truth = start.draw(edit rng, 1).rows[0]
    var model = copy start
    for (from, to) in List.filled_by(24, i => (i, i + 1)) + groups {
      rounded = 100.0 * (math.sum(truth[from..to]) / 100.0).round()
      model.give_total_reading("{from} to {to}", start.names[from..to], rounded, 28.87)
    }

    total = model.estimate_total(start.names)
    if total.mean.is_near(math.sum(truth), 1.645 * total.spread) { hit_count += 1 }
  }

  expect 168 <= hit_count <= 194
}
