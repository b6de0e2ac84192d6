// Rounded draws where no total moves a value from its nearest figure.
import normals { Model }
import random
import ../support/expectations { expect_estimate, expect_surprises }
import ../support/models { correlated_pair, independent, independent_around, with_flash }
import ../support/rounded_rows { rounded }

fn constants(means: [F64]) -> Model { independent_around(means, List.filled(means.size, 0.0)) }

test "draws come in cents, whole units or hundreds" {
  model = correlated_pair()
  expect rounded(model, 3, 2) == [[101.72, 51.41], [101.55, 50.05], [102.56, 45.17]]
  expect rounded(model, 3, 0) == [[102.0, 51.0], [102.0, 50.0], [103.0, 45.0]]
  expect rounded(model, 3, -2) == [[100.0, 100.0], [100.0, 100.0], [100.0, 0.0]]
}

test "the columns and the labeled draws have the same figures as the rows" {
  var rng = random.new(1)
  samples = correlated_pair().draw_rounded(edit rng, 3, each(2, 0, -2))
  expect samples.column("b") == samples.rows.map(row => row[1])
  for at, draw in samples.labeled() {
    expect draw.keys() == ["a", "b"] and draw.values() == samples.rows[at]
  }
}

test "rounded and plain draws can be mixed" {
  model = correlated_pair()
  var rng = random.new(1)
  expect model.draw_rounded(edit rng, 0, 2).column("a").is_empty()
  expect model.draw_rounded(edit rng, 1, 2).rows == [[101.72, 51.41]]
  expect model.draw(edit rng, 1).rows == [[101.54792068546624, 50.054060697042075]]
  expect model.draw_rounded(edit rng, 1, 0).rows == [[103.0, 45.0]]
}

test "rounded draws follow the readings, and leave the model alone" {
  model = with_flash()
  expect rounded(model, 2, 1) == [[107.4, 55.7], [107.3, 54.4]]
  expect_estimate(model, "a", 106.4, 2.4)
  expect_surprises(model, [2.0], 12)
}

test "a value is judged by its exact float, and a tie goes away from zero" {
  model = constants([0.125, -0.125, 2.675, 1.005, 0.30000000000000004, -0.004, 1e300])
  for row in rounded(model, 3, 2) {
    expect row == [0.13, -0.13, 2.67, 1.0, 0.3, 0.0, 1e300]
    expect row[5].bits() == 0
  }

  for row in rounded(constants([250.0, -250.0, 149.9, 49.0]), 3, -2) {
    expect row == [300.0, -300.0, 100.0, 0.0]
  }
}

test "whole draws of a standard bell curve" {
  values = rounded(independent([1.0]), 100_000, 0).map(row => row[0])
  expect values.all(value => value == value.floor())
  expect values.count(value => value.bits() == 0) == 38_288
  expect values.count(value => value == 1.0) == 24_142
  expect values.count(value => value == -1.0) == 24_138
}

test "a model of no variables has empty rows" { expect rounded(constants([]), 2, 0) == [[], []] }

test "an observed value comes back bit for bit" {
  value = each(101.25, 0.3, 1e300, -0.0)
  var model = correlated_pair()
  model.observe("a", value)
  for row in rounded(model, 3, each(2, 12)) { expect row[0].bits() == value.bits() }
}
