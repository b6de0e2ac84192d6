// Creating a model, and drawing from it before any evidence.
import math
import normals { Estimate, Model }
import random

// The fee is a constant, and the sum is a + b.
fn with_sum_and_fee() -> Model {
  Model.new(
    ["a", "fee", "sum", "b"],
    [10.0, 0.1, 30.0, 20.0],
    [[4.0, 0.0, 5.5, 1.5], [0.0, 0.0, 0.0, 0.0], [5.5, 0.0, 16.0, 10.5], [1.5, 0.0, 10.5, 9.0]],
  )
}

test "a new model reports what it was given" {
  model = Model.new(["a", "b"], [1.0, 2.0], [[4.0, 6.0], [6.0, 25.0]])
  expect model.estimates()[0] == Estimate { name: "a", mean: 1.0, spread: 2.0 }
  expect model.mean("b") == 2.0
  expect model.spread("b").is_near(5.0, 1e-14)
  expect model.covariance("b", "a").is_near(6.0, 1e-14)
  expect model.determined().is_empty()
  expect model.mean("c") fails :unknown_name("c")
}

test "bad names, means and covariances are refused" {
  expect Model.new(["a", "a"], [0.0, 0.0], [[1.0, 0.0], [0.0, 1.0]]) fails :repeated_name("a")
  expect Model.new(["a"], [0.0, 0.0], [[1.0]]) fails :wrong_size
  expect Model.new(["a"], [F64.infinity()], [[1.0]]) fails :not_finite
  expect Model.new(["a"], [0.0], [[-1.0]]) fails :impossible(_)
}

test "draws have the model's means and covariances, and a bell's shape" {
  model = with_sum_and_fee()
  var rng = random.new(1)
  samples = model.draw(edit rng, 40_000)
  for first in ["a", "sum", "b"] {
    scores = standardized(samples.column(first), model, first)
    expect (math.sum(scores) / 40_000.0).is_near(0.0, 0.02)
    expect (F64(scores.count(score => score.abs() < 1.0)) / 40_000.0).is_near(0.6827, 0.01)
    for second in ["a", "sum", "b"] {
      correlation = model.covariance(first, second) / model.spread(first) / model.spread(second)
      others = standardized(samples.column(second), model, second)
      expect (math.dot(scores, others) / 40_000.0).is_near(correlation, 0.03)
    }
  }
}

fn standardized(values: [F64], model: Model, name: Str) -> List<F64> {
  (mean, spread) = (model.mean(name), model.spread(name))
  values.map(value => (value - mean) / spread)
}

test "every draw keeps a constant, and a relation that the covariance implies" {
  model = with_sum_and_fee()
  expect model.determined() == ["fee"]
  var rng = random.new(2)
  for draw in model.draw(edit rng, 100).labeled() {
    expect draw.keys() == ["a", "fee", "sum", "b"]
    expect draw["fee"] == 0.1
    expect draw["sum"].is_near(draw["a"] + draw["b"], 1e-13)
  }
}

test "a seed repeats its draws, however they're batched" {
  model = with_sum_and_fee()
  var whole = random.new(3), parts = random.new(3)
  first = model.draw(edit parts, 2).rows
  second = model.draw(edit parts, 3).rows
  expect model.draw(edit whole, 5).rows == first + second
}

test "there may be no draws, or no variables" {
  var rng = random.new(4)
  no_draws = with_sum_and_fee().draw(edit rng, 0)
  expect no_draws.column("a").is_empty()
  expect no_draws.column("c") fails :unknown_name("c")
  expect Model.new([], [], []).draw(edit rng, 2).rows == [[], []]
}
