// Stating totals, and which of them are contradictions.
import normals { Conflict, Model }
import random
import ../support/expectations { expect_estimate, expect_rounded }
import ../support/models { correlated_pair, from_loadings, independent, names }

test "a total's surprise is shared out in proportion to variance" {
  var model = independent([3.0, 4.0, 1.0]), rng = random.new(1)
  model.observe_total(["a", "b"], 25.0)
  expect_estimate(model, "a", 9.0, 2.4)
  expect_estimate(model, "b", 16.0, 2.4)
  expect_estimate(model, "c", 0.0, 1.0)
  expect model.determined().is_empty()
  for draw in model.draw(edit rng, 100).labeled() {
    expect (draw["a"] + draw["b"]).is_near(25.0, 1e-13)
  }
}

test "a sum and a difference determine both variables" {
  var model = independent([3.0, 4.0, 1.0])
  model.observe_total(["a", "b"], 10.0)
  model.observe_weighted_total([("a", 0.5), ("b", -0.5)], 2.0)
  expect model.determined() == ["a", "b"]
  expect_estimate(model, "a", 7.0, 0.0)
  expect_estimate(model, "b", 3.0, 0.0)
}

test "a grand total has to agree with its subtotals, though every variable is free" {
  var model = independent([1.0, 2.0, 3.0, 4.0]), message = ""
  model.observe_total(["a", "b"], 0.1)
  model.observe_total(["c", "d"], 0.2)
  before = model.estimates()
  model.observe_total(["a", "b", "c", "d"], 0.3000001) catch :contradiction(conflict) {
    message = "{conflict.stated} against {conflict.implied.to_fixed(9)}"
  }

  expect message == "0.3000001 against 0.300000000"
  expect model.estimates() == before
  model.observe_total(["a", "b", "c", "d"], 0.3)
  for earlier in before {
    expect_estimate(model, earlier.name, earlier.mean, earlier.spread)
  }
}

test "a contradiction gives the stated total, and the one that the weights and means imply" {
  var model = from_loadings([1.0, 2.0], [[1.0, 0.0], [0.0, 1.0]])
  model.observe("a", 7.0)
  model.observe("b", -3.0)
  conflict = Conflict { stated: 5.0, implied: -12.5 }
  expect model.observe_weighted_total([("b", -0.5), ("a", -2.0)], 5.0) fails :contradiction(
    conflict
  )
}

test "a total has to agree with one that the covariance implies" {
  var shares = from_loadings([0.2, 0.3, 0.5], [[0.01, 0.0], [0.0, 0.02], [-0.01, -0.02]])
  expect shares.observe_total(["a", "b", "c"], 1.0001) fails :contradiction(_)
  shares.observe_total(["a", "b", "c"], 1.0)
  expect_estimate(shares, "a", 0.2, 0.01)
}

test "a total that's merely unlikely is accepted, however far away it is" {
  total = each(1e3, -1e15, 1e200)
  var model = from_loadings([1.0, 2.0, 3.0], [[3.0, 0.0], [0.0, 4.0], [3.0, 4.0]])
  model.observe_total(["a", "b"], total)
  expect model.mean("c").is_near(total, 1e-12 * total.abs())
  expect model.spread("a").is_near(2.4, 1e-12)
}

// The bits of each mean and spread, and of three draws.
fn bits_of_answers(model: Model) -> List<u64> {
  var rng = random.new(1)
  estimates = model.estimates().flat_map(each => [each.mean, each.spread])
  (estimates + model.draw(edit rng, 3).rows.join([])).map(value => value.bits())
}

test "stating a total again does nothing, in whatever order its terms come" {
  var model = correlated_pair()
  model.observe_total(["a", "b"], 160.0)
  expect_rounded(model, "a", 104.3077, 1.9846)
  before = bits_of_answers(model)
  model.observe_weighted_total([("b", 1.0), ("a", 1.0)], 160.0)
  expect bits_of_answers(model) == before
}

test "a total of nothing is 0" {
  var model = independent([1.0])
  model.observe_total([], 0.0)
  model.observe_weighted_total([("a", 0.0)], 0.0)
  expect model.observe_total([], 1e-30) fails :contradiction(_)
  expect_estimate(model, "a", 0.0, 1.0)
}

test "a malformed total is refused" {
  var model = independent([1.0, 1.0])
  expect model.observe_total(["a", "z"], 1.0) fails :unknown_name("z")
  expect model.observe_total(["a", "b", "a"], 1.0) fails :repeated_name("a")
  expect model.observe_total(["a", "b"], F64.nan()) fails :not_finite
  expect model.observe_weighted_total([("a", F64.infinity())], 1.0) fails :not_finite
}

test "a weight that takes a spread out of a float's range is refused" {
  var model = independent([1e-150, 1e150])
  expect model.observe_weighted_total([("a", 1e-200)], 0.0) fails :beyond_precision
  expect model.observe_weighted_total([("b", 1e200)], 0.0) fails :beyond_precision
}

test "the first of many totals still holds after the last" {
  var model = independent([1.0; 61]), rng = random.new(1)
  labels = names(61)
  for i in 0..60 { model.observe_total(labels[i..i + 2], F64(i)) }
  expect model.observe_total(labels[..2], 0.001) fails :contradiction(_)
  for row in model.draw(edit rng, 10).rows {
    for i in 0..60 { expect (row[i] + row[i + 1]).is_near(F64(i), 1e-12) }
  }
}

// One pass leaves the rounding error of the large total in the small one.
test "totals of very different sizes all hold" {
  var model = independent([1.0, 1.0, 1.0])
  model.observe_total(["a", "b"], 0.1)
  model.observe_total(["b", "c"], 1e15)
  model.observe("a", 0.3)
  expect model.mean("b").is_near(-0.2, 1e-12)
}
