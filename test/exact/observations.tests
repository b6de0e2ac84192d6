// Observing one variable's value.
import normals { Model }
import random
import ../support/expectations { expect_estimate }
import ../support/models { correlated_pair, from_loadings, independent }
import ../support/rounded_rows { rounded }

// c is a + b.
fn parts_and_sum() -> Model {
  from_loadings([10.0, 20.0, 30.0], [[3.0, 0.0], [0.0, 4.0], [3.0, 4.0]])
}

test "an observation moves and narrows a correlated variable, as in the textbook" {
  var model = Model.new(["height", "weight"], [170.0, 70.0], [[100.0, 90.0], [90.0, 225.0]])
  model.observe("height", 180.0)
  expect_estimate(model, "weight", 79.0, 12.0)
  expect model.determined() == ["height"]
}

test "an observed value comes back bit for bit" {
  value = each(0.1, -0.0, 1e-320, -1e300, 1.0 / 3.0)
  var model = parts_and_sum(), rng = random.new(1)
  model.observe("c", value)
  model.observe("a", 7.7)
  expect model.mean("c").bits() == value.bits()
  expect model.spread("c") == 0.0
  expect model.draw(edit rng, 10).column("c").all(drawn => drawn.bits() == value.bits())
  expect model.draw(edit rng, 10).labeled().all(draw => draw["c"].bits() == value.bits())
  expect model.estimates()[2].mean.bits() == value.bits()
}

test "a variable that others determine accepts only the value that they imply" {
  var model = parts_and_sum()
  model.observe("c", 0.3)
  model.observe("a", 0.1)
  expect model.determined() == ["a", "b", "c"]
  expect_estimate(model, "b", 0.2, 0.0)

  before = model.estimates()
  expect model.observe("b", 0.201) fails :contradiction(_)
  expect model.estimates() == before
  model.observe("b", 0.2)
  expect model.mean("b") == 0.2
}

test "a variable can be observed again, but only with the very same value" {
  var model = parts_and_sum()
  model.observe("a", 0.3)
  model.observe("a", 0.3)
  expect model.observe("a", 0.1 + 0.2) fails :contradiction(_)
}

test "0 and -0 are the same observation, and the first is kept" {
  first = each(0.0, -0.0)
  var model = correlated_pair(), rng = random.new(1)
  model.observe("a", first)
  model.observe("a", -first)
  expect model.mean("a").bits() == first.bits()
  expect model.draw(edit rng, 1).rows[0][0].bits() == first.bits()
  expect rounded(model, 1, 2)[0][0].bits() == first.bits()
}

test "a contradiction says what was stated and what was implied" {
  var model = Model.new(["fee"], [5.0], [[0.0]]), message = ""
  model.observe("fee", 6.0) catch reason { message = "{reason}" }
  expect message == "the evidence says 6, but what's known already implies 5"
}

test "a spread that's tiny beside its mean still carries information" {
  var model = from_loadings([2e12, 0.0], [[0.125, 0.0], [3.0, 4.0]])
  model.observe("a", 2e12 + 0.25)
  expect_estimate(model, "b", 6.0, 4.0)
}

test "an unknown name and a value that isn't finite are refused" {
  var model = independent([1.0])
  expect model.observe("z", 1.0) fails :unknown_name("z")
  expect model.observe("a", each(F64.nan(), F64.infinity())) fails :not_finite
}

test "an observation that would overflow another mean is refused" {
  var model = from_loadings([0.0, 0.0], [[1e-100], [1e100]])
  expect model.observe("a", 1e200) fails :beyond_precision
  expect model.determined().is_empty()
}
