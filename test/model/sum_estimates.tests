// Asking about a sum, without stating anything.
import normals { SumEstimate }
import ../support/models { correlated_pair, from_loadings, independent, state }

test "a sum's mean and spread follow from the covariance" {
  model = correlated_pair()
  sum = model.estimate_total(["a", "b"])
  expect sum.mean == 150.0 and sum.spread.is_near(F64(65).sqrt(), 1e-14)
  gap = model.estimate_weighted_total([("b", -2.0), ("a", 1.0)])
  expect gap.mean == 0.0 and gap.spread.is_near(F64(68).sqrt(), 1e-14)
  expect model.estimate_total([]) == SumEstimate { mean: 0.0, spread: 0.0 }
}

test "a sum that's fixed has no spread, however vague its terms are" {
  spread = each(1.0, 1e15)
  var model = independent([spread, 3.0 * spread, spread])
  state(edit model, [0.3, -0.7, 0.1], 0.0)
  expect model.estimate_weighted_total([("a", 0.9), ("b", -2.1), ("c", 0.3)]).spread == 0.0
}

test "a relation that the covariance implies has next to no spread" {
  model = from_loadings([1.0, 2.0, 3.0], [[0.3, 0.0], [0.1, 0.7], [0.4, 0.7]])
  relation = model.estimate_weighted_total([("a", 1.0), ("b", 1.0), ("c", -1.0)])
  expect relation.mean == 0.0 and relation.spread < 1e-15
}

test "a sum is refused for its terms as a total is, or if it overflows" {
  model = correlated_pair()
  expect model.estimate_total(["a", "z"]) fails :unknown_name("z")
  expect model.estimate_total(["a", "a"]) fails :repeated_name("a")
  expect model.estimate_weighted_total([("a", F64.nan())]) fails :not_finite
  expect model.estimate_weighted_total([("a", 1e307)]) fails :beyond_precision
  expect independent([1e10]).estimate_weighted_total([("a", 1e300)]) fails :beyond_precision
}
