// Weighted totals in which some terms are too small to affect the sum.
import ./helpers { expect_estimate, independent }

// An optimizer left 1e-20 where it meant 0. In floats, 0.1 + 0.2 isn't quite 0.3.
test "a total's rounding says nothing about a variable that has next to no weight in it" {
  var model = independent([1.0; 3])
  model.observe_weighted_total([("a", 1.0), ("b", 1.0), ("c", 1e-20)], 0.3)
  model.observe("a", 0.1)
  model.observe("b", 0.2)
  expect_estimate(model, "c", 0.0, 1.0)
}
