// Which variables are listed as determined, where some have very little freedom left.
import ./helpers { from_loadings }

// c is a + b, so the total leaves it a ten-thousandth of b.
test "a sum that keeps a little freedom isn't determined" {
  var model = from_loadings([0.0; 3], [[1e4, 0.0], [0.0, 1.0], [1e4, 1.0]])
  model.observe_weighted_total([("a", 1.0), ("b", 0.9999)], 0.0)
  expect model.determined().is_empty()
  expect model.spread("c").is_near(1e-4, 1e-9)
}
