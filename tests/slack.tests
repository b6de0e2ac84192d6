// Evidence that was accepted, though it was slightly off, mustn't be held against what comes later.
import ./helpers { independent }

// The two totals agree to 1e-12 of their size, until observing a makes that size 100.
test "a free variable can be observed after two totals that only just agreed" {
  var model = independent([1e9, 1.0])
  model.observe_total(["a", "b"], 100.0)
  model.observe_total(["a", "b"], 100.0005)
  model.observe("a", 97.0)
  expect model.mean("b").is_near(3.00025, 0.00026)
}
