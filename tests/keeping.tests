// Later evidence mustn't make a total's tolerance wider than its own figures warrant.
import ./helpers { independent, state }

// While a and b are near 3e17, their difference is rounded to a multiple of 64.
test "a total doesn't keep the tolerance of huge means that have come and gone" {
  var model = independent([1e9; 3])
  state(edit model, [1.0, -1.0, 0.0], 94.0)
  state(edit model, [1.0, -1.0, 0.0], 94.001)
  state(edit model, [1.0, 1.0, 1.0], 1e18)
  model.observe("a", 97.0)
  expect model.mean("b").is_near(3.0, 0.002)
  expect model.observe("b", 3.01) fails :contradiction(_)
}

// If c varies, the tolerance is 0.1, and the last two totals are each within that of the first.
test "two totals that miss a third on opposite sides aren't both accepted" {
  c = each(0.0, 1e3)
  var model = independent([1e11, 1.0, c]), accepted = 0
  model.observe("b", 3.0)
  state(edit model, [1.0, -1.0, 1.0], 94.0)
  for (b, total) in [(-1.0, 94.07), (0.0, 96.93)] {
    state(edit model, [1.0, b, 1.0], total) catch :contradiction(_) { continue }
    accepted += 1
  }

  expect accepted == if c == 0.0 { 0 } else { 1 }
}
