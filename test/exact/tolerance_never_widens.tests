// Later evidence mustn't make a total's tolerance wider than its own figures warrant.
import math
import normals { Model }
import random
import ../support/models { independent, state }

// While a and b are near 3e17, their difference is rounded to a multiple of 64.
test "a total doesn't keep the tolerance of huge means that have come and gone" {
  var model = independent([1e9; 3])
  state(edit model, [1.0, -1.0, 0.0], 94.0)
  state(edit model, [1.0, -1.0, 0.0], 94.001)
  state(edit model, [1.0, 1.0, 1.0], 1e18)
  model.observe("a", 97.0)
  expect model.mean("b").is_near(3.0, 0.002)
  expect model.observe("b", 3.01) fails :contradiction(_)
}

// If c varies, the tolerance is 0.1, and the last two totals are each within that of the first.
test "two totals that miss a third on opposite sides aren't both accepted" {
  c = each(0.0, 1e3)
  var model = independent([1e11, 1.0, c]), accepted = 0
  model.observe("b", 3.0)
  state(edit model, [1.0, -1.0, 1.0], 94.0)
  for (b, total) in [(-1.0, 94.07), (0.0, 96.93)] {
    state(edit model, [1.0, b, 1.0], total) catch :contradiction(_) { continue }
    accepted += 1
  }

  expect accepted == if c == 0.0 { 0 } else { 1 }
}

// The tolerance is what README.md gave it when it was stated, or a little more.
data Stated { weights: List<F64>, value: F64, tolerance: F64 }

fn expect_held(model: Model, total: Stated) {
  means = model.estimates().map(each => each.mean)
  figures = math.sum_of_pairs(total.weights, means, (weight, mean) => (weight * mean).abs())
  tolerance = total.tolerance + 1e-14 * figures
  expect math.exact_dot(total.weights, means).is_near(total.value, tolerance)

  var rng = random.new(1), trial = copy model
  expect math.exact_dot(total.weights, model.draw(edit rng, 1).rows[0])
    .is_near(total.value, 10.0 * tolerance)
  for side in [-2.0, 2.0] {
    expect state(edit trial, total.weights, total.value + side * tolerance) fails :contradiction(_)
  }
}

type Few = Int where 2 <= it <= 6
type Decades = Int where 0 <= it <= 20

// Some totals are stated, each with near misses on both sides. A grand total then takes the means
// far away, and observing whatever is still free brings them back.
test "a total stays within its own tolerance, however far the means stray in between" (
  seed: u32,
  size: Few,
  decades: Decades,
) {
  var rng = random.new(seed)
  spreads = List.filled_by(size + 1, _ => F64.from_decimal(1, rng.between(3, 9)))
  truth = List.filled_by(size + 1, _ => 1e3 * rng.normal())
  var model = independent(spreads), accepted = List<Stated>()
  for _ in 0..rng.between(1, size - 1) {
    weights = List.filled_by(size + 1, i => if i < size { F64(rng.between(-2, 2)) } else { 0.0 })
    if weights.all(weight => weight == 0.0) { continue }
    tolerance = 1e-12 * math.exact_dot(weights.map(weight => weight.abs()), spreads)
    for miss in [0.0, rng.float(), -rng.float()] {
      value = math.dot(weights, truth) + miss * tolerance
      state(edit model, weights, value) catch :contradiction(_) { continue }
      accepted.push(Stated { weights, value, tolerance })
    }
  }

  model.observe_total(model.names, F64.from_decimal(1, decades))
  for i in 0..size {
    name = copy model.names[i]
    if not model.determined().has(name) { model.observe(name, truth[i]) }
    for total in accepted { expect_held(model, total) }
  }
}
