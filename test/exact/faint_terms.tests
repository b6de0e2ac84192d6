// Weighted totals in which some terms are too small to affect the sum.
import math
import normals { Model }
import random { Rng }
import ../support/expectations { expect_estimate }
import ../support/models { from_loadings, independent, names, state }

// An optimizer left 1e-20 where it meant 0. In floats, 0.1 + 0.2 isn't quite 0.3.
test "a total's rounding says nothing about a variable that has next to no weight in it" {
  var model = independent([1.0; 3])
  model.observe_weighted_total([("a", 1.0), ("b", 1.0), ("c", 1e-20)], 0.3)
  model.observe("a", 0.1)
  model.observe("b", 0.2)
  expect_estimate(model, "c", 0.0, 1.0)
}

// Well-conditioned variables with spreads of about 1.
fn correlated(edit rng: Rng, size: Size, mean: F64) -> Model {
  from_loadings(
    List.filled(size, mean),
    List.filled_by(size, i => {
      List.filled_by(size, j => if i == j { 1.0 } else if j < i { 0.2 * rng.float() } else { 0.0 })
    }),
  )
}

type MeanDecades = Int where 1 <= it <= 9
type Faintness = Int where 18 <= it <= 307

// Two models hear the same true story. In one, each total also has some terms that are below its
// rounding. The means are up to 1e9 spreads, which makes that rounding large.
test "terms that are too small to affect a total make no difference to any estimate" (
  seed: u32,
  decades: MeanDecades,
  faintness: Faintness,
) {
  var rng = random.new(seed)
  size = rng.between(2, 8)
  held = rng.between(1, size - 1)
  start = correlated(edit rng, size, F64.from_decimal(1, decades))
  truth = start.draw(edit rng, 1).rows[0]
  faint = F64.from_decimal(1, each(decades - faintness, decades - 19, -308, -316, -323))
  var clean = copy start, model = copy start
  for _ in 0..3 * size {
    at = rng.below(held)
    if rng.chance(0.4) {
      clean.observe(start.names[at], truth[at])
      model.observe(start.names[at], truth[at])
    } else {
      weights =
        List.filled_by(size, i => if i == at or (i < held and rng.chance(0.5)) { 0.3 } else { 0.0 })
      with_faint =
        List.filled_by(size, i => if i < held { weights[i] } else { faint * rng.float() })
      state(edit clean, weights, math.dot(weights, truth))
      state(edit model, with_faint, math.dot(with_faint, truth))
    }

    for name in names(size) {
      expect model.mean(name).is_near(clean.mean(name), 1e-4)
      expect model.spread(name).is_near(clean.spread(name), 1e-4)
    }
  }
}

test "a faint term still makes up a difference that isn't rounding" {
  var model = independent([1.0; 2])
  model.observe_weighted_total([("a", 1.0), ("b", 1e-20)], 1.0)
  model.observe("a", 0.5)
  expect model.mean("b").is_near(5e19, 1e7)
  expect model.determined() == ["a", "b"]
}

test "a term that's too faint to show in a total leaves the other no freedom" {
  var model = independent([1.0; 2])
  model.observe_weighted_total([("a", 1.0), ("b", 1e-20)], 1.0)
  expect model.determined() == ["a"]
  expect model.observe_total(["a"], 2.0) fails :contradiction(_)
}

test "an observation counts even if its variable's spread is below the rounding of its mean" {
  var model = from_loadings([1e20, 0.0], [[1.0], [1.0]])
  model.observe("a", 1e20)
  expect model.determined() == ["a", "b"]
}

// The 28th weight is 2.5e-317, and those after it are 0.
test "a total can have bell-shaped weights that fade to nothing" {
  var model = independent([1.0; 36])
  weights = List.filled_by(36, i => (-F64(i * i)).exp())
  state(edit model, weights, 1.0)
  expect model.mean("a").is_near(1.0 / math.dot(weights, weights), 1e-12)
}
