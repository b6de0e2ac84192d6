// Relations that only the covariance implies, and the slack that they have.
import normals { Model }
import random
import ../support/models { from_loadings, names, smooth_curve }

// The entries add up to exactly 0, but the rows only do so to eight places.
test "restating a total that a rounded covariance implies takes no freedom away" {
  var rng = random.new(1)
  var shares = Model.new(
    names(3),
    [20.0, 30.0, 50.0],
    [
      [0.66666667, -0.33333333, -0.33333333],
      [-0.33333333, 0.66666665, -0.33333333],
      [-0.33333333, -0.33333333, 0.66666666],
    ],
  )

  before = shares.estimates()
  shares.observe_total(names(3), 100.0)
  for earlier in before {
    expect shares.spread(earlier.name).is_near(earlier.spread, 1e-7)
  }

  for row in shares.draw(edit rng, 100).rows {
    expect (row[0] + row[1] + row[2]).is_near(100.0, 1e-12)
  }
}

test "a relation that only the covariance implies has slack, until it's stated" {
  loose = from_loadings([0.0, 0.0, 0.0], [[3.0, 0.0], [0.0, 4.0], [3.0, 4.0]])
  terms: List<(Text, F64)> = [("a", 1.0), ("b", 1.0), ("c", -1.0)]
  var model = copy loose
  expect model.observe_weighted_total(terms, 2e-6) fails :contradiction(_)
  model.observe_weighted_total(terms, 7e-7)
  expect model.observe_weighted_total(terms, 7e-7 + 1e-10) fails :contradiction(_)
}

test "a covariance that isn't quite singular gives a relation up to 1e-5 of slack" {
  var model = from_loadings([0.0, 0.0], [[1.0, 0.0], [1.0, 0.99e-6]])
  model.observe("a", 0.0)
  expect model.determined() == ["a", "b"]
  expect model.observe("b", 1e-5) fails :contradiction(_)
  model.observe("b", 9e-6)
}

// README.md's example. The covariance implies e = b + c, and d follows from the evidence only by
// 3,500 times that relation. Its terms' spreads then add up to 6.3e6.
test "a relation's slack is magnified in what follows from it, until the relation is stated" {
  var model = from_loadings(
    [24.48, -793.53, 618.21, 735.61, 958.81],
    [[8.0, 0.0], [0.03, -0.08], [0.0, -900.0], [-70.0, -90.0], [0.03, -900.08]],
  )

  model.observe("c", -371.79)
  model.observe_weighted_total([("b", -1.0), ("c", -2.0), ("e", 3.0)], 1443.34)
  expect model.determined().has("d")
  expect model.mean("d").is_near(664.61, 1e-6)
  sign = each(-1.0, 1.0)
  expect model.observe("d", 664.61 + sign * 6.3) fails :contradiction(_)
  var lenient = copy model
  lenient.observe("d", 664.61 + sign * 0.07)

  model.observe_weighted_total([("e", 1.0), ("b", -1.0), ("c", -1.0)], 1134.13)
  expect model.observe("d", 664.61 + sign * 0.07) fails :contradiction(_)
  model.observe("d", 664.61)
}

// The factor leaves out up to a millionth of a spread, and extrapolating along the curve magnifies
// that about a thousand times.
test "every point of a smooth curve can be observed, though rounding hides most of its freedom" {
  reach = each(3.0, 6.0, 20.0)
  var rng = random.new(each(0..3))
  (start, curve) = smooth_curve(reach, List.filled_by(60, _ => rng.normal()))
  var model = copy start
  for at, name in names(40) {
    model.observe(name, curve[at])
    for i, estimate in model.estimates() {
      if estimate.spread == 0.0 {
        expect estimate.mean.is_near(curve[i], 2e-3 * start.spread(estimate.name))
      }
    }
  }
}

// These totals have no figures to speak of, so only the starting spreads give them a tolerance.
test "a smooth curve that fades to 0 can be stated as totals of one variable each" {
  var rng = random.new(each(0..3))
  shocks = List.filled_by(60, j => if j < 15 { rng.normal() } else { 0.0 })
  (start, curve) = smooth_curve(3.0, shocks)
  var model = copy start
  for at, name in names(40) { expect model.observe_total([name], curve[at]) succeeds }
}

// The covariance implies a + c = 0, and beside those two, b is lost in that relation's slack. The
// first two totals then left b some freedom that dragged c along, however far the third moved it.
test "freedom that's left by a relation's slack can't stretch that relation" {
  var model = from_loadings([0.0; 3], [[2e8, 0.0], [0.0, 2.0], [-2e8, 0.0]])
  b = each(0.0, 50.0)  // The others are 0.
  model.observe_weighted_total([("a", 2.0), ("b", 1.0)], b)
  model.observe_weighted_total([("a", 2.0), ("b", 1.0), ("c", -2.0)], b)
  terms: List<(Text, F64)> = [("a", 1.0), ("b", 1.0), ("c", -2.0)]
  expect model.observe_weighted_total(terms, each(400.0, -4e3, 1e12)) fails :contradiction(_)
  model.observe_weighted_total(terms, b)
  expect model.mean("b").is_near(b, 1e-6)
}
