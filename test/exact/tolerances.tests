// How far a total may miss, from both sides.
import math
import normals { Conflict }
import random
import ../support/expectations { expect_estimate }
import ../support/models { from_loadings, independent, independent_around, names, state }

// In each case, one of the things that README.md lists gives a + b a tolerance of a millionth.
test "a total that's stated again may be off by its tolerance, and no more" {
  (mean, spread, total) = each((0.0, 1.0, 1e8), (5e7, 1.0, 0.0), (0.0, 5e5, 0.0))
  var model = from_loadings([mean, mean], [[spread, 0.0], [0.0, spread]])
  model.observe_total(["a", "b"], total)
  sign = each(-1.0, 1.0)
  expect model.observe_total(["a", "b"], total + sign * 1.1e-6) fails :contradiction(_)
  model.observe_total(["a", "b"], total + sign * 0.9e-6)
}

test "an observed variable adds its value to a total's tolerance, and not its starting spread" {
  var model = independent([1e9, 1e9])
  model.observe("a", 3e6)
  model.observe("b", -2e6)
  expect model.observe_total(["a", "b"], 1e6 + 5.5e-8) fails :contradiction(_)
  model.observe_total(["a", "b"], 1e6 + 4.5e-8)
}

test "a variable that started out vague is neither determined early nor judged loosely" {
  var model = independent([1e9, 1.0])
  model.observe_total(["a", "b"], 100.0)
  expect model.spread("a").is_near(1.0, 1e-6)
  model.observe("a", 97.0)
  expect_estimate(model, "b", 3.0, 0.0)
  expect model.observe("b", 3.000001) fails :contradiction(_)
}

test "the rounding in a large total doesn't contradict a small variable" {
  var model = from_loadings([1e9, 0.0, 0.0], [[1.0, 0.0, 0.0], [0.0, 1.0, 0.0], [0.0, 0.0, 1.0]])
  model.observe_total(["a", "b"], 1e9 + 0.1)
  model.observe_total(["b", "c"], 1.0)
  model.observe("a", 1e9)
  model.observe("b", 0.1)
  expect_estimate(model, "c", 0.9, 0.0)
}

test "figures that were rounded by hand contradict their total" {
  var model = independent([10.0; 3])
  for name in names(3) { model.observe(name, 33.33) }
  expect model.observe_total(names(3), 100.0) fails :contradiction(_)
}

test "two timestamps can't be both 5 and 8 apart" {
  var model = independent_around([1.8e12, 1.8e12 + 10.0], [10.0, 10.0])
  elapsed: List<(Text, F64)> = [("b", 1.0), ("a", -1.0)]
  model.observe_weighted_total(elapsed, 5.0)
  conflict = Conflict { stated: 8.0, implied: 5.0 }
  expect model.observe_weighted_total(elapsed, 8.0) fails :contradiction(conflict)
  model.observe("a", 1.8e12)
  expect model.observe("b", 1.8e12 + 6.0) fails :contradiction(_)
  model.observe("b", 1.8e12 + 5.0)
}

test "a total of fifty trillion can't be off by one" {
  var model = independent_around([2e13, 3e13], [1e12, 1e12])
  model.observe("a", 2e13)
  model.observe("b", 3e13)
  conflict = Conflict { stated: 50_000_000_000_001.0, implied: 5e13 }
  expect model.observe_total(["a", "b"], 50_000_000_000_001.0) fails :contradiction(conflict)
  model.observe_total(["a", "b"], 5e13)
}

test "a total of fifteen billion can't be off by a cent" {
  var model = independent_around([6e9, 9e9], [1e8, 1e8])
  model.observe("a", 6_000_000_000.10)
  model.observe("b", 9_000_000_000.20)
  expect model.observe_total(["a", "b"], 15_000_000_000.31) fails :contradiction(_)
  model.observe_total(["a", "b"], 15_000_000_000.30)
}

test "sixty figures agree with their total in decimals and in floats, whichever comes first" {
  are_totals_first = each(false, true)
  figure = 1_000_000_000.10
  var model = independent_around([1e9; 60], [1.0; 60]), in_floats = 0.0
  for _ in 0..60 { in_floats += figure }
  for is_turn_of_totals in [are_totals_first, not are_totals_first] {
    if is_turn_of_totals {
      for total in [60_000_000_006.0, in_floats] {
        expect model.observe_total(names(60), total) succeeds
      }
    } else {
      for name in names(60) { expect model.observe(name, figure) succeeds }
    }
  }
}

type Count = Int where 1 <= it <= 60
type Digits = Int where 8 <= it <= 15

// The figures are whole numbers of cents, with either sign. Any of them may be observed before the
// total is stated, and the rest are observed after it.
test "a total may miss by 1e-14 of its figures, which covers decimals and floats" (
  seed: u32,
  count: Count,
  digits: Digits,
) {
  var rng = random.new(seed)
  cents = List.filled_by(count, _ => rng.between(10.pow(digits - 1), 10.pow(digits)))
  signs = List.filled_by(count, _ => if rng.chance(0.8) { 1 } else { -1 })
  figures = cents.map(each => F64.from_decimal(each, -2))
  weights = signs.map(sign => F64(sign))
  var in_cents = 0, in_floats = 0.0
  for i, sign in signs {
    in_cents += sign * cents[i]
    in_floats += weights[i] * figures[i]
  }

  var model =
    independent_around(figures.map(figure => figure.ceil() + 1.0), List.filled(count, 1.0))
  early = rng.between(0, count)
  for i in 0..early { model.observe(model.names[i], figures[i]) }
  for total in [F64.from_decimal(in_cents, -2), in_floats] { state(edit model, weights, total) }

  tolerance = 1e-14 * math.exact_sum(figures)
  for i in early..=count {
    for row in model.draw(edit rng, 2).rows {
      expect math.exact_dot(weights, row).is_near(in_floats, 10.0 * tolerance)
    }

    if i == early or i == count {
      known = math.exact_dot(weights, model.estimates().map(each => each.mean))
      for side in [-1.1, 1.1] {
        expect state(edit model, weights, known + side * tolerance) fails :contradiction(_)
      }
    }

    if i < count { model.observe(model.names[i], figures[i]) }
  }
}

// Each small figure is just too small to change the running sum, which is the worst case for
// floats.
test "a sum in floats that loses 59 of its 60 figures is accepted" {
  figures = List.filled_by(60, i => if i == 0 { F64(1).ldexp(53) } else { 1.0 })
  var model = independent_around(figures, [1.0; 60])
  for i, name in names(60) { model.observe(name, figures[i]) }
  expect model.observe_total(names(60), figures[0]) succeeds
}
