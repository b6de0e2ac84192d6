// Which variables are listed as determined, where some have very little freedom left.
import random
import ../support/models { from_loadings, independent, names }

// c is a + b, so the total leaves it a ten-thousandth of b.
test "a sum that keeps a little freedom isn't determined" {
  var model = from_loadings([0.0; 3], [[1e4, 0.0], [0.0, 1.0], [1e4, 1.0]])
  model.observe_weighted_total([("a", 1.0), ("b", 0.9999)], 0.0)
  expect model.determined().is_empty()
  expect model.spread("c").is_near(1e-4, 1e-9)
}

type PartCount = Int where 1 <= it <= 6
type Decades = Int where 5 <= it <= 9

// A total ties a sum to a sliver of an outside variable. The variables come in any order and any
// units, so any of them can be the one that the factoring finds to be a combination of the others.
test "a sum is free if it keeps a billionth of its spread, and determined if it keeps none" (
  seed: u32,
  part_count: PartCount,
  decades: Decades,
) {
  var rng = random.new(seed)
  size = part_count + 2
  var order = List.filled_by(size, i => i)
  rng.shuffle(edit order)
  (sum, outside, parts) = (order[0], order[1], order[2..])
  units = List.filled_by(size, _ => (20.0 * rng.normal()).exp())
  var loadings = List.filled(size, List.filled(size, 0.0))
  loadings[outside][outside] = units[outside]
  for part in parts {
    loadings[part][part] = units[part]
    loadings[sum][part] = units[sum]
  }

  labels = names(size)
  var model = from_loadings(List.filled(size, 0.0), loadings)
  sliver = F64.from_decimal(1, -decades) * F64(part_count).sqrt()
  var terms = parts.map(part => (copy labels[part], 1.0 / units[part]))
  terms.push((labels[outside], sliver / units[outside]))
  model.observe_weighted_total(terms, 0.0)
  expect model.determined().is_empty()
  expect (model.spread(labels[sum]) / units[sum]).is_near(sliver, 1e-4 * sliver)

  model.observe(labels[outside], 0.0)
  expect model.determined().has(labels[sum])
}

// d is b + c, and e is a + c. Holding d still would keep both totals, but take e's freedom away.
test "a variable isn't called determined if that would distort another's spread" {
  var model = from_loadings([0.0; 5], [
    [1e7, -2e7, -2e7],
    [-3e10, -3e10, 1e10],
    [-3.0, -1.0, -3.0],
    [-3e10 - 3.0, -3e10 - 1.0, 1e10 - 3.0],
    [1e7 - 3.0, -2e7 - 1.0, -2e7 - 3.0],
  ])

  model.observe_weighted_total([("a", 1.0), ("c", -1.0)], 0.0)
  model.observe_weighted_total([("a", 1.0), ("b", 2.0), ("c", -1.0), ("d", 2.0), ("e", -1.0)], 0.0)
  expect model.spread("e").is_near(7.056078, 1e-4)
}

test "evidence that barely stands out from rounding doesn't freeze a variable that's still free" {
  var model = from_loadings([0.0; 4], [
    [1e12, 0.0, 0.0, 0.0],
    [0.0, 1e12, 0.0, 0.0],
    [0.0, 0.0, 1.0, 0.0],
    [0.0, 0.0, 1.0, 0.005],
  ])

  model.observe_total(["a", "b"], 0.0)
  model.observe_total(["a", "b", "c"], 0.0)
  expect model.spread("d").is_near(0.005, 1e-4)
}

// As in README.md's example, d's error is about 0.1. But here it also has a shock of its own.
test "a spread over a millionth of what it started as is never taken for error" {
  var model = from_loadings([0.0; 4], [
    [0.03, -0.08, 0.0],
    [0.0, -900.0, 0.0],
    [0.03, -900.08, 0.0],
    [-70.0, -90.0, 2e-3],
  ])

  model.observe("b", 0.0)
  model.observe_weighted_total([("a", -1.0), ("b", -2.0), ("c", 3.0)], 0.0)
  expect model.spread("d").is_near(2e-3, 1e-6)
}

test "a small variable that two large totals determine leaves no error in its own total" {
  var model = independent([1e7, 3e7, 1.0, 1.0, 1.0]), rng = random.new(1)
  model.observe_total(["c", "d", "e"], 1.0)
  model.observe_weighted_total([("a", 0.1), ("b", 0.7)], 1e6)
  model.observe_weighted_total([("a", 0.3), ("b", 2.1), ("c", 1.0)], 3e6 + 0.5)
  expect model.determined() == ["c"]
  expect model.mean("c").is_near(0.5, 1e-7)
  expect model.spread("d").is_near(F64(0.5).sqrt(), 1e-7)
  for draw in model.draw(edit rng, 100).labeled() {
    expect (draw["c"] + draw["d"] + draw["e"]).is_near(1.0, 1e-13)
  }
}

// Somewhere in this range, the four large variables come to count as determined.
test "a small variable stays free when large ones that follow it are lost in rounding" {
  large = 1e12 * F64(1.2).powi(each(0..30))
  var model = independent([large, large, large, large, 1.0])
  for name in ["b", "c", "d"] {
    model.observe_weighted_total([("a", 1.0), (name, -1.0)], 0.0)
  }

  model.observe_total(names(5), 0.0)
  expect model.spread("e").is_near(1.0, 1e-6)
}

// After the evidence, a and c have spreads of about 1, which is within their doubts. Calling them
// determined left b free by itself, and draws then missed the first total by b's whole spread.
test "variables aren't called determined if that would break a total in the draws" {
  var rng = random.new(1)
  var model = from_loadings([0.0; 7], [
    [3e7, 0.0, -3e7],
    [0.0, -3.0, 3.0],
    [0.0, -3e8, 1e8],
    [1e3, 3e3, 3e3],
    [-1e5, 3e5, 0.0],
    [-1.0, 3.0, 0.0],
    [0.0, 0.0, 0.0],
  ])

  model.observe_weighted_total([("a", -1.0), ("b", -2.0), ("c", 1.0)], 0.0)
  model.observe("e", 0.0)
  expect model.determined() == ["e", "f", "g"]
  expect model.spread("c").is_near(2.1176836, 1e-6)
  for draw in model.draw(edit rng, 100).labeled() {
    expect (draw["c"] - draw["a"] - 2.0 * draw["b"]).is_near(0.0, 1e-6)
  }
}
