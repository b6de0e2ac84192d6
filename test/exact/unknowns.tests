// Variables that are given a huge spread, to mean "unknown".
import normals { Model }
import random
import ../support/agreement { Leeway, expect_agreement, expect_same_determined }
import ../support/expectations { expect_rounded }
import ../support/fractions { Exact }
import ../support/models { from_loadings, independent, independent_around, names, state }
import ../support/world { Statement, World }

test "an unknown variable takes its mean and spread from a total" {
  spread = F64.from_decimal(1, each(6..=18))
  var model = independent([spread, 1.0]), rng = random.new(1)
  model.observe_total(["a", "b"], 100.0)
  expect model.mean("a").is_near(100.0, 0.01)
  expect model.estimates().all(estimate => estimate.spread.is_near(1.0, 0.01))
  expect model.determined().is_empty()
  expect model.draw(edit rng, 1000).rows.all(row => (row[0] + row[1]).is_near(100.0, 0.01))
  expect model.observe_total(["a", "b"], each(100.5, 900.0)) fails :contradiction(_)
}

// README.md's limit: a total other than 0 is beyond precision if its tolerance is over a hundredth
// both of its magnitude and of some term's starting spread.
fn is_past_limit(
  world: World,
  model: Model,
  told: [Statement],
  statement: Statement,
  miss: F64,
) -> Bool {
  value = F64(statement.total) + miss
  if value == 0.0 or world.observation(statement) is not none { return false }

  observed = told.filter_map(each => world.observation(each)).map(((i, _)) => i)
  var spreads = List<F64>(), magnitude = 0.0
  for i, weight in statement.weights {
    if observed.has(i) {
      magnitude += (F64(weight) * model.mean(model.names[i]) / world.units[i]).abs()
    } else {
      magnitude += (F64(weight) * F64(world.means[i])).abs()
      spreads.push(F64(weight.abs()) * world.spread(i))
    }
  }

  second = spreads.sorted().reversed().get(1) else 0.0
  limit = 100.0 * 1e-12 * spreads.sum(spread => min(spread, 1e9 * second))
  max(magnitude, value.abs()) < limit and spreads.any(spread => 0.0 < spread < limit)
}

// A weight of 1e15 on a spread of 1 is a spread of 1e15 in other units. The totals are of a few
// units or a few thousand, or all 0, and each names at most one of the unknown variables.
fn compare(seed: Int, size: Size, is_all_zero: Bool) {
  var rng = random.new(seed)
  count = rng.between(1, size)
  var world = World.with_unknowns(edit rng, size, count)
  if is_all_zero {
    (world.means, world.truth) = (List.filled(size, 0), List.filled(size, 0))
  }

  scales = List.filled_by(size, i => if i < count { 10.pow(rng.between(6, 18)) } else { 1 })
  var model = world.model(), exact = Exact.new(world.means, world.covariance)
  var told = List<Statement>()
  for _ in 0..size + 4 {
    plain = world.true_statement(edit rng, told)
    if plain.weights[..count].count(weight => weight != 0) > 1 { continue }
    weights = List.filled_by(size, i => plain.weights[i] * scales[i])
    statement = Statement { weights, total: plain.total }

    // A total is allowed a thousandth of its second largest spread, which is at most about 20.
    if exact.knows_total(weights) {
      multiples = exact.split(weights).multiples.sum(multiple => multiple.abs())
      miss = 0.05 * (1.0 + multiples)
      if is_past_limit(world, model, told, statement, miss) {
        expect world.tell(edit model, statement, miss) fails :beyond_precision
      } else {
        expect world.tell(edit model, statement, miss) fails :contradiction(_)
      }
    }

    world.tell(edit model, statement)
    exact.observe(weights, statement.total)
    told.push(plain)
    expect_agreement(world, model, exact, 1e-6, i => {
      Leeway { yardstick: 1.0 / F64(scales[i]) + exact.spread(i) }
    })

    expect_same_determined(model, exact)
  }
}

type Few = Int where 1 <= it <= 7

test "totals with an unknown variable agree with the exact model, in any order and units" (
  seed: u32,
  size: Few,
  is_all_zero: Bool,
) {
  compare(seed, size, is_all_zero)
}

// One lie is a total of 0.25, of an unknown and terms whose spreads are 11, 3.3 and 1.
test "a lie that's past the limit on unknowns is beyond precision" { compare(941348368, 4, true) }

test "one unknown variable is answered however vague it is, and whatever the total" {
  spread = each(1e12, 1e15, 1e30, 1e150)
  total = each(0.0, 1e-3, 100.0, 1e7)
  var model = independent([spread, 1.0]), rng = random.new(1)
  model.observe_total(["a", "b"], total)
  expect model.spread("a").is_near(1.0, 1e-9)
  expect model.draw(edit rng, 10).rows.all(row => (row[0] + row[1]).is_near(total, 1e-8))
  expect model.observe_total(["a", "b"], total + 0.01) fails :contradiction(_)
  model.observe("b", 0.0)
  expect model.observe_total(["a"], total + 1e-6) fails :contradiction(_)
}

// The answer is that a and c each have a spread of a half.
test "two unknown variables in one total are answered rightly, or refused with no effect" {
  spread = F64.from_decimal(1, each(6..=18))
  var model = independent([spread, 1.0, spread])
  state(edit model, [1.0, 0.0, -1.0], 0.0)
  before = model.estimates()
  state(edit model, [1.0, 1.0, 1.0], 100.0) catch :beyond_precision {
    expect spread > 1e9 and model.estimates() == before
    return
  }

  expect model.spread("a").is_near(0.5, 0.01)
  expect state(edit model, [1.0, 1.0, 1.0], 100.5) fails :contradiction(_)
}

// The tolerance is 2, so the limit is 200.
test "a total is beyond precision if its figures and a term are both under 100 tolerances" {
  unit = each(1.0, 1e-100, 1e100)
  weights = [unit; 3]
  start = independent([1e12, 190.0, 1e12])
  var model = copy start
  expect state(edit model, weights, 190.0 * unit) fails :beyond_precision
  state(edit model, weights, each(0.0, 210.0) * unit)

  model = independent([1e12, 210.0, 1e12])
  state(edit model, weights, 190.0 * unit)

  model = start
  model.observe("c", 0.0)
  state(edit model, weights, 190.0 * unit)
}

test "the vaguest variable allows a total a thousandth of the next one's spread, and no more" {
  var model = independent([1e15, 1.0])
  model.observe_total(["a", "b"], 100.0)
  expect model.observe_total(["a", "b"], 100.0011) fails :contradiction(_)
  model.observe_total(["a", "b"], 100.0009)
}

// c is correlated with e, so its total is solved last. The others pin nothing until then.
test "unknown variables are pinned through each other" {
  var model = from_loadings([0.0; 5], [
    [1e15, 0.0, 0.0, 0.0, 0.0],
    [0.0, 1e15, 0.0, 0.0, 0.0],
    [0.0, 0.0, 1e15, 0.0, 1e13],
    [0.0, 0.0, 0.0, 1.0, 0.0],
    [0.0, 0.0, 0.0, 0.0, 1.0],
  ])

  state(edit model, [1.0, -1.0, 0.0, 0.0, 0.0], 0.0)
  state(edit model, [0.0, 1.0, -1.0, 0.0, 0.0], 0.0)
  state(edit model, [0.0, 0.0, 1.0, -1.0, 0.0], 0.0)
  expect model.estimates().all(estimate => estimate.spread.is_near(1.0, 1e-3))
}

test "unknown flows that balance take their estimates from the known ones" {
  var model = independent_around([0.0, 0.0, 0.0, 50.0, 40.0], [1e6, 1e6, 1e6, 10.0, 10.0])
  state(edit model, [1.0, -1.0, -1.0, 0.0, 0.0], 0.0)
  state(edit model, [0.0, 1.0, 1.0, -1.0, -1.0], 0.0)
  expect_rounded(model, "a", 90.0, 14.1421)
  expect model.determined().is_empty()

  model.observe("a", 100.0)
  expect_rounded(model, "d", 55.0, 7.0711)
  expect_rounded(model, "e", 45.0, 7.0711)
  expect model.determined() == ["a"]
}

test "sixty unknown variables can be observed after their total" {
  var model = independent([1e15; 60])
  model.observe_total(names(60), 6000.0)
  for name in names(59) { model.observe(name, 100.0) }
  expect model.observe("x59", 100.001) fails :contradiction(_)
  model.observe("x59", 100.0)
}

test "a total that's 0 but for its rounding is accepted, as is a total of 0 with a faint term" {
  var model = independent([1.0; 5])
  model.observe_total(names(3), 0.1 + 0.2 - 0.3)
  state(edit model, [0.0, 0.0, 0.0, 1.0, 1e-20], 0.0)
  expect model.spread("d").is_near(1e-20, 1e-30)
}

// a has a correlation of 0.6 with c.
test "a vague variable that's correlated with another keeps its whole tolerance" {
  var model = from_loadings([0.0; 3], [[1e15, 0.0, 0.0], [0.0, 1.0, 0.0], [0.6, 0.0, 0.8]])
  expect model.observe_total(["a", "b"], 100.0) fails :beyond_precision
  model.observe_total(["a", "b"], 0.0)
  expect model.spread("a").is_near(1.0, 1e-9)
  expect model.spread("c").is_near(0.8, 1e-9)
}

test "an unknown variable can be observed at any value" {
  value = each(0.0, 1e-320, 97.0, 1e300)
  var model = independent([1e15])
  expect model.observe("a", value) succeeds
}

// As in determined.tests, d can't be held still, so only the steadiest variables are determined.
test "an unknown variable keeps its spread when others can't be called determined" {
  var model = from_loadings([0.0; 7], [
    [1e7, -2e7, -2e7, 0.0, 0.0],
    [-3e10, -3e10, 1e10, 0.0, 0.0],
    [-3.0, -1.0, -3.0, 0.0, 0.0],
    [-3e10 - 3.0, -3e10 - 1.0, 1e10 - 3.0, 0.0, 0.0],
    [1e7 - 3.0, -2e7 - 1.0, -2e7 - 3.0, 0.0, 0.0],
    [0.0, 0.0, 0.0, 1e15, 0.0],
    [0.0, 0.0, 0.0, 0.0, 1.0],
  ])

  model.observe_total(["f", "g"], 100.0)
  state(edit model, [1.0, 0.0, -1.0, 0.0, 0.0], 0.0)
  state(edit model, [1.0, 2.0, -1.0, 2.0, -1.0], 0.0)
  expect model.spread("f").is_near(1.0, 1e-9)
}
