// However wild or tight the readings are, exact evidence is judged as it is without them, and
// holds.
import math
import normals { Model }
import random { Rng }
import ../support/expectations { expect_rounded }
import ../support/fractions { Exact }
import ../support/models { from_loadings, independent, independent_around, smooth_curve, state }
import ../support/world { Statement, World, expect_draws_obey, largest_miss }

// Its margin is down to a millionth of its terms' spreads, and it's up to 1e12 of them off.
fn give_wild(edit model: Model, world: World, sum: Statement, label: Str, edit rng: Rng) {
  spreads = List.filled_by(sum.weights.size, i => F64(sum.weights[i].abs()) * world.spread(i))
  size = max(math.sum(spreads), 1.0)
  value = F64(sum.total) + size * rng.normal() * F64.from_decimal(1, rng.between(-6, 12))
  margin = size * F64.from_decimal(1, rng.between(-6, 1))
  model.give_weighted_reading(label, world.terms(sum.weights), value, margin)
}

fn tell_both(seed: Int, size: Size, decades: Size, has_misses: Bool) {
  var rng = random.new(seed)
  world = World.with_sums(edit rng, size, decades)
  var model = world.model(), plain = world.model(), exact = Exact.new(world.means, world.covariance)
  var sums = List<Statement>(), told = List<Statement>()
  for _ in 0..3 * size {
    sum = world.true_statement(edit rng, sums)
    sums.push(sum)
    if rng.chance(0.6) {
      label = "{rng.below(2 * size)}"
      var without = copy model
      without.withdraw_reading(label) catch :unknown_label(_) {}
      give_wild(edit model, world, sum, label, edit rng)

      // Where spreads are far apart, a relation's slack can leave a fixed sum a little freedom.
      if decades <= 2 and exact.knows_total(sum.weights) {
        expect model.estimates() == without.estimates()
      }
    } else if has_misses and exact.knows_total(sum.weights) {
      first_miss = 1e-5 * rng.normal() * world.size_of(sum, plain, told)
      miss = largest_miss(world, plain, sum, first_miss, 24) else continue
      world.tell(edit plain, sum, miss)
      world.tell(edit model, sum, miss)
    } else {
      world.tell(edit plain, sum)
      world.tell(edit model, sum)
      exact.observe(sum.weights, sum.total)
      told.push(sum)
    }

    expect model.determined() == plain.determined()
    expect_draws_obey(world, model, told, edit rng)
  }

  for line in model.report() { model.withdraw_reading(line.label) }
  expect model.estimates() == plain.estimates()
}

type Few = Int where 2 <= it <= 9
type Decades = Int where 0 <= it <= 2

test "wild readings and exact evidence are all accepted, and the evidence holds in the draws" (
  seed: u32,
  size: Few,
  decades: Decades,
  has_misses: Bool,
) {
  tell_both(seed, size, decades, has_misses)
}

// In each, the sum follows from a stated relation and another total, whose rounding differs.
test "a wild reading of a sum that a stated relation helps to fix changes no estimate" {
  seed = each(775, 3063, 7042)
  tell_both(seed, 2 + seed % 8, seed / 8 % 3, seed / 24 % 4 == 0)
}

// In the last five, rounding once broke a total, and a reading was refused.
test "the same holds where spreads are far apart" {
  seed = each(each(0..200), 5823, 36078, 37583, 42430, 48470)
  tell_both(seed, 2 + seed % 8, 3 + seed / 8 % 5, false)
}

test "the same holds for thirty variables" {
  set_time_limit(120s)
  tell_both(1, 30, each(1, 6), false)
}

// The last total follows from the others, but only to the rounding of their weights.
test "a small total holds when a reading takes two large ones that imply it far away" {
  seed = each(each(0..50), 100, 803, 1397)
  var rng = random.new(seed)
  (wildness, decades) = (seed % 13, seed / 13 % 7)
  [a, b, c, d, _] = List.filled_by(5, _ => rng.normal().exp()) else panic("there are five")
  var model = independent(List.filled_by(5, _ => F64.from_decimal(1, rng.between(0, decades))))
  unit = rng.normal()
  state(edit model, [a, b, c, 0.0], 1.0)
  state(edit model, [unit * a, unit * b, 0.0, unit * d], 2.0 * unit)
  state(edit model, [0.0, 0.0, c, -d], -1.0)
  start = copy model
  model.give_reading("c", "c", 1.0, 0.001)
  model.give_reading("a", "a", rng.normal() * F64.from_decimal(1, wildness + decades), 1.0)
  terms = [c * model.mean("c"), -d * model.mean("d")]
  tolerance =
    1e-12 * F64.from_decimal(1, decades) * (c + d) + 1e-14 * (terms[0].abs() + terms[1].abs())
  expect (terms[0] + terms[1]).is_near(-1.0, tolerance)
  expect model.determined() == start.determined()
}

// While a and b are near 3e17, their difference is rounded to a multiple of 64.
test "a total doesn't keep the rounding of huge means that a reading brings back" {
  var model = independent([1e9; 3])
  state(edit model, [1.0, -1.0, 0.0], 94.0)
  state(edit model, [1.0, 1.0, 1.0], 1e18)
  model.give_reading("a", "a", 96.0, 0.01)
  model.give_reading("b", "b", 4.0, 0.01)
  expect model.mean("a").is_near(97.0, 0.002) and model.mean("b").is_near(3.0, 0.002)
}

// The means of 1e6 allow the near miss, and means near 0 wouldn't.
test "a total's near miss isn't held against a reading that shrinks its figures" {
  var model = independent([1.0; 3])
  state(edit model, [1.0, 1.0, 1.0], 3e6)
  state(edit model, [1.0, -1.0, 0.0], 0.0)
  state(edit model, [1.0, -1.0, 0.0], 1e-8)
  model.give_reading("a", "a", 0.0, 1e-6)
  expect model.mean("a").abs() < 1e-4
  expect model.mean("b").is_near(model.mean("a"), 2e-8)
}

test "a reading that would break a total through a faint term is beyond precision" {
  var model = from_loadings([0.0; 3], [[1.0, 0.0, 0.0], [0.0, 1.0, 0.0], [0.6, 0.0, 0.8]])
  state(edit model, [1.0, 1.0, 1e-20], 0.3)
  model.observe("a", 0.1)
  model.observe("b", 0.2)
  expect model.give_reading("c", "c", 1e10, 0.8) fails :beyond_precision
  model.give_reading("c", "c", 1.94, 0.8)
  expect_rounded(model, "c", 1.0, 0.5657)
}

// The reading moves c at first, since only the second total is solved for. That breaks the first.
test "a wild reading of a total changes no estimate, though another total differs faintly from it" {
  var model = independent([1.0; 3])
  state(edit model, [1.0, 1.0, 0.0], 1.0)
  state(edit model, [1.0, 1.0, 1e-14], 1.0)
  before = model.estimates()
  model.give_total_reading("wild", ["a", "b"], 1e6, 1e-6)
  expect model.estimates() == before
}

// a and b are unknown, and c is what's lost between them.
test "readings of two unknowns in one total inform its small term" {
  var model = independent_around([0.0, 0.0, 5.0], [1e15, 1e15, 1.0])
  state(edit model, [1.0, -1.0, -1.0], 0.0)
  model.give_reading("in", "a", 100.0, 1.0)
  model.give_reading("out", "b", 92.0, 1.0)
  expect_rounded(model, "a", 99.0, 0.8165)
  expect_rounded(model, "b", 93.0, 0.8165)
  expect_rounded(model, "c", 6.0, 0.8165)
}

// Neighboring points are nearly the same, so most of the covariance is lost in rounding.
test "honest readings of a smooth curve are unsurprising, and wild ones are accepted" {
  (reach, wildness) = (each(2.0, 6.0, 20.0), each(1.0, 1e6))
  var rng = random.new(each(0..2))
  (start, curve) = smooth_curve(reach, List.filled_by(60, _ => rng.normal()))
  var model = copy start
  for label in 0..30 {
    var weights = List.filled(40, 0.0)
    for _ in 0..rng.between(1, 4) { weights[rng.below(40)] = rng.normal() }
    if rng.chance(0.25) {
      state(edit model, weights, math.dot(weights, curve))
    } else {
      margin = F64.from_decimal(1, rng.between(-5, 0))
      value = math.dot(weights, curve) + wildness * margin * rng.normal()
      terms = List.filled_by(40, i => (copy model.names[i], weights[i]))
      model.give_weighted_reading("{label}", terms, value, margin)
    }
  }

  expect model.report().all(line => line.surprise.abs() < 5.0 * wildness)
}
