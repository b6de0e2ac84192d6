// Evidence that was accepted, though it was slightly off, mustn't be held against what comes later.
import math
import normals { Model }
import random
import ../support/fractions { Exact }
import ../support/models { from_loadings, independent, names }
import ../support/world { Statement, World, largest_miss }

// The two totals agree to 1e-12 of their size, until observing a makes that size 100.
test "a free variable can be observed after two totals that only just agreed" {
  var model = independent([1e9, 1.0])
  model.observe_total(["a", "b"], 100.0)
  model.observe_total(["a", "b"], 100.0005)
  model.observe("a", 97.0)
  expect model.mean("b").is_near(3.00025, 0.00026)
}

test "a total keeps the size that its near miss needs, and no other total does" {
  var model = independent([1e9, 1.0, 1.0])
  model.observe_total(["a", "b"], 100.0)
  model.observe_total(["a", "b"], 100.0005)
  model.observe_total(["a", "c"], 100.0)
  model.observe("a", 97.0)
  expect model.observe("b", 3.002) fails :contradiction(_)
  expect model.observe("c", 3.000001) fails :contradiction(_)
}

// The second difference misses the first by the whole tolerance, so it may be refused.
test "a free sum is accepted after two differences that only just agreed" {
  var model = independent([1e9, 1e9])
  model.observe_weighted_total([("a", 1.0), ("b", -1.0)], 94.0)
  model.observe_weighted_total([("a", 1.0), ("b", -1.0)], 94.002) catch :contradiction(_) {}
  model.observe_total(["a", "b"], 100.0005)
  expect model.mean("a").is_near(97.0, 0.01)
  expect model.mean("b").is_near(3.0, 0.01)
}

// c is a + b, and all three are fixed, but rounding gives c a trace of d. That trace is magnified
// if a and b are nearly the same. Observing d shrinks the size that its near miss needs.
test "a free variable can be observed after a near miss, though a relation's rounding follows it" {
  var rng = random.new(each(0..50))
  difference = each(1.0, 1e-2, 1e-4, 1e-5)
  [a, apart, d] = [1.0, difference, 1e9].map(scale => {
    List.filled_by(4, i => if i < 3 { scale * rng.normal() } else { 0.0 })
  }) else panic("there are three")

  b = List.filled_by(4, i => a[i] + apart[i])
  c = List.filled_by(4, i => a[i] + b[i])
  var model = from_loadings([0.0; 5], [a, b, c, d, [0.0, 0.0, 0.0, 1e9]])
  for name in names(3) { model.observe(name, 0.0) }
  model.observe_total(["d", "e"], 100.0)
  model.observe_total(["d", "e"], 100.0009)
  expect model.observe("d", model.mean("d") + model.spread("d")) succeeds
}

// All the variables are copies of one, and two copies may differ by 2.1e-7.
test "misses of a relation can't pile up, by each one starting from the last" {
  side = each(-1.0, 1.0)
  var model = from_loadings([0.0; 20], List.filled(20, List.filled(1, 1.0)))
  model.observe("b", 0.0)
  for name in names(20)[2..].reversed() {
    for miss in [2e-7, 1e-7, 0.0] {
      model.observe(name, model.mean(name) + side * miss) catch :contradiction(_) { continue }
      break
    }
  }

  expect model.determined().size == 20
  expect model.estimates().all(estimate => estimate.mean.abs() <= 2.2e-7)
}

fn expect_accepts_own_means(start: Model, model: Model) {
  estimates = model.estimates()
  for estimate in estimates {
    var trial = copy model
    trial.observe(estimate.name, estimate.mean)
  }

  // This adds up variables in very different units, so it can be past README.md's limit.
  total = math.exact_sum(estimates.map(each => each.mean))
  var trial = copy model
  trial.observe_total(model.names, total) catch :beyond_precision {
    spreads = start.estimates().map(each => each.spread)
    limit = 1e-10 * math.exact_sum(spreads)
    expect 0.0 < total.abs() < limit and spreads.any(spread => 0.0 < spread < limit)
  }
}

type Few = Int where 2 <= it <= 9
type Decades = Int where 0 <= it <= 2

test "however far the slack was stretched, what's free, implied or said before is accepted" (
  seed: u32,
  size: Few,
  decades: Decades,
  is_to_the_edge: Bool,
) {
  bits = if is_to_the_edge { 24 } else { 0 }
  var rng = random.new(seed)
  world = World.with_sums(edit rng, size, decades)
  var model = world.model(), exact = Exact.new(world.means, world.covariance)
  var told = List<Statement>(), lies = List<(Statement, F64)>()
  for _ in 0..2 * size {
    statement = world.true_statement(edit rng, told)
    if exact.knows_total(statement.weights) {
      first_miss = 1e-5 * rng.normal() * world.size_of(statement, model, told)
      if largest_miss(world, model, statement, first_miss, bits) is some(miss) {
        world.tell(edit model, statement, miss)
        lies.push((statement, miss))
      }
    } else {
      world.tell(edit model, statement)
      exact.observe(statement.weights, statement.total)
      told.push(statement)
    }

    expect_accepts_own_means(world.model(), model)
  }

  before = model.estimates()
  for (statement, miss) in lies { world.tell(edit model, statement, miss) }
  expect model.estimates() == before
}

// However many sums are pushed to the very edge, the rounding of later means can't tip one over.
test "a free total is accepted after each total before it was missed by all that's allowed" (
  seed: u32,
  size: Few,
) {
  var rng = random.new(seed)
  world = World.new(edit rng, size, 0)
  var model = world.model(), exact = Exact.new(world.means, world.covariance)
  var told = List<Statement>()
  for _ in 0..2 * size {
    statement = world.true_statement(edit rng, told)
    if exact.knows_total(statement.weights) { continue }
    expect world.tell(edit model, statement) succeeds
    exact.observe(statement.weights, statement.total)
    told.push(statement)
    first_miss = 1e-11 * rng.normal() * world.size_of(statement, model, told)
    if largest_miss(world, model, statement, first_miss, 24) is some(miss) {
      world.tell(edit model, statement, miss)
    }
  }
}
