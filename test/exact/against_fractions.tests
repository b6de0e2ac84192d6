// Gives the package and the exact model the same random evidence, and compares them after each
// piece.
import math
import normals { Model }
import random { Rng }
import ../support/agreement { Leeway, expect_agreement, expect_same_determined }
import ../support/fractions { Exact }
import ../support/world { Statement, World, expect_draws_obey }

fn expect_sum_agrees(world: World, model: Model, exact: Exact, weights: [Int]) {
  sum = model.estimate_weighted_total(world.terms(weights))
  size = math.sum(List.filled_by(weights.size, i => F64(weights[i].abs()) * world.spread(i)))
  expect sum.mean.is_near(exact.mean_of(weights), 1e-8 * size + 1e-11)
  expect sum.spread.is_near(exact.spread_of(weights), 1e-8 * size)
}

// Misstates a total that's already known, and expects the refusal to give both figures.
fn expect_contradiction(world: World, model: Model, truth: Statement, error: Int) {
  lie = Statement { ..truth, total: truth.total + error }
  var trial = copy model
  world.tell(edit trial, lie) catch :contradiction(conflict) {
    (stated, implied) = (world.figure(lie), world.figure(truth))
    expect conflict.stated == stated
    expect conflict.implied.is_near(implied, 1e-4 * (stated - implied).abs())
    return
  }

  panic("a contradiction was accepted")
}

fn compare(seed: Int, size: Size, decades: Size) {
  var rng = random.new(seed)
  world = World.new(edit rng, size, decades)
  var model = world.model(), exact = Exact.new(world.means, world.covariance)
  var told = List<Statement>()
  for _ in 0..size + 4 {
    statement = world.true_statement(edit rng, told)
    expect_sum_agrees(world, model, exact, statement.weights)
    if exact.knows_total(statement.weights) {
      error = (1e-4 * world.size_of(statement, model, told)).to_int() else panic("it's too large")
      expect_contradiction(world, model, statement, error + 1)
    }

    world.tell(edit model, statement)
    exact.observe(statement.weights, statement.total)
    told.push(statement)
    expect_agreement(world, model, exact, 1e-8, i => {
      Leeway { yardstick: world.spread(i), extra_for_mean: 1e-12 }
    })

    expect_same_determined(model, exact)
    expect_draws_obey(world, model, told, edit rng)
  }
}

type Few = Int where 1 <= it <= 9
type Decades = Int where 0 <= it <= 2

test "a few variables agree with the exact model" (seed: u32, size: Few, decades: Decades) {
  compare(seed, size, decades)
}

test "three dozen variables agree with the exact model" {
  set_time_limit(120s)
  compare(each(0..4), 36, 1)
}

// How far README.md lets a weighted sum be from its exact value, where spreads are far apart.
fn limit(world: World, model: Model, exact: Exact, told: [Statement], statement: Statement) -> F64 {
  split = exact.split(statement.weights)
  var tolerances = world.tolerance_of(statement, model, told), relation_size = 0.0
  for at, multiple in split.multiples {
    tolerances += multiple.abs() * world.tolerance_of(told[at], model, told)
  }

  for i, weight in split.rest { relation_size += weight.abs() * world.spread(i) }
  1e-6 * relation_size + 2.0 * tolerances
}

fn expect_within_limits(world: World, model: Model, exact: Exact, told: [Statement]) {
  for i, estimate in model.estimates() {
    alone = world.truth_about(List.filled_by(world.units.size, j => if j == i { 1 } else { 0 }))
    allowed = limit(world, model, exact, told, alone)
    expect (estimate.mean / world.units[i]).is_near(exact.mean(i), allowed)
    expect (estimate.spread / world.units[i]).is_near(exact.spread(i), allowed)
  }
}

// The truth is always accepted, and a lie is refused once it's past the limit.
fn compare_far_apart(edit rng: Rng, size: Size, decades: Size) {
  world = World.with_sums(edit rng, size, decades)
  var model = world.model(), exact = Exact.new(world.means, world.covariance)
  var told = List<Statement>()
  for _ in 0..size + 4 {
    statement = world.true_statement(edit rng, told)
    if exact.knows_total(statement.weights) {
      miss = max(limit(world, model, exact, told, statement), 1e-30)
      for scale in [-1.0, 1.0, 1e3] {
        expect world.tell(edit model, statement, scale * miss) fails :contradiction(_)
      }
    }

    world.tell(edit model, statement)
    exact.observe(statement.weights, statement.total)
    told.push(statement)
    expect_within_limits(world, model, exact, told)
    expect_draws_obey(world, model, told, edit rng)
  }
}

type ManyDecades = Int where 3 <= it <= 7

test "a few variables whose spreads are far apart stay within the limits" (
  seed: u32,
  size: Few,
  decades: ManyDecades,
) {
  var rng = random.new(seed)
  compare_far_apart(edit rng, size, decades)
}

test "three dozen variables whose spreads are far apart stay within the limits" {
  set_time_limit(120s)
  var rng = random.new(each(0..2))
  compare_far_apart(edit rng, 36, each(6, 7))
}

// These seeds once gave a contradiction that was accepted, a wrong spread, and a broken total.
test "problems that once went wrong stay within the limits" {
  var rng = random.new(each(1459, 8519, 2589))
  size = rng.between(2, 9)
  compare_far_apart(edit rng, size, 7)
}

test "a contradiction that drags a doubt a long way isn't blamed on precision" {
  var rng = random.new(1320993758)
  compare_far_apart(edit rng, 6, 7)
}

test "a contradiction can't get through by dragging a doubt in the last pass" {
  (seed, size) = each((1069402, 8), (2033695, 9))
  var rng = random.new(seed)
  compare_far_apart(edit rng, size, 7)
}
