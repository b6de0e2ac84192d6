// Gives the package and the exact model the same random evidence, and compares them after each
// piece.
import math
import normals { Model }
import random { Rng }
import ./exact { Exact }
import ./helpers { names }

// A problem in whole numbers. The package sees each variable multiplied by its unit, which is an
// arbitrary float, so all that it's given has rounding error in it.
type World {
  means: List<Int>,
  covariance: List<List<Int>>,
  truth: List<Int>,  // A possible outcome, which all the honest evidence describes.
  units: List<F64>,
}

type Statement { weights: List<Int>, total: Int }

// Before units, the variables' spreads differ by up to `decades` powers of ten.
fn World.new(edit rng: Rng, size: Size, decades: Size) -> World {
  rank = rng.between(size / 2, size + 2)
  density = max(rng.float(), 0.2)
  loadings = List.filled_by(size, _ => {
    scale = 10.pow(rng.between(0, decades))
    List.filled_by(rank, _ => if rng.chance(density) { scale * rng.between(-3, 3) } else { 0 })
  })

  means = List.filled_by(size, _ => rng.between(-1, 1) * rng.below(1000))
  shocks = List.filled_by(rank, _ => rng.between(-3, 3))
  World {
    covariance: loadings.map(first => loadings.map(second => dot(first, second))),
    truth: List.filled_by(size, i => means[i] + dot(loadings[i], shocks)),
    units: List.filled_by(size, _ => (20.0 * rng.normal()).exp()),
    means,
  }
}

fn dot(first: [Int], second: [Int]) -> Int {
  var sum = 0
  for i, value in first { sum += value * second[i] }
  sum
}

fn World.model(self) -> Model {
  size = @means.size
  covariance = List.filled_by(size, i => {
    List.filled_by(size, j => F64(@covariance[i][j]) * @units[i] * @units[j])
  })

  Model.new(names(size), List.filled_by(size, i => F64(@means[i]) * @units[i]), covariance)
}

fn World.spread(self, i: Int) -> F64 { F64(@covariance[i][i]).sqrt() }

// Often builds on an earlier statement, so that some are implied and others only just aren't.
fn World.true_statement(self, edit rng: Rng, earlier: [Statement]) -> Statement {
  var weights = List.filled(@means.size, 0)
  if rng.chance(0.4) and rng.choice(earlier) is some(base) { weights = base.weights }
  for _ in 0..rng.between(1, 4) { weights[rng.below(weights.size)] = rng.between(-2, 2) }
  Statement { total: dot(weights, @truth), weights }
}

// A statement about one variable is made as an observation. Returns that variable and its value.
fn World.observation(self, statement: Statement) -> (Int, F64)? {
  if statement.weights.count(weight => weight != 0) != 1 { return none }
  i = try statement.weights.find_where(weight => weight != 0)
  (i, F64(statement.total) / F64(statement.weights[i]) * @units[i])
}

fn World.tell(self, edit model: Model, statement: Statement) {
  labels = names(@means.size)
  if @observation(statement) is some((i, value)) {
    model.observe(labels[i], value)
  } else {
    terms =
      List.filled_by(labels.size, i => (copy labels[i], F64(statement.weights[i]) / @units[i]))
    model.observe_weighted_total(terms, F64(statement.total))
  }
}

// The size of a total, as README.md defines it.
fn World.size_of(self, statement: Statement, model: Model, told: [Statement]) -> F64 {
  observed = told.filter_map(each => @observation(each)).map(((i, _)) => i)
  var size = 0.0
  for i, weight in statement.weights {
    if weight == 0 { continue }
    at_start = if observed.has(i) { 0.0 } else { max(F64(@means[i].abs()), @spread(i)) }
    size += F64(weight.abs()) * max(at_start, model.mean(model.names[i]).abs() / @units[i])
  }

  size
}

fn World.expect_agreement(self, model: Model, exact: Exact) {
  determined = model.determined()
  for i, estimate in model.estimates() {
    expect determined.has(estimate.name) == exact.is_determined(i)
    expect (estimate.mean / @units[i]).is_near(exact.mean(i), 1e-8 * @spread(i) + 1e-12)
    expect (estimate.spread / @units[i]).is_near(exact.covariance(i, i).sqrt(), 1e-8 * @spread(i))
    for j in 0..i {
      covariance = model.covariance(estimate.name, model.names[j]) / @units[i] / @units[j]
      expect covariance.is_near(exact.covariance(i, j), 1e-8 * @spread(i) * @spread(j))
    }
  }
}

fn World.expect_draws_obey(self, model: Model, told: [Statement], edit rng: Rng) {
  rows = model.draw(edit rng, 3).rows
  for statement in told {
    if @observation(statement) is some((i, value)) {
      expect rows.all(row => row[i] == value)
      continue
    }

    weights = List.filled_by(@units.size, i => F64(statement.weights[i]) / @units[i])
    tolerance = 1e-11 * @size_of(statement, model, told)
    for row in rows {
      expect math.exact_dot(weights, row).is_near(F64(statement.total), tolerance)
    }
  }
}

fn compare(seed: Int, size: Size, decades: Size) {
  var rng = random.new(seed)
  world = World.new(edit rng, size, decades)
  var model = world.model(), exact = Exact.new(world.means, world.covariance)
  var told = List<Statement>()
  for _ in 0..size + 4 {
    statement = world.true_statement(edit rng, told)
    if exact.knows_total(statement.weights) {
      error = (1e-4 * world.size_of(statement, model, told)).to_int() else panic("it's too large")
      lie = Statement { ..statement, total: statement.total + error + 1 }
      expect world.tell(edit model, lie) fails :contradiction(_)
    }

    world.tell(edit model, statement)
    exact.observe(statement.weights, statement.total)
    told.push(statement)
    world.expect_agreement(model, exact)
    world.expect_draws_obey(model, told, edit rng)
  }
}

type Few = Int where 1 <= it <= 9
type Decades = Int where 0 <= it <= 2

test "a few variables agree with the exact model" (seed: u32, size: Few, decades: Decades) {
  compare(seed, size, decades)
}

test "three dozen variables agree with the exact model" {
  set_time_limit(120s)
  compare(each(0..4), 36, 1)
}
