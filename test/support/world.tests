// Random problems that can be given both to the package and to the exact model.
import math
import normals { Model }
import random { Rng }
import ./models { names }

// A problem in whole numbers. The package sees each variable multiplied by its unit, which is an
// arbitrary float, so all that it's given has rounding error in it.
pub data World {
  means: List<Int>,
  covariance: List<List<Int>>,
  truth: List<Int>,  // A possible outcome, which all the honest evidence describes.
  units: List<F64>,
}

pub data Statement { weights: List<Int>, total: Int }

// Before units, the variables' spreads differ by up to `decades` powers of ten.
pub fn World.new(edit rng: Rng, size: Size, decades: Size) -> World {
  loadings = random_loadings(edit rng, size, decades)
  World.from_loadings(edit rng, loadings)
}

// Some variables are sums of two others, so a small one can hide in the difference of large ones.
pub fn World.with_sums(edit rng: Rng, size: Size, decades: Size) -> World {
  var loadings = random_loadings(edit rng, size, decades)
  for i in 2..size {
    if rng.chance(0.6) { continue }
    (first, second, sign) = (rng.below(i), rng.below(i), 2 * rng.below(2) - 1)
    loadings[i] =
      List.filled_by(loadings[i].size, at => loadings[first][at] + sign * loadings[second][at])
  }

  World.from_loadings(edit rng, loadings)
}

// Its first `count` variables are independent, with means of 0 and spreads of 1.
pub fn World.with_unknowns(edit rng: Rng, size: Size, count: Size) -> World {
  var world = World.new(edit rng, size, 0)
  for i in 0..count {
    world.means[i] = 0
    for j in 0..size {
      world.covariance[i][j] = if i == j { 1 } else { 0 }
      world.covariance[j][i] = world.covariance[i][j]
    }
  }

  world
}

fn random_loadings(edit rng: Rng, size: Size, decades: Size) -> List<List<Int>> {
  rank = rng.between(size / 2, size + 2)
  density = max(rng.float(), 0.2)
  List.filled_by(size, _ => {
    scale = 10.pow(rng.between(0, decades))
    List.filled_by(rank, _ => if rng.chance(density) { scale * rng.between(-3, 3) } else { 0 })
  })
}

fn World.from_loadings(edit rng: Rng, loadings: [List<Int>]) -> World {
  (size, rank) = (loadings.size, loadings[0].size)
  means = List.filled_by(size, _ => rng.between(-1, 1) * rng.below(1000))
  shocks = List.filled_by(rank, _ => rng.between(-3, 3))
  World {
    covariance: loadings.map(first => loadings.map(second => dot(first, second))),
    truth: List.filled_by(size, i => means[i] + dot(loadings[i], shocks)),
    units: List.filled_by(size, _ => (20.0 * rng.normal()).exp()),
    means,
  }
}

fn dot(first: [Int], second: [Int]) -> Int {
  var sum = 0
  for i, value in first { sum += value * second[i] }
  sum
}

pub fn World.model(self) -> Model {
  size = @means.size
  covariance = List.filled_by(size, i => {
    List.filled_by(size, j => F64(@covariance[i][j]) * @units[i] * @units[j])
  })

  Model.new(names(size), List.filled_by(size, i => F64(@means[i]) * @units[i]), covariance)
}

pub fn World.spread(self, i: Int) -> F64 { F64(@covariance[i][i]).sqrt() }

pub fn World.truth_about(self, weights: [Int]) -> Statement {
  Statement { total: dot(weights, @truth), weights }
}

// Often builds on an earlier statement, so that some are implied and others only just aren't.
pub fn World.true_statement(self, edit rng: Rng, earlier: [Statement]) -> Statement {
  var weights = List.filled(@means.size, 0)
  if rng.chance(0.4) and rng.choice(earlier) is some(base) { weights = base.weights }
  for _ in 0..rng.between(1, 4) { weights[rng.below(weights.size)] = rng.between(-2, 2) }
  @truth_about(weights)
}

// A statement about one variable is made as an observation. Returns that variable and its value.
pub fn World.observation(self, statement: Statement) -> (Int, F64)? {
  if statement.weights.count(weight => weight != 0) != 1 { return none }
  i = try statement.weights.find_where(weight => weight != 0)
  (i, F64(statement.total) / F64(statement.weights[i]) * @units[i])
}

// The number that the package is given.
pub fn World.figure(self, statement: Statement) -> F64 {
  if @observation(statement) is some((_, value)) { value } else { F64(statement.total) }
}

// The terms that the package is given for a weighted sum.
pub fn World.terms(self, weights: [Int]) -> List<(Text, F64)> {
  labels = names(weights.size)
  List.filled_by(labels.size, i => (copy labels[i], F64(weights[i]) / @units[i]))
}

// States a total that's off by `miss`.
pub fn World.tell(self, edit model: Model, statement: Statement, miss: F64 = 0.0) {
  labels = names(@means.size)
  if @observation(statement) is some((i, value)) {
    model.observe(labels[i], value + miss / F64(statement.weights[i]) * @units[i])
  } else {
    model.observe_weighted_total(@terms(statement.weights), F64(statement.total) + miss)
  }
}

// The sum of a total's terms, ignoring signs. A variable counts as the larger of its figure, and
// its starting spread times `spread_share`.
pub fn World.size_of(
  self,
  statement: Statement,
  model: Model,
  told: [Statement],
  spread_share: F64 = 1.0,
) -> F64 {
  observed = told.filter_map(each => @observation(each)).map(((i, _)) => i)
  var size = 0.0
  for i, weight in statement.weights {
    if weight == 0 { continue }
    at_start = if observed.has(i) {
      0.0
    } else {
      max(F64(@means[i].abs()), spread_share * @spread(i))
    }

    size += F64(weight.abs()) * max(at_start, model.mean(model.names[i]).abs() / @units[i])
  }

  size
}

// README.md allows a total 1e-14 of each figure, or 1e-12 of each starting spread.
pub fn World.tolerance_of(self, statement: Statement, model: Model, told: [Statement]) -> F64 {
  1e-14 * @size_of(statement, model, told, 100.0)
}

pub fn expect_draws_obey(world: World, model: Model, told: [Statement], edit rng: Rng) {
  rows = model.draw(edit rng, 3).rows
  for statement in told {
    if world.observation(statement) is some((i, value)) {
      expect rows.all(row => row[i] == value)
      continue
    }

    weights = List.filled_by(world.units.size, i => F64(statement.weights[i]) / world.units[i])
    tolerance = 10.0 * world.tolerance_of(statement, model, told)
    for row in rows {
      expect math.exact_dot(weights, row).is_near(F64(statement.total), tolerance)
    }
  }
}

fn is_accepted(world: World, model: Model, statement: Statement, miss: F64) -> Bool {
  var trial = copy model
  world.tell(edit trial, statement, miss) catch :contradiction(_) { return false }
  true
}

// Returns the largest miss that the model accepts, to within a factor of two and then `bits` more
// binary digits.
pub fn largest_miss(
  world: World,
  model: Model,
  statement: Statement,
  start: F64,
  bits: Size,
) -> F64? {
  for halvings in 0..60 {
    var miss = start.ldexp(-halvings)
    if not is_accepted(world, model, statement, miss) { continue }
    for bit in 1..=bits {
      larger = miss + start.ldexp(-halvings - bit)
      if is_accepted(world, model, statement, larger) { miss = larger }
    }

    return miss
  }

  none
}
