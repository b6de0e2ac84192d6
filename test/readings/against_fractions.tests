// Gives the package and the exact model the same random readings and evidence, and compares them.
import math
import normals { Model }
import random { Rng }
import ../support/agreement { Leeway, expect_agreement }
import ../support/fractions { Exact }
import ../support/world { Statement, World, expect_draws_obey }

// A whole margin can be a small share of a spread, if the weights are large.
data Given { weights: List<Int>, value: Int, margin: Int }

// The package hears a story in any order, and the exact model hears its evidence first.
data Story { world: World, told: List<Statement> = [], readings: List<Given> = [] }

fn Story.exact(self, without: Int? = none) -> Exact {
  var exact = Exact.new(@world.means, @world.covariance)
  for statement in @told { exact.observe(statement.weights, statement.total) }
  for at, given in @readings {
    if at != without { exact.observe(given.weights, given.value, given.margin) }
  }

  exact
}

fn Story.give(edit self, edit model: Model, take given: Given, unit: F64) {
  terms = @world.terms(given.weights).map(((name, weight)) => (copy name, weight * unit))
  label = "{@readings.size}"
  model.give_weighted_reading(label, terms, F64(given.value) * unit, F64(given.margin) * unit)
  @readings.push(given)
}

// Each answer has to be right to `share` of the spread that's left, and a mean may be off by
// `extra` too. A weight of `scales[i]` puts a variable in the units of that extra.
fn Story.expect_estimates(self, model: Model, share: F64, extra: F64, scales: [Int]) {
  exact = @exact()
  expect_agreement(@world, model, exact, share, i => {
    Leeway { yardstick: exact.spread(i), extra_for_mean: extra / F64(scales[i]) }
  })
}

fn Story.expect_report(self, model: Model, at: Int, share: F64, extra: F64) {
  (line, given, exact, others) = (model.report()[at], @readings[at], @exact(), @exact(at))
  margin = F64(given.margin)
  unit = line.margin / margin
  expect (line.mean / unit).is_near(exact.mean_of(given.weights), share * margin + extra)
  expect (line.spread / unit).is_near(exact.spread_of(given.weights), share * margin)

  gap_spread = others.spread_of(given.weights).hypot(margin)
  surprise = (F64(given.value) - others.mean_of(given.weights)) / gap_spread
  expect line.surprise.is_near(surprise, share * (1.0 + surprise.abs()) + extra / margin)
}

// The sums often repeat or build on earlier ones, and the readings of them disagree by up to
// `wildness` powers of ten of the spreads. The margins go down to a millionth of the spreads.
fn compare(seed: Int, size: Size, decades: Size, wildness: Size, step_count: Size) {
  var rng = random.new(seed)
  world = World.with_sums(edit rng, size, decades)
  var story = Story { world }, model = world.model(), sums = List<Statement>(), largest = 0.0
  for _ in 0..step_count {
    sum = world.true_statement(edit rng, sums)
    sums.push(sum)
    if rng.chance(0.25) {
      world.tell(edit model, sum)
      story.told.push(sum)
      continue
    }

    spread = math.sum(List.filled_by(size, i => F64(sum.weights[i].abs()) * world.spread(i)))
    margin = spread.ceil().to_int() else panic("it's too large")
    scale = 10.pow(rng.between(0, 6))
    error = rng.between(-9, 9) * (margin + 1) * 10.pow(rng.between(0, 6 + wildness))
    given = Given {
      weights: sum.weights.map(weight => weight * scale),
      value: sum.total * scale + error,
      margin: (margin + 1) * rng.between(1, 3),
    }

    largest = max(largest, F64(error.abs()) / F64(scale))
    story.give(edit model, given, (20.0 * rng.normal()).exp())
  }

  // The units round the covariance, so its relations hold only to a share of how far the means
  // move.
  extra = 1e-9 * (1.0 + largest) * F64(10.pow(decades))
  story.expect_estimates(model, 1e-6, extra, List.filled(size, 1))
  expect_draws_obey(world, model, story.told, edit rng)
  for at in rng.sample(List.filled_by(story.readings.size, at => at), min(story.readings.size, 3)) {
    scale = story.readings[at].weights.map(weight => weight.abs()).max() else 0
    story.expect_report(model, at, 1e-6, extra * F64(scale + 1))
  }
}

type Few = Int where 1 <= it <= 8
type Decades = Int where 0 <= it <= 2
type Wildness = Int where 0 <= it <= 6

test "readings of a few variables agree with the exact model, in any order and units" (
  seed: u32,
  size: Few,
  decades: Decades,
  wildness: Wildness,
) {
  compare(seed, size, decades, wildness, 1 + seed % (2 * size + 2))
}

test "readings that pull hard on a relation in a nearly singular covariance agree too" {
  compare(13303, 8, 0, 1, 13)
}

test "readings of two dozen variables agree with the exact model" {
  set_time_limit(120s)
  compare(each(0..2), 24, 1, 0, each(12, 30))
}

// A weight of 1e15 on a spread of 1 is a spread of 1e15 in other units. A reading may have any
// number of unknown variables, and a total at most one.
fn compare_unknowns(seed: Int, size: Size) {
  var rng = random.new(seed)
  count = rng.between(1, size)
  world = World.with_unknowns(edit rng, size, count)
  scales = List.filled_by(size, i => if i < count { 10.pow(rng.between(6, 18)) } else { 1 })
  var story = Story { world }, model = world.model(), sums = List<Statement>()
  for _ in 0..rng.between(1, 2 * size + 2) {
    sum = world.true_statement(edit rng, sums)
    sums.push(sum)
    weights = List.filled_by(size, i => sum.weights[i] * scales[i])
    if rng.chance(0.3) and sum.weights[..count].count(weight => weight != 0) <= 1 {
      story.told.push(Statement { weights, total: sum.total })
      world.tell(edit model, Statement { weights, total: sum.total })
    } else {
      given = Given { weights, value: sum.total + rng.between(-30, 30), margin: rng.between(1, 9) }
      story.give(edit model, given, (20.0 * rng.normal()).exp())
    }
  }

  story.expect_estimates(model, 1e-6, 1e-6, scales)
  for at in 0..story.readings.size { story.expect_report(model, at, 1e-6, 1e-6) }
}

test "readings of unknown variables agree with the exact model" (seed: u32, size: Few) {
  compare_unknowns(seed, size)
}

// Every flow is unknown, and each total says that some of them balance.
fn compare_flows(seed: Int, size: Size) {
  var rng = random.new(seed)
  world = World { ..World.with_unknowns(edit rng, size, size), truth: List.filled(size, 0) }
  scale = 10.pow(rng.between(6, 15))
  var story = Story { world }, model = world.model(), sums = List<Statement>()
  for _ in 0..rng.between(1, 2 * size + 2) {
    sum = world.true_statement(edit rng, sums)
    sums.push(sum)
    weights = sum.weights.map(weight => weight * scale)
    if rng.chance(0.3) {
      story.told.push(Statement { weights, total: 0 })
      world.tell(edit model, Statement { weights, total: 0 })
    } else {
      given = Given { weights, value: rng.between(-300, 300), margin: rng.between(1, 9) }
      story.give(edit model, given, (20.0 * rng.normal()).exp())
    }
  }

  story.expect_estimates(model, 1e-6, 1e-6, List.filled(size, scale))
  for at in 0..story.readings.size { story.expect_report(model, at, 1e-6, 1e-6) }
}

test "readings of unknown flows that balance agree with the exact model" (seed: u32, size: Few) {
  compare_flows(seed, size)
}

// Independent variables, whose spreads are all alike, or slowly rise or fall.
fn independent_world(edit rng: Rng, size: Size) -> World {
  slope = rng.between(-1, 1)
  spreads = List.filled_by(size, i => 100 + slope * i)
  World {
    means: List.filled(size, 100),
    covariance: List.filled_by(size, i => {
      List.filled_by(size, j => if i == j { spreads[i] * spreads[i] } else { 0 })
    }),
    truth: spreads.map(spread => 100 + rng.between(-spread, spread)),
    units: List.filled(size, 1.0),
  }
}

// Returns a pattern of weights at each place where it fits, forward, backward or shuffled. Solving
// such sums one after another can multiply an error at every step.
fn chain(edit rng: Rng, size: Size) -> List<List<Int>> {
  pattern = List.filled_by(rng.between(3, 7), _ => [-1, -1, 0, 1, 1][rng.below(5)])
  var sums = List.filled_by(size - pattern.size + 1, start => {
    List.filled_by(size, i => pattern.get(i - start) else 0)
  })

  match rng.below(5) {
    0 => rng.shuffle(edit sums)
    1 | 2 => sums.reverse()
    else => {}
  }

  sums
}

// None, half or all of the sums are exact totals, and the rest are readings.
fn compare_chain(seed: Int, size: Size) {
  var rng = random.new(seed)
  world = independent_world(edit rng, size)
  exact_share = [0.0, 0.0, 0.5, 1.0][rng.below(4)]
  scale = 10.pow(rng.below(4))
  var story = Story { world }, model = world.model()
  for weights in chain(edit rng, size) {
    sum = world.truth_about(weights)
    if rng.chance(exact_share) {
      world.tell(edit model, sum)
      story.told.push(sum)
    } else {
      value = scale * sum.total + rng.between(-3, 3)
      story.give(
        edit model,
        Given { weights: weights.map(each => scale * each), value, margin: 1 },
        1.0,
      )
    }
  }

  // This is the only reading, if the whole chain is exact.
  story.give(
    edit model,
    Given { weights: List.filled(size, 1), value: 100 * size, margin: 50 },
    1.0,
  )
  story.expect_estimates(model, 1e-6, 1e-9, List.filled(size, 1))
  expect_draws_obey(world, model, story.told, edit rng)
  expect model.report().all(line => line.surprise.is_finite())
  story.expect_report(model, rng.below(story.readings.size), 1e-6, 1e-9)
}

test "long chains of readings and totals agree with the exact model, in any order" {
  set_time_limit(120s)
  compare_chain(each(0..24), 60)
}
