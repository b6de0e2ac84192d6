// Evidence that was accepted, though it was slightly off, mustn't be held against what comes later.
import math
import normals { Model }
import random
import ./exact { Exact }
import ./helpers { independent }
import ./world { Statement, World }

// The two totals agree to 1e-12 of their size, until observing a makes that size 100.
test "a free variable can be observed after two totals that only just agreed" {
  var model = independent([1e9, 1.0])
  model.observe_total(["a", "b"], 100.0)
  model.observe_total(["a", "b"], 100.0005)
  model.observe("a", 97.0)
  expect model.mean("b").is_near(3.00025, 0.00026)
}

// Tells a lie that's within a factor of two of the largest that the model accepts.
fn stretch(world: World, edit model: Model, statement: Statement, first_miss: F64) {
  for halvings in 0..60 {
    world.tell(edit model, statement, first_miss.ldexp(-halvings)) catch :contradiction(_) {
      continue
    }

    return
  }
}

fn expect_accepts_own_means(model: Model) {
  estimates = model.estimates()
  for estimate in estimates {
    var trial = copy model
    trial.observe(estimate.name, estimate.mean)
  }

  var trial = copy model
  trial.observe_total(model.names, math.exact_sum(estimates.map(each => each.mean)))
}

type Few = Int where 2 <= it <= 9
type Decades = Int where 0 <= it <= 2

test "however far the slack was stretched, what's free or already implied is accepted" (
  seed: u32,
  size: Few,
  decades: Decades,
) {
  var rng = random.new(seed)
  world = World.with_sums(edit rng, size, decades)
  var model = world.model(), exact = Exact.new(world.means, world.covariance)
  var told = List<Statement>()
  for _ in 0..2 * size {
    statement = world.true_statement(edit rng, told)
    if exact.knows_total(statement.weights) {
      stretch(
        world,
        edit model,
        statement,
        1e-5 * rng.normal() * world.size_of(statement, model, told),
      )
    } else {
      world.tell(edit model, statement)
      exact.observe(statement.weights, statement.total)
      told.push(statement)
    }

    expect_accepts_own_means(model)
  }
}
