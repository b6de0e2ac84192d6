import math
import random { Rng }

fn exactly(weights: [F64], sum: F64) -> Goal { Goal { weights, low: sum, high: sum } }

test "the cheapest moves are made" {
  expect moves_by_search([0.3, 0.1, 0.2], [exactly([1.0; 3], 2.0)])?.sorted() == some([1, 2])
  expect moves_by_search([0.3, 0.1], []) == some([])
}

test "goals that only half moves could meet have no answer" {
  pairs = [[1.0, 1.0, 0.0], [0.0, 1.0, 1.0], [1.0, 0.0, 1.0]]
  expect moves_by_search([1.0; 3], pairs.map(weights => exactly(weights, 1.0))) is none
}

test "a hopeless search gives up" {
  expect moves_by_search([1.0; 60], [exactly([1.0; 60], 30.5)]) is none
}

fn moves_where(count: Size, is_made: fn(Int) -> Bool) -> List<Int> {
  List.filled_by(count, move => move).filter(move => is_made(move))
}

fn sum_of(weights: [F64], made: [Int]) -> F64 { math.sum_of(made, move => weights[move]) }

fn meets(goals: [Goal], made: [Int]) -> Bool {
  goals.all(goal => goal.low <= sum_of(goal.weights, made) <= goal.high)
}

// A slow model, which tries every choice.
fn least_cost(costs: [F64], goals: [Goal]) -> F64? {
  choices = List.filled_by(1 << costs.size, bits => {
    moves_where(costs.size, at => ((bits >> at) & 1) == 1)
  })

  choices.filter(made => meets(goals, made)).map(made => sum_of(costs, made)).min()
}

// Some are tied, and some are 0.
fn random_costs(edit rng: Rng, count: Size) -> List<F64> {
  List.filled_by(count, _ => if rng.chance(0.5) { F64(rng.below(2)) } else { rng.float() })
}

test "an answer is found just when there is one" (seed: u32) {
  var rng = random.new(seed)
  costs = random_costs(edit rng, rng.between(0, 9))
  goals = List.filled_by(rng.between(1, 4), _ => {
    weights = costs.map(_ => F64(rng.between(-4, 4)) / 4.0)
    sum = sum_of(weights, moves_where(costs.size, _ => rng.chance(0.5)))
    Goal { weights, low: sum - 0.2 * F64(rng.below(3)), high: sum + 0.2 * F64(rng.between(-1, 2)) }
  })

  found = moves_by_search(costs, goals)
  expect (found is none) == (least_cost(costs, goals) is none)
  if found is some(made) { expect meets(goals, made) }
}

test "for a table's rows and columns, it's the cheapest" (seed: u32) {
  var rng = random.new(seed)
  costs = random_costs(edit rng, 9)
  signs = costs.map(_ => F64(rng.between(-1, 1)))
  known = moves_where(costs.size, _ => rng.chance(0.5))
  goals = List.filled_by(6, line => {
    weights =
      List.filled_by(9, at => if at / 3 == line or at % 3 + 3 == line { signs[at] } else { 0.0 })
    exactly(weights, sum_of(weights, known))
  })

  made = moves_by_search(costs, goals) else panic("there is an answer")
  expect meets(goals, made)
  expect least_cost(costs, goals) is some(least) and sum_of(costs, made).is_near(least, 1e-12)
}
