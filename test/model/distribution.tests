// Checks the draws' distribution at the size that the package is meant for. The seeds are fixed,
// and each figure may be off by five of its standard errors.
import math
import normals { Model }
import random { Rng }
import ../support/fractions { Exact }
import ../support/models { independent }
import ../support/world { World }

const draw_count = 10_000

// Expects the average product of two lists of standard normal scores to be their correlation.
fn expect_correlation(first: [F64], second: [F64], correlation: F64) {
  standard_error = ((1.0 + correlation.powi(2)) / F64(first.size)).sqrt()
  expect (math.dot(first, second) / F64(first.size)).is_near(correlation, 5.0 * standard_error)
}

fn expect_standard(scores: [F64]) {
  expect (math.sum(scores) / F64(scores.size)).is_near(0.0, 5.0 / F64(scores.size).sqrt())
  expect_correlation(scores, scores, 1.0)

  // A draw says nothing about the next one.
  expect_correlation(scores[1..], scores[..scores.size - 1], 0.0)
}

// The draws are standardized by the exact model, so none of the package's own figures is trusted.
fn expect_draws_follow(world: World, model: Model, exact: Exact, edit rng: Rng) {
  rows = model.draw(edit rng, draw_count).rows
  free = List.filled_by(world.units.size, i => i).filter(i => not exact.is_determined(i))
  expect free.size >= 12
  spreads = free.map(i => exact.spread(i))
  scores = List.filled_by(free.size, at => {
    (i, mean) = (free[at], exact.mean(free[at]))
    rows.map(row => (row[i] / world.units[i] - mean) / spreads[at])
  })

  for i in 0..free.size {
    expect_standard(scores[i])
    for j in 0..i {
      correlation = exact.covariance(free[i], free[j]) / spreads[i] / spreads[j]
      expect_correlation(scores[i], scores[j], correlation)
    }
  }
}

test "four dozen variables are drawn as the exact model says, before and after evidence" {
  var rng = random.new(each(0..2))
  world = World.new(edit rng, 48, 1)
  var model = world.model(), exact = Exact.new(world.means, world.covariance)
  expect_draws_follow(world, model, exact, edit rng)

  // The rounds add observations, then totals, and then both.
  for term_counts in [[1, 1, 1, 1], [2, 3, 10, 48], [1, 4, 1, 2]] {
    for term_count in term_counts {
      var weights = List.filled(48, 0)
      for i in rng.sample(List.filled_by(48, i => i), term_count) { weights[i] = rng.between(1, 2) }
      statement = world.truth_about(weights)
      world.tell(edit model, statement)
      exact.observe(statement.weights, statement.total)
    }

    expect_draws_follow(world, model, exact, edit rng)
  }
}

// Here each variable has a shock to itself, so a fault in any one shock shows in full.
test "each of a hundred independent variables is a bell curve, out to its tails" {
  var rng = random.new(1)
  samples = independent([1.0; 100]).draw(edit rng, draw_count)
  columns = samples.names.map(name => samples.column(name))
  for i, column in columns {
    expect_standard(column)
    for other in columns[..i] { expect_correlation(column, other, 0.0) }
  }

  tails = [(0.0, 0.5), (1.0, 0.158655), (2.0, 0.0227501), (3.0, 1.34990e-3), (4.0, 3.16712e-5)]
  for (limit, share) in tails {
    expected = share * F64(columns.size * draw_count)
    for side in [-1.0, 1.0] {
      beyond = columns.sum(column => column.count(score => side * score > limit))
      expect F64(beyond).is_near(expected, 5.0 * (expected * (1.0 - share)).sqrt())
    }
  }
}
