import math
import random

fn products(rows: [List<F64>]) -> List<List<F64>> {
  rows.map(first => rows.map(second => math.dot(first, second)))
}

fn expect_reproduces(found: Factor, covariance: [List<F64>]) {
  for i, row in products(found.loadings) {
    for j, entry in row {
      scale = covariance[i][i].sqrt() * covariance[j][j].sqrt()
      expect entry.is_near(covariance[i][j], 2e-12 * scale)
    }
  }
}

test "pivoting passes over a constant and a copy" {
  found =
    factor([[0.0, 0.0, 0.0, 0.0], [0.0, 4.0, 4.0, 0.0], [0.0, 4.0, 4.0, 0.0], [0.0, 0.0, 0.0, 9.0]])

  expect found.loadings == [[0.0, 0.0], [2.0, 0.0], [2.0, 0.0], [0.0, 3.0]]
  expect found.dependent == [Dependent { variable: 2, leftover: 0.0 }]
}

test "the factor has the covariance's rank and reproduces it, in any units" (seed: u32) {
  var rng = random.new(seed)
  rank = rng.between(1, 30)
  covariance = products(List.filled_by(rank + rng.between(2, 30), _ => {
    unit = F64(10).powi(rng.between(-100, 100))
    List.filled_by(rank, _ => unit * rng.normal())
  }))

  found = factor(covariance)
  expect found.dependent.size == covariance.size - rank
  expect_reproduces(found, covariance)
}

test "a smooth curve's covariance, whose rank fades away gradually, is accepted" {
  reach = each(2.0, 5.0, 20.0, 100.0, 1e4)
  covariance =
    List.filled_by(60, i => List.filled_by(60, j => (-(F64(i - j) / reach).powi(2)).exp()))
  expect_reproduces(factor(covariance), covariance)
}

fn refusal(covariance: [List<F64>]) -> List<F64> {
  _ = factor(covariance) catch indefinite { return indefinite.weights }
  panic("the covariance was accepted")
}

test "a negative variance, a moving constant and a correlation over 1 are indefinite" {
  expect refusal([[1.0, 0.0], [0.0, -1e-30]]) == [0.0, 1.0]
  expect refusal([[0.0, 1.0], [1.0, 4.0]]) == [1.0, -0.25]
  expect refusal([[0.0, -3.0], [-3.0, 0.0]]) == [1.0, 1.0]
  expect refusal([[1.0, 3.0], [3.0, 4.0]]) == [1.0, -0.5]
}

test "two copies of a variable can't differ from each other" {
  covariance: List<List<F64>> = [[1.0, 1.0, 1.0], [1.0, 1.0, 0.5], [1.0, 0.5, 1.0]]
  expect refusal(covariance) == [-2.0, 1.0, 1.0]
}
