// Makes 100,000 rounded draws of 60 correlated variables: with no evidence, with a grand total, and
// as a table whose 6 rows and 10 columns add up too. Each should take under two seconds. The table
// takes about one, so its limit here leaves room for a slow or busy machine. Then it does the same
// for simple totals with unequal weights, and checks that every row adds up.
import math
import normals { Model }
import random

const count = 100_000

fn main() -> u8 {
  var rng = random.new(1)
  names = List.filled_by(60, i => "x{i}")
  loadings = List.filled_by(60, _ => List.filled_by(70, _ => rng.normal()))
  covariance = loadings.map(first => loadings.map(second => math.dot(first, second)))
  var model = Model.new(names, [100.0; 60], covariance)
  if not is_quick("no totals", model, 2s) { return 1 }

  model.observe_total(names, 6000.0)
  if not is_quick("a grand total", model, 2s) { return 1 }

  for row in names.chunks(10) { model.observe_total(row, 1000.0) }
  for column in 0..10 {
    model.observe_total(List.filled_by(6, row => copy names[10 * row + column]), 600.0)
  }

  if not is_quick("a table's totals", model, 6s) { return 1 }

  for (size, wholes, divisor) in [(24, [5, 6], 5.0), (60, [5, 6], 5.0), (60, [2, 3], 1.0)] {
    if not is_quick_and_exact(size, wholes, divisor) { return 1 }
  }

  // Weights that are close together, or far apart, need the most moves.
  for wholes in [[9, 10], [1, 10]] {
    if not is_quick_and_exact(60, wholes, 1.0) { return 1 }
  }

  0
}

// The variables are 100 ± 10, and their weights take turns at these whole numbers over the divisor.
fn is_quick_and_exact(size: Size, wholes: [Int; 2], divisor: F64) -> Bool {
  names = List.filled_by(size, i => "x{i}")
  covariance =
    List.filled_by(size, i => List.filled_by(size, j => if i == j { 100.0 } else { 0.0 }))
  weights = List.filled_by(size, i => F64(wholes[i % 2]))
  total = 100.0 * math.sum(weights)
  var model = Model.new(names, List.filled(size, 100.0), covariance), rng = random.new(1)
  terms = List.filled_by(size, i => (copy names[i], weights[i] / divisor))
  model.observe_weighted_total(terms, total / divisor)

  start = Clock.monotonic()
  rows = model.draw_rounded(edit rng, count, 2).rows
  elapsed = Clock.monotonic() - start
  Console.print("{rows.size} rounded draws of {size} with weights of {wholes} took {elapsed}")
  rows.size == count and elapsed < 2s and rows.all(row => {
    math.dot(weights, row.map(figure => (100.0 * figure).round())) == 100.0 * total
  })
}

fn is_quick(evidence: Str, model: Model, time_limit: Duration) -> Bool {
  var rng = random.new(2)
  start = Clock.monotonic()
  samples = model.draw_rounded(edit rng, count, 2)
  elapsed = Clock.monotonic() - start
  Console.print("{samples.rows.size} rounded draws with {evidence} took {elapsed}")
  samples.rows.size == count and elapsed < time_limit
}
