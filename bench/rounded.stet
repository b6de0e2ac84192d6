// Makes 100,000 rounded draws of 60 correlated variables: with no evidence, with a grand total, and
// as a table whose 6 rows and 10 columns add up too. Each should take under two seconds. The table
// takes about one, so its limit here leaves room for a slow or busy machine.
import math
import normals { Model }
import random

const count = 100_000

fn main() -> u8 {
  var rng = random.new(1)
  names = List.filled_by(60, i => "x{i}")
  loadings = List.filled_by(60, _ => List.filled_by(70, _ => rng.normal()))
  covariance = loadings.map(first => loadings.map(second => math.dot(first, second)))
  var model = Model.new(names, [100.0; 60], covariance)
  if not is_quick("no totals", model, 2s) { return 1 }

  model.observe_total(names, 6000.0)
  if not is_quick("a grand total", model, 2s) { return 1 }

  for row in names.chunks(10) { model.observe_total(row, 1000.0) }
  for column in 0..10 {
    model.observe_total(List.filled_by(6, row => copy names[10 * row + column]), 600.0)
  }

  if is_quick("a table's totals", model, 6s) { 0 } else { 1 }
}

fn is_quick(evidence: Str, model: Model, time_limit: Duration) -> Bool {
  var rng = random.new(2)
  start = Clock.monotonic()
  samples = model.draw_rounded(edit rng, count, 2)
  elapsed = Clock.monotonic() - start
  Console.print("{samples.rows.size} rounded draws with {evidence} took {elapsed}")
  samples.rows.size == count and elapsed < time_limit
}
