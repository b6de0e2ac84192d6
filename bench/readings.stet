// Gives 60 correlated variables 200 readings, each with a weight on every variable, and asks for
// the report. That should take under a second. The limit here leaves room for a slow or busy
// machine.
import math
import normals { Model }
import random

const time_limit = 3s

fn main() -> u8 {
  var rng = random.new(1)
  names = List.filled_by(60, i => "x{i}")
  loadings = List.filled_by(60, _ => List.filled_by(70, _ => rng.normal()))
  covariance = loadings.map(first => loadings.map(second => math.dot(first, second)))
  var model = Model.new(names, [0.0; 60], covariance)
  truth = model.draw(edit rng, 1).rows[0]

  start = Clock.monotonic()
  for at in 0..200 {
    weights = List.filled_by(60, _ => rng.normal())
    error = if at == 77 { 0.2 } else { 0.01 * rng.normal() }
    terms = List.filled_by(60, i => (copy names[i], weights[i]))
    model.give_weighted_reading("meter {at}", terms, math.dot(weights, truth) + error, 0.01)
  }

  report = model.report()
  elapsed = Clock.monotonic() - start
  worst = report.find_max_by(line => line.surprise.abs()) else return 1
  Console.print("{report.size} readings took {elapsed}, and {report[worst].label} fits worst")
  if report.size == 200 and worst == 77 and elapsed < time_limit { 0 } else { 1 }
}
