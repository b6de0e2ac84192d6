// Compares a model's answers with numbers that a test writes out.
import normals { Model }

pub fn expect_estimate(model: Model, name: Str, mean: F64, spread: F64) {
  expect model.mean(name).is_near(mean, 1e-12)
  expect model.spread(name).is_near(spread, 1e-12)
}

// Expects the figures to be right to this many decimal places.
pub fn expect_rounded(model: Model, name: Str, mean: F64, spread: F64, places: Int = 4) {
  expect_places(model.mean(name), mean, places)
  expect_places(model.spread(name), spread, places)
}

pub fn expect_places(found: F64, expected: F64, places: Int = 4) {
  expect found.is_near(expected, F64.from_decimal(5, -places - 1))
}

pub fn expect_surprises(model: Model, surprises: [F64], places: Int = 4) {
  report = model.report()
  expect report.size == surprises.size
  for at, line in report { expect_places(line.surprise, surprises[at], places) }
}
