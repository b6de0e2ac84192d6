// Small models that several test files use.
import math
import normals { Model }

// Independent variables named a, b, c and so on, with means of 0.
pub fn independent(spreads: [F64]) -> Model {
  independent_around(List.filled(spreads.size, 0.0), spreads)
}

pub fn independent_around(means: [F64], spreads: [F64]) -> Model {
  from_loadings(means, List.filled_by(spreads.size, i => {
    List.filled_by(spreads.size, j => if i == j { spreads[i] } else { 0.0 })
  }))
}

// Variables named a, b, c and so on, each a weighted sum of the same independent shocks.
pub fn from_loadings(means: [F64], loadings: [List<F64>]) -> Model {
  covariance = loadings.map(first => loadings.map(second => math.dot(first, second)))
  Model.new(names(means.size), means, covariance)
}

// a is 100 ± 4 and b is 50 ± 5, with a correlation of 0.6.
pub fn correlated_pair() -> Model {
  Model.new(names(2), [100.0, 50.0], [[16.0, 12.0], [12.0, 25.0]])
}

// The same, after "flash" has read a as 110.
pub fn with_flash() -> Model {
  var model = correlated_pair()
  model.give_reading("flash", "a", 110.0, 3.0)
  model
}

// Forty points on a smooth curve, and their values for these 60 shocks. Each shock moves the points
// that are within about `reach` of it.
pub fn smooth_curve(reach: F64, shocks: [F64]) -> (Model, List<F64>) {
  loadings =
    List.filled_by(40, i => List.filled_by(60, j => (-(F64(i + 10 - j) / reach).powi(2)).exp()))
  (from_loadings(List.filled(40, 0.0), loadings), loadings.map(row => math.dot(row, shocks)))
}

pub fn names(count: Size) -> List<Text> {
  List.filled_by(count, i => if i < 26 { "{Char(u8(97 + i))}" } else { "x{i}" })
}

// States a total that has a weight for every variable.
pub fn state(edit model: Model, weights: [F64], total: F64) {
  terms = List.filled_by(weights.size, i => (copy model.names[i], weights[i]))
  model.observe_weighted_total(terms, total)
}
