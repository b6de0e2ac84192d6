// Compares a model's answers with those of the exact model.
import normals { Model }
import ./fractions { Exact }
import ./world { World }

// How near one variable's answers have to be, before units. Its spread and covariances may be off
// by a share of the yardstick, and its mean by that plus the extra.
pub data Leeway { yardstick: F64, extra_for_mean: F64 = 0.0 }

// Of a variable that's really determined, this only compares the mean.
pub fn expect_agreement(
  world: World,
  model: Model,
  exact: Exact,
  share: F64,
  leeway_of: fn(Int) -> Leeway,
) {
  leeways = List.filled_by(model.names.size, i => leeway_of(i))
  for i, estimate in model.estimates() {
    (unit, allowed) = (world.units[i], share * leeways[i].yardstick)
    expect (estimate.mean / unit).is_near(exact.mean(i), allowed + leeways[i].extra_for_mean)
    if exact.is_determined(i) { continue }
    expect (estimate.spread / unit).is_near(exact.spread(i), allowed)
    for j in 0..i {
      if exact.is_determined(j) { continue }
      covariance = model.covariance(estimate.name, model.names[j]) / unit / world.units[j]
      expect covariance.is_near(exact.covariance(i, j), allowed * leeways[j].yardstick)
    }
  }
}

// Just the variables that have no freedom are listed, and they vary with nothing.
pub fn expect_same_determined(model: Model, exact: Exact) {
  determined = model.determined()
  for i, name in model.names { expect determined.has(name) == exact.is_determined(i) }
  for name in determined {
    expect model.spread(name) == 0.0
    for other in model.names {
      expect model.covariance(name, other) == 0.0 and model.covariance(other, name) == 0.0
    }
  }
}
