// One variable of a joint normal distribution.
import math
import ./vector

// A variable is its mean plus a weighted sum of independent standard normal shocks, which all the
// variables share. The weights are its loadings, and a variable with no freedom has none.
pub data Variable { mean: F64, loadings: List<F64>? }

pub fn Variable.is_determined(self) -> Bool { @loadings is none }

pub fn Variable.spread(self) -> F64 {
  if @loadings is some(loadings) { vector.length(loadings) } else { 0.0 }
}

pub fn Variable.covariance(self, other: Variable) -> F64 {
  if @loadings is some(mine) and other.loadings is some(theirs) {
    math.dot(mine, theirs)
  } else {
    0.0
  }
}

pub fn Variable.value_at(self, shocks: [F64]) -> F64 {
  if @loadings is some(loadings) { @mean + math.dot(loadings, shocks) } else { @mean }
}

pub fn means_of(variables: [Variable]) -> List<F64> { variables.map(variable => variable.mean) }
