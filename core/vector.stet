// Arithmetic on lists of floats.
import math

// Returns a vector that's zero everywhere but at one position.
pub fn along_axis(size: Size, axis: Int, value: F64) -> List<F64> {
  List.filled_by(size, i => if i == axis { value } else { 0.0 })
}

pub fn add_scaled(edit target: [F64], scale: F64, source: [F64]) {
  require target.size == source.size

  for i in 0..target.size { target[i] += scale * source[i] }
}

pub fn largest_magnitude(values: [F64]) -> F64 {
  var largest = 0.0
  for value in values { largest = max(largest, value.abs()) }
  largest
}

// Returns the Euclidean length, even where the squares would overflow or underflow.
pub fn length(values: [F64]) -> F64 {
  squared = math.dot(values, values)
  if 1e-280 < squared < 1e280 { return squared.sqrt() }

  largest = largest_magnitude(values)
  if largest == 0.0 { return 0.0 }
  largest * math.sum_of(values, value => (value / largest).powi(2)).sqrt()
}

// Returns the vector in the same direction whose dot product with this one is 1.
pub fn reciprocal(values: [F64]) -> List<F64> {
  size = length(values)
  values.map(value => value / size / size)
}

expect reciprocal([0.0, -4.0]) == [0.0, -0.25]
expect length([]) == 0.0
expect length([3.0, -4.0]) == 5.0
expect length([3e200, 4e200]).is_near(5e200, 1e186)
expect length([3e-200, 4e-200]).is_near(5e-200, 1e-214)
expect length([0.0, F64.nan(), 0.0]).is_nan()
