// A measured value with a margin of error.
import ../equation { Equation }
import ../variable { Variable, means_of }
import ../prior/prior { Prior }

// A correlated term's rounding is in the same columns as the other terms, where it can hide 1e-13
// of its spread. That's a ten-thousandth of a margin that's this share of it.
const least_share_of_spread = 1e-9

// Below this share of its magnitude, the means' rounding would soon show in a surprise.
const least_share_of_magnitude = 1e-20

// This leaves room in a float for sums of entries, and for their errors.
const range_limit = 1e295

// The equation misses by a normal error, whose spread is the margin. The terms are its weights, as
// they were given.
pub data Reading { label: Text, terms: List<(Text, F64)>, equation: Equation, margin: F64 }

// Returns how many margins its value is above its sum in these means.
pub fn Reading.residual(self, means: [F64]) -> F64 { @equation.shortfall(means) / @margin }

// Floats can't weigh it accurately, unless its sum is fixed. This depends on no other reading, and
// more exact evidence only leaves less to weigh, so it's asked just once.
pub fn Reading.is_too_fine(self, prior: Prior, exact: [Variable]) -> Bool {
  free = List
    .filled_by(exact.size, i => i)
    .filter(i => @equation.weights[i] != 0.0 and not exact[i].is_determined())
  is_lost_in_magnitude = @margin < least_share_of_magnitude * @equation.magnitude(means_of(exact))
  free.any(i => {
    spread = @equation.weights[i].abs() * prior.spreads[i]
    can_hide_others = free.size > 1 and not prior.is_uncorrelated[i]
    @margin < least_share_of_spread * spread and (can_hide_others or is_lost_in_magnitude)
  })
}

// Returns false if a free term's spread is near overflow, by itself or in margins, or if it and the
// margin are both near underflow.
pub fn Reading.is_in_range(self, prior: Prior, exact: [Variable]) -> Bool {
  for i, weight in @equation.weights {
    if weight == 0.0 or exact[i].is_determined() { continue }
    spread = weight.abs() * prior.spreads[i]
    if max(spread, spread / @margin) > range_limit { return false }
    if max(spread, @margin) < 1.0 / range_limit { return false }
  }

  true
}
