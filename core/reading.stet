// A figure with a margin of error.
import ./equation { Equation }

// The equation misses by a normal error, whose spread is the margin. The terms are its weights, as
// they were given.
pub data Reading { label: Text, terms: List<(Text, F64)>, equation: Equation, margin: F64 }

// Returns how many margins its value is above its sum in these means.
pub fn Reading.residual(self, means: [F64]) -> F64 { @equation.shortfall(means) / @margin }
