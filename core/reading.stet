// A figure with a margin of error.
import ./equation { Equation }

// The equation misses by a normal error, whose spread is the margin.
pub data Reading { label: Text, equation: Equation, margin: F64 }

// Returns how many margins its value is above its sum in these means.
pub fn Reading.residual(self, means: [F64]) -> F64 { @equation.shortfall(means) / @margin }
