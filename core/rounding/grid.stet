// The figures that have a given number of decimals, and how to round to them.

pub type Decimals = Int where -12 <= it <= 12

// Floats hold every whole number up to this one. Past this many units, they're over a unit apart.
const whole_limit = F64(1).ldexp(53)

// A unit is 1 in the last place, and a figure is the float nearest to a whole number of units.
pub type Grid {
  pub readonly unit: F64,
  power: F64,  // The unit or its reciprocal, whichever is whole. A float holds it exactly.
}

pub fn Grid.new(decimals: Decimals) -> Grid {
  Grid { unit: F64.from_decimal(1, -decimals), power: F64.from_decimal(1, decimals.abs()) }
}

// A tie goes away from zero, and a value that's too large to have such fine digits is left alone.
pub fn Grid.nearest(self, value: F64) -> F64 { @figure(@nearest_units(value) else return value) }

// Returns the figure on the other side of the value from the nearest, unless the value is a figure.
pub fn Grid.next_nearest(self, value: F64) -> F64? {
  units = try @nearest_units(value)
  figure = @figure(units + (value - @figure(units)).sign())

  // Its own rounding to a float could take it just over a unit away.
  if 0.0 < (figure - value).abs() < @unit { figure } else { none }
}

pub spec fn Grid.is_rounding(self, figure: F64, value: F64) -> Bool {
  identical(figure, @nearest(value)) or identical(some(figure), @next_nearest(value))
}

pub fn Grid.in_units(self, value: F64) -> F64 {
  if @unit < 1.0 { value * @power } else { value / @power }
}

// A scaled value is rounded, and could land on a tie that the value isn't at. So that only finds
// the units below it, and `mul_add` gives what's left over exactly.
fn Grid.nearest_units(self, value: F64) -> F64? {
  size = value.abs()
  scaled = @in_units(size)
  if not (scaled < whole_limit) { return none }

  below = scaled.floor()
  past_half = if @unit < 1.0 {
    (scaled - below - 0.5) + size.mul_add(@power, -scaled)
  } else {
    below.mul_add(-@power, size) - 0.5 * @power
  }

  (below + if past_half >= 0.0 { 1.0 } else { 0.0 }).copysign(value)
}

// Both operands are exact, so this rounds once, as typing the figure would. Adding 0 turns -0 to 0.
fn Grid.figure(self, units: F64) -> F64 {
  0.0 + if @unit < 1.0 { units / @power } else { units * @power }
}
