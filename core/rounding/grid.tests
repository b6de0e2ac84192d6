import random

fn rounded(value: F64, decimals: Decimals) -> F64 { Grid.new(decimals).nearest(value) }

expect rounded(0.125, 2) == 0.13
expect rounded(-0.125, 2) == -0.13
expect rounded(2.675, 2) == 2.67
expect rounded(1.005, 2) == 1.0
expect rounded(0.30000000000000004, 2) == 0.3
expect rounded(0.49999999999999994, 0) == 0.0
expect rounded(4503599627370497.0, 0) == 4503599627370497.0
expect rounded(250.0, -2) == 300.0
expect rounded(249.99999999999997, -2) == 200.0
expect rounded(-5e11, -12) == -1e12
expect rounded(1e300, 12) == 1e300
expect rounded(1e300, -12) == 1e300

test "rounding never gives -0" {
  expect rounded(each(-0.0, -5e-324, -4e-13), each(-12, 0, 2, 12)).bits() == 0
}

fn other_side(value: F64, decimals: Decimals) -> F64? { Grid.new(decimals).next_nearest(value) }

expect other_side(0.125, 2) == 0.12
expect other_side(-0.004, 2) == -0.01
expect other_side(149.9, -2) == 200.0
expect other_side(0.3, 2) is none
expect other_side(0.0, 2) is none
expect other_side(1e300, 2) is none

// A slow model, which rounds the value's written digits and reads them back. To 100 places, they're
// exact for any value that's near a tie.
fn rounded_as_text(value: F64, decimals: Decimals) -> F64 {
  digits = "0".repeat(13) + value.abs().to_fixed(100).replace(".", "")
  end = digits.size - 100 + decimals
  var kept = copy digits.bytes[..end]
  if digits[end] >= '5' {
    for edit digit in reverse kept {
      digit = if digit == '9' { '0' } else { digit + 1 }
      if digit != '0' { break }
    }
  }

  size = "{kept.utf8_lossy()}e{-decimals}".to_float() else panic("these are digits")
  if value < 0.0 and size != 0.0 { -size } else { size }
}

fn expect_rounded_well(value: F64, decimals: Decimals) {
  grid = Grid.new(decimals)
  nearest = grid.nearest(value)
  expect nearest.bits() == rounded_as_text(value, decimals).bits()
  expect (nearest - value).abs() <= grid.unit
  if grid.next_nearest(value) is some(other) {
    expect other.bits() == rounded_as_text(other, decimals).bits()
    expect min(nearest, other) < value < max(nearest, other)
    expect (other - value).abs() <= grid.unit
  } else {
    expect (nearest - value).abs() <= F64.epsilon() * max(value.abs(), grid.unit)
  }
}

test "any finite float is rounded as its digits would be" (value: F64, decimals: Decimals) {
  if value.is_finite() { expect_rounded_well(value, decimals) }
}

test "so are the floats around a tie or a figure, of every size" (seed: u32, decimals: Decimals) {
  var rng = random.new(seed)
  for bits in 0..=58 {
    units = if rng.chance(0.2) { 2.pow(bits) } else { rng.below(2.pow(bits)) }
    center = F64.from_decimal(10 * units + 5 * rng.below(2), -decimals - 1)
    for value in [center.nextafter(0.0), center, center.nextafter(F64.infinity())] {
      expect_rounded_well(if rng.chance(0.5) { value } else { -value }, decimals)
    }
  }
}
