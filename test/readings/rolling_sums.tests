// Readings of a rolling sum, where each shares variables with the ones before it.
import normals { Model }
import ../support/expectations { expect_places, expect_rounded }
import ../support/models { independent_around }

fn hundreds(size: Size) -> Model {
  independent_around(List.filled(size, 100.0), List.filled(size, 10.0))
}

// Reads the pattern of weights at each place where it fits, with a margin of 1.
fn read_rolling(edit model: Model, pattern: [F64], value: F64, is_reversed: Bool = false) {
  var starts = List.filled_by(model.names.size - pattern.size + 1, start => start)
  if is_reversed { starts.reverse() }
  for start in starts {
    terms = List.filled_by(pattern.size, at => (copy model.names[start + at], pattern[at]))
    model.give_weighted_reading("{start}", terms, value, 1.0)
  }
}

test "readings of a rolling sum are right, in order or in reverse" {
  var model = hundreds(51)
  read_rolling(edit model, [1.0, 1.0, 0.0, 1.0], 305.0, each(false, true))
  expect_rounded(model, "a", 101.13275, 7.33162)
  expect_rounded(model, "x50", 101.13275, 7.33162)
  expect_rounded(model, model.names[25], 101.65737, 0.81684)

  report = model.report()
  last = report.first_where(line => line.label == "47") else panic("it was given")
  expect_places(last.surprise, 0.16657)
  expect report.all(line => line.surprise.abs() <= last.surprise + 1e-9)
}

test "a rolling sum of sixty variables can be read, and an earlier reading withdrawn" {
  has_earlier = each(false, true)
  var model = hundreds(60)
  if has_earlier { model.give_reading("earlier", "x30", 100.0, 0.1) }
  read_rolling(edit model, [1.0, 1.0, 0.0, 1.0], 305.0)
  if has_earlier { model.withdraw_reading("earlier") }
  expect_rounded(model, "x59", 101.13279, 7.33162)
}

test "rolling differences of sixty variables can be read" {
  (width, value, mean, spread, surprise) =
    each((3, -95.0, 96.93201, 7.87231, 0.49752), (4, -195.0, 98.64496, 8.39932, 0.24969))

  var model = hundreds(60)
  read_rolling(edit model, [1.0, -1.0, -1.0, -1.0][..width], value)
  expect_rounded(model, "x59", mean, spread)
  expect_places(model.report()[60 - width].surprise, surprise)
}
