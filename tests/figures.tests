// Totals of figures that are far larger than the differences that matter.
import normals { Conflict }
import ./helpers { independent_around, names }

test "two timestamps can't be both 5 and 8 apart" {
  var model = independent_around([1.8e12, 1.8e12 + 10.0], [10.0, 10.0])
  elapsed: List<(Text, F64)> = [("b", 1.0), ("a", -1.0)]
  model.observe_weighted_total(elapsed, 5.0)
  conflict = Conflict { stated: 8.0, implied: 5.0 }
  expect model.observe_weighted_total(elapsed, 8.0) fails :contradiction(conflict)
  model.observe("a", 1.8e12)
  expect model.observe("b", 1.8e12 + 6.0) fails :contradiction(_)
  model.observe("b", 1.8e12 + 5.0)
}

test "a total of fifty trillion can't be off by one" {
  var model = independent_around([2e13, 3e13], [1e12, 1e12])
  model.observe("a", 2e13)
  model.observe("b", 3e13)
  conflict = Conflict { stated: 50_000_000_000_001.0, implied: 5e13 }
  expect model.observe_total(["a", "b"], 50_000_000_000_001.0) fails :contradiction(conflict)
  model.observe_total(["a", "b"], 5e13)
}

test "a total of fifteen billion can't be off by a cent" {
  var model = independent_around([6e9, 9e9], [1e8, 1e8])
  model.observe("a", 6_000_000_000.10)
  model.observe("b", 9_000_000_000.20)
  expect model.observe_total(["a", "b"], 15_000_000_000.31) fails :contradiction(_)
  model.observe_total(["a", "b"], 15_000_000_000.30)
}

test "sixty figures agree with their total in decimals and in floats, whichever comes first" {
  are_totals_first = each(false, true)
  figure = 1_000_000_000.10
  var model = independent_around([1e9; 60], [1.0; 60]), in_floats = 0.0
  for _ in 0..60 { in_floats += figure }
  for is_turn_of_totals in [are_totals_first, not are_totals_first] {
    if is_turn_of_totals {
      for total in [60_000_000_006.0, in_floats] {
        expect model.observe_total(names(60), total) succeeds
      }
    } else {
      for name in names(60) { expect model.observe(name, figure) succeeds }
    }
  }
}
