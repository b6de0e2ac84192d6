// The figures that determined variables get in rounded draws.
import normals { Model }
import ./adding_up { Total, expect_kept, given, sum_where }
import ./helpers { independent_around }

test "a grand total that only repeats its subtotals moves no fee" {
  means = List.filled_by(12, i => if i % 3 == 0 { 10.25 } else { 50.0 })
  spreads = List.filled_by(12, i => if i % 3 == 0 { 0.0 } else { 5.0 })
  var totals = List.filled_by(4, department => sum_where(12, 110.0, i => i / 3 == department))
  if each(false, true) { totals.push(sum_where(12, 440.0, _ => true)) }

  rows = expect_kept(given(independent_around(means, spreads), totals), totals, 1000, 0)
  expect rows[0] == [10.0, 51.0, 49.0, 10.0, 52.0, 48.0, 10.0, 56.0, 44.0, 10.0, 49.0, 51.0]
}

test "a grand total that only repeats its subtotals doesn't get them refused" {
  means = List.filled_by(27, i => if i % 3 == 0 { 9.9 } else { 50.0 })
    + [0.48, 0.48, 0.48, 0.48, 50.0, 50.0]
  totals = List.filled_by(9, department => sum_where(33, 110.0, i => i / 3 == department))
    + [sum_where(33, 102.0, i => i >= 27), sum_where(33, 1092.0, _ => true)]
  spreads = means.map(mean => if mean == 50.0 { 5.0 } else { 0.0 })
  _ = expect_kept(given(independent_around(means, spreads), totals), totals, 100, 0)
}

test "one of three constants moves, if they'd leave more than a unit to make up" {
  totals = [sum_where(5, 131.0, _ => true)]
  model = independent_around([10.4, 10.4, 10.4, 50.0, 50.0], [0.0, 0.0, 0.0, 5.0, 5.0])
  expect expect_kept(given(model, totals), totals, 1000, 0)[0][..3] == [11.0, 10.0, 10.0]
}

fn hundred_with_constant(means: [F64]) -> (Model, List<Total>) {
  totals = [sum_where(3, 100.0, _ => true)]
  (given(independent_around(means, [0.0, 1.0, 1.0]), totals), totals)
}

test "a constant at a tie goes away from zero, with or without a reading" {
  (model, totals) = hundred_with_constant([12.5, 50.0, 40.0])
  expect expect_kept(model, totals, 1000, 0)[0] == [13.0, 49.0, 38.0]

  var with_reading = copy model
  with_reading.give_reading("flash", "b", 50.0, 1.0)
  expect expect_kept(with_reading, totals, 1000, 0)[0][0] == 13.0
}

test "a constant beside a tie keeps its nearest figure" {
  (means, figure) = each(([2.675, 50.004, 47.321], 2.67), ([0.125, 50.006, 49.869], 0.13))
  (model, totals) = hundred_with_constant(means)
  expect expect_kept(model, totals, 1000, 2)[0][0] == figure
}
