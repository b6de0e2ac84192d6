// The figures that determined variables get in rounded draws.
import math
import normals { Model }
import random { Rng }
import ../support/models { independent_around }
import ../support/rounded_rows { Total, expect_kept, given, rounded, sum_where, units_in }

test "a constant keeps its nearest figure, and the free variables make up the total" {
  totals = [Total { weights: [1.0; 3], value: 10.0 }]
  model = given(independent_around([0.49, 4.25, 5.26], [0.0, 5.0, 5.0]), totals)
  expect expect_kept(model, totals, 100, 0)[0][0] == 0.0
}

test "constants that make up a total by themselves move, the same way in every draw" {
  totals = [sum_where(4, 1.0, i => i < 3), Total { weights: [1.0; 4], value: 8.0 }]
  model = given(independent_around([0.4, 0.35, 0.25, 0.0], [0.0, 0.0, 0.0, 1.0]), totals)
  expect expect_kept(model, totals, 5, 0)[0] == [1.0, 0.0, 0.0, 7.0]
}

test "constants move if the free variables couldn't always make up for them" {
  totals = [Total { weights: [1.0; 5], value: 10.0 }]
  model = given(independent_around([0.4, 0.45, 0.4, 4.4, 4.35], [0.0, 0.0, 0.0, 5.0, 5.0]), totals)
  expect expect_kept(model, totals, 100, 0)[0][..3] == [0.0, 1.0, 0.0]
}

test "a grand total that only repeats its subtotals moves no fee" {
  means = List.filled_by(12, i => if i % 3 == 0 { 10.25 } else { 50.0 })
  spreads = List.filled_by(12, i => if i % 3 == 0 { 0.0 } else { 5.0 })
  var totals = List.filled_by(4, department => sum_where(12, 110.0, i => i / 3 == department))
  if each(false, true) { totals.push(sum_where(12, 440.0, _ => true)) }

  rows = expect_kept(given(independent_around(means, spreads), totals), totals, 1000, 0)
  expect rows[0] == [10.0, 51.0, 49.0, 10.0, 52.0, 48.0, 10.0, 56.0, 44.0, 10.0, 49.0, 51.0]
}

test "a grand total that only repeats its subtotals doesn't get them refused" {
  means = List.filled_by(27, i => if i % 3 == 0 { 9.9 } else { 50.0 })
    + [0.48, 0.48, 0.48, 0.48, 50.0, 50.0]
  totals = List.filled_by(9, department => sum_where(33, 110.0, i => i / 3 == department))
    + [sum_where(33, 102.0, i => i >= 27), sum_where(33, 1092.0, _ => true)]
  spreads = means.map(mean => if mean == 50.0 { 5.0 } else { 0.0 })
  _ = expect_kept(given(independent_around(means, spreads), totals), totals, 100, 0)
}

test "one of three constants moves, if they'd leave more than a unit to make up" {
  totals = [sum_where(5, 131.0, _ => true)]
  model = independent_around([10.4, 10.4, 10.4, 50.0, 50.0], [0.0, 0.0, 0.0, 5.0, 5.0])
  expect expect_kept(given(model, totals), totals, 1000, 0)[0][..3] == [11.0, 10.0, 10.0]
}

test "constants move for a whole unit, even if floats round it down, and not for any less" {
  base = each(0.0, 10.0, 1e9)
  (last, moved) = each((0.2, 1.0), (0.1995, 0.0))
  totals = [sum_where(5, 3.0 * base + 100.0, _ => true)]
  means = [base + 0.4, base + 0.4, base + last, 50.0, 50.0]
  model = given(independent_around(means, [0.0, 0.0, 0.0, 5.0, 5.0]), totals)
  expect expect_kept(model, totals, 100, 0)[0][..3] == [base + moved, base, base]
}

test "in a difference, the first of the constants that are closest to a tie moves" {
  (b, figures) = each((20.625, [11.0, 21.0, 31.0]), (20.5625, [10.0, 20.0, 31.0]))
  totals = [Total { weights: [1.0, -1.0, -1.0, 1.0, 1.0], value: 60.0 }]
  model = independent_around([10.375, b, 30.625, 50.0, 50.0], [0.0, 0.0, 0.0, 5.0, 5.0])
  for row in expect_kept(given(model, totals), totals, 1000, 0) { expect row[..3] == figures }
}

test "a constant that's already a figure is never moved to keep a total" {
  totals = [Total { weights: [1.0, 2.0, 2.0], value: 20.0 }]
  model = given(independent_around([7.0, 3.0, 3.0], [0.0, 1.0, 1.0]), totals)
  expect rounded(model, 1, 0) fails :totals_not_roundable
  for row in expect_kept(model, totals, 1000, 1) {
    expect row[0] == 7.0 and units_in(row[1], 1) + units_in(row[2], 1) == 65
  }
}

// Each mean in the taxed total is a little over 100, so no moves up of 5 and 6 make up its 3.
test "a total whose means can't be rounded has no say in another total's constants" {
  totals = [
    sum_where(45, 131.0, i => i < 5),
    Total {
      weights: List.filled_by(45, i => if i < 5 { 0.0 } else { F64(5 + i % 2) }),
      value: 22_003.0,
    },
  ]

  means = List.filled_by(45, i => if i < 3 { 10.4 } else { 100.0 })
  model =
    given(independent_around(means, List.filled_by(45, i => if i < 3 { 0.0 } else { 5.0 })), totals)
  expect expect_kept(model, totals, 100, 0)[0][..3] == [11.0, 10.0, 10.0]
}

fn hundred_with_constant(means: [F64]) -> (Model, List<Total>) {
  totals = [sum_where(3, 100.0, _ => true)]
  (given(independent_around(means, [0.0, 1.0, 1.0]), totals), totals)
}

test "a constant at a tie goes away from zero, with or without a reading" {
  (model, totals) = hundred_with_constant([12.5, 50.0, 40.0])
  expect expect_kept(model, totals, 1000, 0)[0] == [13.0, 49.0, 38.0]

  var with_reading = copy model
  with_reading.give_reading("flash", "b", 50.0, 1.0)
  expect expect_kept(with_reading, totals, 1000, 0)[0][0] == 13.0
}

test "a constant beside a tie keeps its nearest figure" {
  (means, figure) = each(([2.675, 50.004, 47.321], 2.67), ([0.125, 50.006, 49.869], 0.13))
  (model, totals) = hundred_with_constant(means)
  expect expect_kept(model, totals, 1000, 2)[0][0] == figure
}

// The truth adds up to a whole number over each of these ranges.
fn nested_totals(edit rng: Rng, edit truth: [F64], start: Int, end: Int) -> List<Total> {
  middle = rng.between(start, end)
  inner = if end - start > 2 and start < middle < end {
    nested_totals(edit rng, edit truth, start, middle)
  } else {
    []
  }

  sum = math.exact_sum(truth[start..end])
  truth[end - 1] += sum.round() - sum
  inner + [sum_where(truth.size, sum.round(), i => start <= i < end)]
}

test "nested totals are never refused, whatever constants are in them" (seed: u32) {
  var rng = random.new(seed)
  var truth = List.filled_by(20, _ => F64(rng.below(3)) + 0.3 + F64(rng.below(5)) / 20.0)
  middle = rng.between(1, 19)
  totals =
    nested_totals(edit rng, edit truth, 0, middle) + nested_totals(edit rng, edit truth, middle, 20)
  share = rng.float()
  spreads = truth.map(_ => if rng.chance(share) { 0.0 } else { 3.0 })
  _ = expect_kept(given(independent_around(truth, spreads), totals), totals, 20, 0)
}

// Each variable is in one of 6 groups, or in none. A group may be inside an earlier one.
data Nesting { group_of: List<Int?>, parent_of: List<Int?> }

fn Nesting.new(edit rng: Rng, size: Size) -> Nesting {
  Nesting {
    group_of: List.filled_by(size, _ => if rng.chance(0.95) { some(rng.below(6)) } else { none }),
    parent_of: List.filled_by(6, group => {
      if group > 0 and rng.chance(0.8) { some(rng.below(group)) } else { none }
    }),
  }
}

// Returns the variables that are in this group, and in none inside it.
fn Nesting.members(self, group: Int) -> List<Int> {
  List.filled_by(@group_of.size, i => i).filter(i => @group_of[i] == group)
}

// Returns the sum or the average of all that's inside a group.
fn Nesting.total(self, group: Int, truth: [F64], is_average: Bool) -> Total {
  counts = List.filled_by(truth.size, i => {
    var inner = @group_of[i]
    while inner is some(each) and each != group { inner = @parent_of[each] }
    if inner is none { 0.0 } else { 1.0 }
  })

  divisor = if is_average { max(math.sum(counts), 1.0) } else { 1.0 }
  Total { weights: counts.map(count => count / divisor), value: math.dot(counts, truth) / divisor }
}

// The fractions make ties, and errors that add up to just a unit, or to a little more or less.
test "in nested sums, determined variables keep their nearest figures if under a unit is left" (
  seed: u32,
) {
  var rng = random.new(seed)
  nesting = Nesting.new(edit rng, 24)
  fractions = [0.0, 0.25, 0.375, 0.46875, 0.5 - 1.0 / 4096.0, 0.5]
  var truth = List.filled_by(24, _ => F64(rng.between(-3, 9)) + fractions[rng.below(6)])
  for group in 0..6 {
    members = nesting.members(group)
    sum = math.sum(members.map(i => truth[i]))
    if members.last() is some(last) { truth[last] += sum.round() - sum }
  }

  share = rng.float()
  spreads = truth.map(_ => if rng.chance(share) { 0.0 } else { 3.0 })
  totals = List.filled_by(6, group => nesting.total(group, truth, rng.chance(0.3)))
  var model = given(independent_around(truth, spreads), totals)
  figures = expect_kept(model, totals, 10, 0)[0]
  determined = model.determined().filter_map(name => model.names.find(name))
  means = model.estimates().map(each => each.mean)
  for i in determined {
    peers = determined.filter(j => nesting.group_of[j] == nesting.group_of[i])
    left = math.sum(peers.map(j => means[j] - means[j].round()))
    if nesting.group_of[i] is none or left.abs() < 1.0 - 1e-6 {
      expect figures[i] == means[i].round()
    }
  }

  for name in rng.sample(model.names, 3) { model.give_reading(name, name, 9.0 * rng.normal(), 1.0) }
  row = model.draw_rounded(edit rng, 1, 0).rows[0]
  for i in determined { expect row[i] == figures[i] }
}
