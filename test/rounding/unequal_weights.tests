// Rounded draws with simple totals whose weights are unequal.
import math
import random { Rng }
import ../support/models { independent_around }
import ../support/rounded_rows { Total, given, sum_where, weighted_units }

test "a total with every other item taxed is rounded, whatever the seed" {
  wholes = List.filled_by(60, i => 5 + i % 2)
  total = Total { weights: wholes.map(whole => F64(whole) / 5.0), value: 6600.0 }
  model = given(independent_around([100.0; 60], [10.0; 60]), [total])
  for seed in 1..=100 {
    var rng = random.new(seed), plain_rng = random.new(seed)
    row = model.draw_rounded(edit rng, 1, 2).rows[0]
    expect weighted_units(row, wholes, 2) == 3_300_000
    for i, value in model.draw(edit plain_rng, 1).rows[0] { expect row[i].is_near(value, 0.01) }
  }
}

// A slow model, which lists every sum that rounding each value up or down could give.
fn can_add_up(row: [F64], total: Total) -> Bool {
  var sums = Set.of([0])
  for i, weight in total.weights {
    if weight == 0.0 { continue }
    terms = [row[i].floor(), row[i].ceil()].filter_map(figure => (weight * figure).to_int())
    sums = Set.of(sums.keys().flat_map(sum => terms.map(term => sum + term)))
  }

  sums.has(total.value.to_int() else panic("it's whole"))
}

// It uses a few different weights, since those leave the most gaps between their sums.
fn random_total(edit rng: Rng, truth: [F64], start: Int, end: Int) -> Total {
  kinds = List.filled_by(rng.between(2, 3), _ => F64(rng.between(1, 10)))
  weights = List.filled_by(truth.size, i => {
    if start <= i < end { kinds[rng.below(kinds.size)] * [1.0, -1.0][rng.below(2)] } else { 0.0 }
  })

  Total { value: math.dot(weights, truth), weights }
}

// Two simple totals split 60 variables. Two plain sums that cross share the other four.
test "a simple total that shares no variable is refused just when no row adds up" (seed: u32) {
  var rng = random.new(seed)
  truth = List.filled_by(64, _ => F64(rng.between(-99, 99)))
  split = rng.between(2, 58)
  totals = [
    random_total(edit rng, truth, 0, split),
    random_total(edit rng, truth, split, 60),
    sum_where(64, 7.0, i => 60 <= i < 63),
    sum_where(64, 9.0, i => i > 60),
  ]

  model = given(independent_around(truth, [[0.3, 10.0][rng.below(2)]; 64]), totals)
  var plain_rng = copy rng
  plain = model.draw(edit plain_rng, 1).rows[0]
  if totals[..2].all(total => can_add_up(plain, total)) {
    row = model.draw_rounded(edit rng, 1, 0).rows[0]
    for i, value in plain { expect row[i] == value.floor() or row[i] == value.ceil() }
    for total in totals { expect math.dot(total.weights, row) == total.value }
  } else {
    expect model.draw_rounded(edit rng, 1, 0) fails :totals_not_roundable
  }
}
