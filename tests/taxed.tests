// Rounded draws with simple totals whose weights are unequal.
import random
import ./adding_up { Total, given, weighted_units }
import ./helpers { independent_around }

test "a total with every other item taxed is rounded, whatever the seed" {
  wholes = List.filled_by(60, i => 5 + i % 2)
  total = Total { weights: wholes.map(whole => F64(whole) / 5.0), value: 6600.0 }
  model = given(independent_around([100.0; 60], [10.0; 60]), [total])
  for seed in 1..=100 {
    var rng = random.new(seed), plain_rng = random.new(seed)
    row = model.draw_rounded(edit rng, 1, 2).rows[0]
    expect weighted_units(row, wholes, 2) == 3_300_000
    for i, value in model.draw(edit plain_rng, 1).rows[0] { expect row[i].is_near(value, 0.01) }
  }
}
