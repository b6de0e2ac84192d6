// When rounded draws are refused.
import math
import random { Rng }
import ../support/models { correlated_pair, independent }
import ../support/rounded_rows { Total, given, rounded }

test "decimals out of range are refused, and leave the generator alone" {
  model = correlated_pair()
  var rng = random.new(1)
  for decimals in [13, -13, Int.max_value(), Int.min_value()] {
    expect model.draw_rounded(edit rng, each(0, 1), decimals) fails :decimals_out_of_range
  }

  expect model.draw_rounded(edit rng, 1, 12).rows == [[101.71802458233, 51.40512439103]]
  expect model.draw_rounded(edit rng, 1, -12).rows == [[0.0, 0.0]]
}

test "an observed value that has too many decimals is refused, unless there are no draws" {
  (value, decimals) = each((51.25, 1), (50.0, -2), (0.30000000000000004, 12))
  var model = correlated_pair(), rng = random.new(1)
  model.observe("b", value)
  expect model.draw_rounded(edit rng, 1, decimals) fails :observation_too_fine("b")
  expect model.draw_rounded(edit rng, 0, decimals).rows.is_empty()
  expect rng.stand_in() == random.new(1).stand_in()
}

test "the refusal names the first variable that's too fine, in the model's order" {
  var model = correlated_pair()
  model.observe("b", 51.25)
  model.observe("a", 100.5)
  expect rounded(model, 1, 0) fails :observation_too_fine("a")
  expect rounded(model, 1, 1) fails :observation_too_fine("b")
  expect rounded(model, 1, 2) == [[100.5, 51.25]]
}

test "a total that has too many decimals is refused, unless there are no draws" {
  var model = correlated_pair(), rng = random.new(1)
  model.observe_total(["a", "b"], 150.25)
  expect model.draw_rounded(edit rng, 1, 1) fails :totals_not_roundable
  expect model.draw_rounded(edit rng, 0, 1).rows.is_empty()
  expect rng.stand_in() == random.new(1).stand_in()
  for row in rounded(model, 100, 2) { expect (row[0] + row[1]).is_near(150.25, 1e-12) }
}

test "values that the totals fix between figures are refused" {
  totals = [Total { weights: [1.0, 1.0], value: 100.0 }, Total { weights: [1.0, -1.0], value: 1.0 }]
  model = given(independent([5.0; 2]), totals)
  var rng = random.new(1)
  expect model.draw_rounded(edit rng, 1, 0) fails :totals_not_roundable
  expect model.draw_rounded(edit rng, 1, 1).rows == [[50.5, 49.5]]
}

test "weights that no figures can meet are refused, and leave the generator alone" {
  size = each(2, 60)
  weights = List.filled_by(size, i => F64(i + 2).sqrt())
  model = given(independent([5.0; 60][..size]), [Total { weights, value: 1.0 }])
  var rng = random.new(1)
  expect model.draw_rounded(edit rng, 3, 0) fails :totals_not_roundable
  expect rng.stand_in() == random.new(1).stand_in()
}

// A slow model, which tries every way of rounding a row up or down to whole numbers.
fn roundings(row: [F64], totals: [Total]) -> List<List<F64>> {
  choices = List.filled_by(1 << row.size, bits => {
    List.filled_by(row.size, i => if ((bits >> i) & 1) == 1 {
      row[i].ceil()
    } else {
      row[i].floor()
    })
  })

  choices.filter(choice => totals.all(total => math.dot(total.weights, choice) == total.value))
}

fn random_totals(edit rng: Rng, size: Size) -> List<Total> {
  truth = List.filled_by(size, _ => F64(rng.between(-9, 9)))
  largest = rng.between(1, 3)
  List.filled_by(rng.between(1, 3), _ => {
    weights = List.filled_by(size, _ => F64(rng.between(-largest, largest)))
    Total { value: math.dot(weights, truth), weights }
  })
}

test "a draw is the nearest if that adds up, and is refused only if nothing does" (seed: u32) {
  var rng = random.new(seed)
  totals = random_totals(edit rng, 7)
  model = given(independent([5.0; 7]), totals)
  for _ in 0..3 {
    var plain_rng = copy rng
    plain = model.draw(edit plain_rng, 1).rows[0]
    ways = roundings(plain, totals)
    if ways.is_empty() {
      expect model.draw_rounded(edit rng, 1, 0) fails :totals_not_roundable
      _ = model.draw(edit rng, 1)
    } else {
      row = model.draw_rounded(edit rng, 1, 0).rows[0]
      nearest = plain.map(value => value.round())
      expect ways.has(row)
      expect row == nearest or not ways.has(nearest)
    }
  }
}
