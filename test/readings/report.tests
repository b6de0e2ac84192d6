// The report, and the readings that it finds surprising.
import normals { Model }
import ../support/expectations { expect_places, expect_rounded, expect_surprises }
import ../support/models { correlated_pair, independent, names, state, with_flash }

test "the report has a reading as it was given, with its sum's estimate and its surprise" {
  expect correlated_pair().report().is_empty()
  [line] = with_flash().report() else panic("there's one reading")
  expect (line.label, line.value, line.margin) == ("flash", 110.0, 3.0)
  expect line.terms == [("a", 1.0)]
  expect_places(line.mean, 106.4, 12)
  expect_places(line.spread, 2.4, 12)
  expect_places(line.surprise, 2.0, 12)
}

test "the report keeps a weighted sum's terms in their order" {
  var model = correlated_pair()
  model.give_weighted_reading("gap", [("b", -1.0), ("a", 1.0)], 60.0, 8.0)
  [line] = model.report() else panic("there's one reading")
  expect line.terms == [("b", -1.0), ("a", 1.0)]
  expect_places(line.mean, 52.0988)
  expect_places(line.spread, 3.6650)
  expect_places(line.surprise, 1.1111)
}

test "the report keeps a term whose weight is 0" {
  var model = correlated_pair()
  model.give_weighted_reading("flash", [("b", 0.0), ("a", 1.0)], 110.0, 3.0)
  expect_rounded(model, "a", 106.4, 2.4)
  expect model.report()[0].terms == [("b", 0.0), ("a", 1.0)]
  expect_surprises(model, [2.0])
}

test "a reading of no variables is a reading of 0" {
  var model = each(correlated_pair(), Model.new([], [], []))
  model.give_total_reading("nothing", [], -6.0, 2.0)
  [line] = model.report() else panic("there's one reading")
  expect (line.mean, line.spread, line.surprise) == (0.0, 0.0, -3.0)
}

// a feeds b and c, which join again as d.
test "the meter that doesn't fit is the most surprising" {
  var model = independent([each(1e6, 1e15, 1e100); 4])
  state(edit model, [1.0, -1.0, -1.0, 0.0], 0.0)
  state(edit model, [1.0, 0.0, 0.0, -1.0], 0.0)
  for i, name in names(4) {
    model.give_reading(name, name, [100.0, 60.0, 40.0, 110.0][i], 1.0)
  }

  expect_rounded(model, "a", 104.0, 0.632, 3)
  expect_rounded(model, "b", 62.0, 0.775, 3)
  expect_rounded(model, "c", 42.0, 0.775, 3)
  expect_rounded(model, "d", 104.0, 0.632, 3)
  expect_surprises(model, [-5.164, -3.162, -3.162, 7.746], 3)

  model.withdraw_reading("d")
  for i, name in names(4) {
    expect_rounded(model, name, [100.0, 60.0, 40.0, 100.0][i], 0.816, 3)
  }

  expect_surprises(model, [0.0; 3], 3)
}

test "an unknown variable takes its estimate from a reading, and later evidence can surprise it" {
  start = independent([each(1e15, 1e150), 1.0])
  var model = copy start, reversed = copy start
  model.give_reading("meter", "a", 95.0, 2.0)
  expect_rounded(model, "a", 95.0, 2.0, 12)
  expect model.estimates()[1] == start.estimates()[1]
  expect model.determined().is_empty()
  expect_surprises(model, [0.0], 12)

  model.observe_total(["a", "b"], 100.0)
  expect_rounded(model, "a", 99.0, 0.894, 3)
  expect_rounded(model, "b", 1.0, 0.894, 3)
  expect_surprises(model, [-2.236], 3)

  reversed.observe_total(["a", "b"], 100.0)
  reversed.give_reading("meter", "a", 95.0, 2.0)
  expect reversed.estimates() == model.estimates() and reversed.report() == model.report()
}

test "readings that break a relation are accepted, and have no say in a contradiction" {
  var model = Model.new(names(3), [0.0; 3], [[1.0, 0.0, 1.0], [0.0, 1.0, 1.0], [1.0, 1.0, 2.0]])
  for i, name in names(3) { model.give_reading(name, name, [1.0, 1.0, 5.0][i], 0.001) }
  for i, estimate in model.estimates() {
    expect_places(estimate.mean, [2.0, 2.0, 4.0][i])
    expect_places(estimate.spread, 0.000816, 6)
  }

  expect_surprises(model, [-1732.05, -1732.05, 1732.05], 2)
  expect model.determined().is_empty()

  model.observe("a", 0.0)
  model.observe("b", 0.0)
  expect model.observe("c", 5.0) fails :contradiction(_)
  model.observe("c", 5.0) catch :contradiction(conflict) { expect conflict.implied.abs() < 1e-12 }
}
