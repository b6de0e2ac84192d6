// Variables that are given a huge spread, to mean "unknown".
import random
import ./helpers { independent }

test "an unknown variable takes its mean and spread from a total" {
  spread = F64.from_decimal(1, each(6..=18))
  var model = independent([spread, 1.0]), rng = random.new(1)
  model.observe_total(["a", "b"], 100.0)
  expect model.mean("a").is_near(100.0, 0.01)
  expect model.estimates().all(estimate => estimate.spread.is_near(1.0, 0.01))
  expect model.determined().is_empty()
  expect model.draw(edit rng, 1000).rows.all(row => (row[0] + row[1]).is_near(100.0, 0.01))
  expect model.observe_total(["a", "b"], each(100.5, 900.0)) fails :contradiction(_)
}
