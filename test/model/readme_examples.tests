// The numbers in README.md's examples.
import normals { Model }
import random
import ../support/expectations { expect_rounded }

fn forecast() -> Model {
  var sales = Model.new(
    ["north", "south", "east"],
    [120.0, 80.0, 100.0],
    [[400.0, 120.0, 80.0], [120.0, 225.0, 30.0], [80.0, 30.0, 256.0]],
  )

  sales.observe("north", 135.0)
  sales.observe_total(["north", "south", "east"], 330.0)
  sales
}

test "README.md's forecast has these estimates, and these draws in cents" {
  sales = forecast()
  expect_rounded(sales, "south", 87.8163, 10.1378)
  var rng = random.new(7)
  expect sales.draw_rounded(edit rng, 3, 2).rows
    == [[135.0, 97.84, 97.16], [135.0, 82.45, 112.55], [135.0, 88.81, 106.19]]
}

test "README.md's survey is found surprising, and withdrawn" {
  var sales = forecast()
  sales.give_reading("south flash", "south", 88.0, 4.0)
  sales.give_reading("east flash", "east", 108.0, 4.0)
  sales.give_reading("survey", "east", 140.0, 5.0)
  expect sales.report().map(line => line.surprise.to_fixed(1)) == ["2.5", "-2.2", "5.7"]
  expect_rounded(sales, "east", 114.9, 2.4, 1)

  sales.withdraw_reading("survey")
  expect_rounded(sales, "east", 107.5, 2.7, 1)
}
