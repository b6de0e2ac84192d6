// A sales forecast for four regions, updated as the quarter's figures come in.
import normals { Model }
import random

fn main() {
  var sales = Model.new(
    ["north", "south", "east", "west"],
    [120.0, 80.0, 100.0, 60.0],
    [
      [400.0, 120.0, 80.0, 20.0],
      [120.0, 225.0, 30.0, 15.0],
      [80.0, 30.0, 256.0, 64.0],
      [20.0, 15.0, 64.0, 100.0],
    ],
  )

  sales.observe("north", 135.0)
  sales.observe_total(["north", "south"], 225.0)
  sales.observe_total(["north", "south", "east", "west"], 400.0)
  for estimate in sales.estimates() {
    Console.print("{estimate.name}: {estimate.mean.to_fixed(1)} ± {estimate.spread.to_fixed(1)}")
  }

  Console.print("No freedom left: {sales.determined().join(", ")}")

  sales.observe_total(["east", "west"], 180.0) catch :contradiction(conflict) {
    Console.print("East and west add up to {conflict.implied.to_fixed(1)}, not {conflict.stated}")
  }

  var rng = random.new(7)
  for draw in sales.draw(edit rng, 3).labeled() {
    Console.print(draw.map((name, value) => "{name} {value.to_fixed(1)}").join(", "))
  }
}
