// Chooses which of some moves to make, so that several weighted sums of them land in their ranges.
//
// The dual simplex method finds the cheapest answer that may make part of a move. Where the sums
// form a network, as nested totals or a table's rows and columns do, that answer has only whole
// moves. Otherwise a move that's partly made is tried both ways (branch and bound).
import ../vector
import ./moves { Goal }

// A rate or a miss that's this small is rounding. A goal's largest weight should be about 1.
const negligible = 1e-9

// The problem is as hard as subset sum, so without a limit some searches would take centuries.
const step_limit = 100_000

// Returns the moves to make, in any order, or none if there's no way or the steps run out. No cost
// may be negative, except by rounding.
pub fn moves_by_search(costs: [F64], take goals: List<Goal>) -> List<Int>? {
  if goals.any(goal => not (goal.low <= goal.high)) { return none }

  var search = Search {
    inputs: List.filled_by(costs.size, move => Quantity { move, low: 0.0, high: 1.0 }),
    outputs: goals.map(goal => Quantity { move: none, low: goal.low, high: goal.high }),
    costs,
  }

  for goal in take goals { search.rates.push(take goal.weights) }
  var untried = List<Search>()
  for _ in 0..step_limit {
    if search.worst_output() is some(worst) {
      if not search.bring_into_range(worst) { search = try untried.pop() }
    } else if search.outputs.find_where(output => output.is_partial_move()) is some(partial) {
      closer = search.outputs[partial].value.round()
      var other = copy search
      other.outputs[partial].pin(1.0 - closer)
      untried.push(other)
      search.outputs[partial].pin(closer)
    } else {
      return search.moves_made()
    }
  }

  none
}

// How much of a move is made, or a goal's sum.
data Quantity { move: Int?, low: F64, high: F64, value: F64 = 0.0 }

fn Quantity.excess(self) -> F64 { max(@low - @value, @value - @high) }

fn Quantity.is_partial_move(self) -> Bool {
  @move is not none and negligible < @value < 1.0 - negligible
}

fn Quantity.pin(edit self, value: F64) {
  @low = value
  @high = value
}

// Each input is at an end of its range, and the outputs follow from them.
type Search {
  inputs: List<Quantity>,
  outputs: List<Quantity>,
  rates: List<List<F64>> = [],  // How fast each output changes with each input.
  costs: List<F64>,             // The same, for the cost.
}

// Returns the output that's furthest out of its range, if any is out.
fn Search.worst_output(self) -> Int? {
  worst = try @outputs.find_max_by(output => output.excess())
  if @outputs[worst].excess() > negligible { worst } else { none }
}

// Returns false if no input can help. This may take other outputs out of their ranges.
fn Search.bring_into_range(edit self, output: Int) -> Bool {
  bound = @outputs[output].value.clamp(@outputs[output].low, @outputs[output].high)
  input = @cheapest_input(output, bound) else return false
  @exchange(output, input, bound)
  true
}

// Returns the input that takes this output toward the bound for the least cost, if any can.
fn Search.cheapest_input(self, output: Int, bound: F64) -> Int? {
  direction = (bound - @outputs[output].value).sign()
  var cheapest: Int? = none, least = F64.infinity()
  for at, rate in @rates[output] {
    if rate.abs() <= negligible { continue }
    input = @inputs[at]
    has_room = if rate * direction > 0.0 {
      input.value < input.high
    } else {
      input.value > input.low
    }

    price = (@costs[at] / rate).abs()
    if has_room and price < least {
      cheapest = at
      least = price
    }
  }

  cheapest
}

// Changes the input until the output is at the bound, and then has the two swap roles.
fn Search.exchange(edit self, output: Int, input: Int, bound: F64) {
  pivot = @rates[output][input]
  change = (bound - @outputs[output].value) / pivot
  var inverse = @rates[output].map(rate => -rate / pivot)
  inverse[input] = 1.0 / pivot

  for at, edit rates in @rates {
    @outputs[at].value += rates[input] * change
    substitute(edit rates, input, inverse)
  }

  substitute(edit @costs, input, inverse)
  @rates[output] = inverse
  @inputs[input].value += change
  @outputs[output].value = bound
  swap(edit @inputs[input], edit @outputs[output])
}

fn substitute(edit rates: [F64], input: Int, inverse: [F64]) {
  rate = replace(edit rates[input], 0.0)
  if rate != 0.0 { vector.add_scaled(edit rates, rate, inverse) }
}

fn Search.moves_made(self) -> List<Int> {
  var made = List<Int>()
  for quantities in [@inputs[..], @outputs[..]] {
    for quantity in quantities {
      if quantity.value > 0.5 and quantity.move is some(move) { made.push(move) }
    }
  }

  made
}
