// Chooses moves for one goal whose weights are whole numbers up to 10. Those can only add up to a
// few different sums, so this lists them, and never misses an answer.
import ./moves { Goal }
import ./simple { largest_whole }

// Returns the moves to make, or none if there's no way. The dearest of them is as cheap as it can
// be, and so is the dearest of the rest. With weights of 1 and -1, that's the cheapest answer.
pub fn moves_by_listing(costs: [F64], goal: Goal) -> List<Int>? {
  if goal.low <= 0.0 <= goal.high { return [] }

  weights = goal.weights.map(weight => weight.to_int() else panic("the weights are whole"))

  // An answer seldom needs more than a few moves, so it isn't worth sorting them all.
  var untried = Heap<(F64, Int)>()
  for move, weight in weights {
    if weight != 0 { untried.push((costs[move], move), is_cheaper) }
  }

  // The move that first reached each sum, from -reach to reach. It was added to cheaper ones.
  reach = weights.sum(weight => weight.abs())
  var reached_by: List<Int?> = List.filled(2 * reach + 1, none), sums: List<Int> = [0]

  // How many of the sums each weight has been added to. Adding it again would reach nothing new.
  var added_to = List.filled(2 * largest_whole + 1, 0)
  while untried.pop(is_cheaper) is some((_, move)) {
    start = replace(edit added_to[largest_whole + weights[move]], sums.size)
    for at in start..sums.size {
      sum = sums[at] + weights[move]
      if sum == 0 or reached_by[reach + sum] is not none { continue }
      reached_by[reach + sum] = move
      if goal.low <= F64(sum) <= goal.high { return moves_to(reach + sum, reached_by, weights) }
      sums.push(sum)
    }
  }

  none
}

fn is_cheaper(first: (F64, Int), second: (F64, Int)) -> Bool { first < second }

// Goes back to the sum of 0, which no move reached.
fn moves_to(end: Int, reached_by: [Int?], weights: [Int]) -> List<Int> {
  var moves = List<Int>(), at = end
  while reached_by[at] is some(move) {
    moves.push(move)
    at -= weights[move]
  }

  moves
}

expect moves_by_listing([0.3, 0.1, 0.2], Goal { weights: [1.0; 3], low: 2.0, high: 3.0 }) == [2, 1]

expect moves_by_listing([0.1; 3], Goal { weights: [5.0, 5.0, -6.0], low: 4.0, high: 4.0 })
  == [2, 1, 0]

expect moves_by_listing([0.1; 2], Goal { weights: [5.0, -6.0], low: 1.0, high: 4.0 }) is none
