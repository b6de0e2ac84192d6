// A move takes one value of a row from its nearest figure to the figure on its other side. It's
// known by that value's position, so a choice of moves is always a list of positions.

// The moves that a row could make. A value that can't move has its own figure as its destination.
pub data Moves {
  destinations: List<F64>,
  directions: List<F64>,  // Each is 1, -1, or 0 if there's no move.
  costs: List<F64>,       // How much further the destination is from the value.
}

pub fn Moves.new(row: [F64], figures: [F64], take destinations: List<F64>) -> Moves {
  Moves {
    directions: List.filled_by(row.size, at => (destinations[at] - figures[at]).sign()),
    costs: List.filled_by(row.size, at => {
      (destinations[at] - row[at]).abs() - (figures[at] - row[at]).abs()
    }),
    destinations,
  }
}

// The weights of the moves that are made have to add up to between `low` and `high`.
pub data Goal { weights: List<F64>, low: F64, high: F64 }

pub fn Goal.around(take weights: List<F64>, needed: F64, room: F64) -> Goal {
  Goal { weights, low: needed - room, high: needed + room }
}
