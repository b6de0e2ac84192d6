// A table of joint draws.
import ./refusal { Refusal }

// Each row is one draw, with a value for each name, in the same order.
pub data Samples { names: List<Text>, rows: List<List<F64>> }
  where every row in rows { row.size == names.size }

// Returns one variable's value in each draw.
pub fn Samples.column(self, name: Str) -> List<F64> fails Refusal {
  claim succeeds == @names.has(name)
  claim if succeeds {
    result.size == @rows.size and any i, label in @names {
      label == name and every draw, row in @rows { identical(result[draw], row[i]) }
    }
  }

  at = @names.find_where(each => each == name) else fail :unknown_name(name)
  @rows.map(row => row[at])
}

// Returns each draw as a map from names to values.
pub fn Samples.labeled(self) -> List<Map<Text, F64>> {
  claim result.size == @rows.size
  claim if are_distinct(@names) {
    every draw, row in @rows { is_labeling(result[draw], @names, row) }
  }

  @rows.map(row => with_labels(@names, row))
}

fn with_labels(names: [Text], row: [F64]) -> Map<Text, F64> {
  require row.size == names.size

  claim if are_distinct(names) { is_labeling(result, names, row) }

  var values = Map<Text, F64>()
  for at, name in names {
    invariant if are_distinct(names) {
      is_labeling(values, names[..at], row)
        and every i in at..names.size { not values.has(names[i]) }
    }

    values[name] = row[at]
  }

  values
}

// Each name has its value from the row, bit for bit, and there are no other entries.
spec fn is_labeling(values: Map<Text, F64>, names: [Text], row: [F64]) -> Bool {
  values.size == names.size and every at, name in names { identical(values.get(name), row.get(at)) }
}

pub spec fn are_distinct(names: [Text]) -> Bool {
  every i in 0..names.size {
    every j in 0..i { names[i] != names[j] }
  }
}
