// A table of joint draws.
import ./refusal { Refusal }

// Each row is one draw, with a value for each name, in the same order.
pub data Samples { names: List<Text>, rows: List<List<F64>> }
  where every row in rows { row.size == names.size }

// Returns one variable's value in each draw.
pub fn Samples.column(self, name: Str) -> List<F64> fails Refusal {
  claim succeeds == @names.has(name)
  claim if succeeds {
    result.size == @rows.size and any i, label in @names {
      label == name and every draw, row in @rows { identical(result[draw], row[i]) }
    }
  }

  at = @names.find_where(each => each == name) else fail :unknown_name(name)
  @rows.map(row => row[at])
}

// Returns each draw as a map from names to values.
pub fn Samples.labeled(self) -> List<Map<Text, F64>> {
  @rows.map(row => {
    var values = Map<Text, F64>()
    for at, name in @names { values[name] = row[at] }
    values
  })
}
