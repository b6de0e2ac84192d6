// Works out how totals are related, by which variables they share. A sum is a list of weights.

// Returns the variables that are in some sum, split up so that no sum spans two clusters.
pub fn clusters(sums: [List<F64>]) -> List<List<Int>> {
  var found = List<List<Int>>()
  for sum in sums {
    var joined = terms_of(sum)
    for cluster in replace(edit found, []) {
      if cluster.any(at => sum[at] != 0.0) {
        for at in cluster { joined.push_unique(at) }
      } else {
        found.push(cluster)
      }
    }

    if not joined.is_empty() { found.push(joined) }
  }

  found
}

// Splits plain sums that nest into groups of the variables that are in just the same sums. Each
// group is a sum, less those inside it, so a grand total that only repeats its subtotals has none.
// Returns none if two sums cross, or if a group's weights differ in size.
pub fn nested_groups(sums: [List<F64>]) -> List<List<F64>>? {
  var groups = List<List<F64>>()
  for sum in sums.sorted_by(each => terms_of(each).size) {
    var rest = copy sum
    for inner in groups {
      shared = terms_of(inner)
      if shared.all(at => rest[at] == 0.0) { continue }
      if not is_level(shared.map(at => rest[at] * inner[at].sign())) { return none }
      for at in shared { rest[at] = 0.0 }
    }

    sizes = terms_of(rest).map(at => rest[at].abs())
    if not is_level(sizes) { return none }
    if not sizes.is_empty() { groups.push(rest) }
  }

  groups
}

fn is_level(weights: [F64]) -> Bool { weights.all(weight => weight == weights[0]) }

pub fn terms_of(sum: [F64]) -> List<Int> {
  List.filled_by(sum.size, at => at).filter(at => sum[at] != 0.0)
}

// Returns the sum of just some of the terms.
pub fn masked(weights: [F64], is_kept: fn(Int) -> Bool) -> List<F64> {
  List.filled_by(weights.size, at => if is_kept(at) { weights[at] } else { 0.0 })
}

expect clusters([[1.0, 0.0, 0.0], [0.0, 1.0, 0.0], [0.0, 1.0, 2.0]]) == [[0], [1, 2]]

expect nested_groups([[2.0, 2.0, -2.0], [1.0, 1.0, 0.0]])
  == some([[1.0, 1.0, 0.0], [0.0, 0.0, -2.0]])

expect nested_groups([[1.0, 1.0, 0.0], [0.0, 1.0, 1.0]]) is none
expect nested_groups([[1.0, 1.0], [1.0, -1.0]]) is none
expect nested_groups([[1.0, 1.2]]) is none
