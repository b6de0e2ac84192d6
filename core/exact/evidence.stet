// Everything that a model has been told.
import ../equation { Equation }
import ../variable { Variable, means_of }
import ../prior/prior { Prior }
import ./posterior { Slack, Solution, Unsolved }
import ./tolerance { Constraint, Total, are_met_and_steady }

// One piece of evidence. A variable is given by its position.
pub type Fact = observed(Int, F64) | total(Equation)

// `observed` has an item for each variable.
pub data Evidence { observed: List<F64?>, totals: List<Total> = [] }

pub fn Evidence.new(variable_count: Size) -> Evidence {
  Evidence { observed: List.filled(variable_count, none) }
}

pub fn Evidence.has(self, fact: Fact) -> Bool {
  match fact {
    :observed(variable, value) => @observed[variable] == value
    :total(equation) => @totals.any(total => total.equation == equation)
  }
}

fn Evidence.and_also(self, fact: Fact) -> Evidence fails Unsolved {
  var extended = copy self
  match fact {
    :observed(variable, value) => match @observed[variable] {
      // There's no tolerance here, since two values can't both come back exactly.
      some(earlier) => if earlier != value { fail :inconsistent }
      none => extended.observed[variable] = value
    }
    :total(equation) => extended.totals.push(Total { equation })
  }

  extended
}

// Takes in a fact, and returns the variables given all the evidence. `before` has those so far.
pub fn Evidence.learn(self, fact: Fact, prior: Prior, before: [Variable]) -> (Evidence, Solution)
    fails Unsolved {
  claim if succeeds {
    result.0.keeps_tolerances_of(self, prior, before, result.1.variables)
  }

  // A total of 0 is let through, since it looks just the same with a faint weight.
  if fact is :total(equation)
      and equation.value != 0.0
      and Total { equation }.given(@observed).is_swamped(prior) {
    fail :beyond_precision
  }

  extended = @and_also(fact)
  solution = extended.apply(prior, :allowed) catch :inconsistent {
    return @carry_on(fact, prior, before) catch _ { fail :inconsistent }
  }

  (extended, solution)
}

// Evidence that only just agreed may not pass when it's solved afresh, since a new fact can shrink
// a total's size, or change where a miss ends up. That isn't the new fact's fault. So this starts
// from the means so far, and leaves each miss as it is.
fn Evidence.carry_on(self, fact: Fact, prior: Prior, before: [Variable]) -> (Evidence, Solution)
    fails Unsolved {
  means = means_of(before)
  is_free = @leaves_free(fact, prior, before)
  solution = @solve_leaving_misses(fact, prior, means, is_free)
  new_means = means_of(solution.variables)

  var extended = @and_also(fact)
  extended.keep_sizes_for_misses(self, prior, means, new_means)
  if not are_met_and_steady(extended.total_constraints(), prior, solution.variables) {
    fail :inconsistent
  }

  // Only a free fact may take a total into the room that's kept for rounding. Any other could be
  // chosen to use that room up.
  if not is_free and extended.uses_up_room(prior, means, new_means) { fail :inconsistent }
  (extended, solution)
}

// Solves as if each total had the value that it has in these means. The new fact gets no more slack
// from the covariance, or else misses could pile up.
fn Evidence.solve_leaving_misses(
  self,
  fact: Fact,
  prior: Prior,
  means: [F64],
  is_free: Bool,
) -> Solution fails Unsolved {
  totals = @totals.map(total => total.as_met_by(means))
  as_met = Evidence { observed: @observed, totals }.and_also(fact)
  as_met.apply(Prior { ..prior, means }, :used_up) catch unsolved {
    // A free fact can drag a relation along. From the starting means, that slack can't pile up.
    if is_free { as_met.apply(prior, :allowed) } else { fail unsolved }
  }
}

// Each earlier total keeps as much of the size that it had as its miss now needs.
fn Evidence.keep_sizes_for_misses(
  edit self,
  earlier: Evidence,
  prior: Prior,
  before: [F64],
  after: [F64],
) {
  for at, total in earlier.totals {
    now = total.given(@observed)
    if now.is_met_with_room(prior, after) { continue }
    size = min(total.given(earlier.observed).size(prior, before), now.size_for_miss(after))
    if size > total.least_size { @totals[at].least_size = size }
  }
}

// Some total's miss has grown, and leaves it no room to spare.
fn Evidence.uses_up_room(self, prior: Prior, before: [F64], after: [F64]) -> Bool {
  @totals.any(total => {
    total.equation.shortfall(after).abs() > total.equation.shortfall(before).abs()
      and not total.given(@observed).is_met_with_room(prior, after)
  })
}

// What the fact is about still varies.
fn Evidence.leaves_free(self, fact: Fact, prior: Prior, variables: [Variable]) -> Bool {
  match fact {
    :observed(variable, _) => not variables[variable].is_determined()
    :total(equation) => not Total { equation }.given(@observed).is_steady(prior, variables)
  }
}

// Returns the variables given this evidence.
fn Evidence.apply(self, prior: Prior, slack: Slack) -> Solution fails Unsolved {
  require @observed.size == prior.means.size

  claim if succeeds {
    @is_kept_by(result.variables) and @has_totals_met_by(result.variables, prior)
  }

  var solution = posterior.condition(prior, @constraints(), slack)
  spec solved = solution.variables

  // The totals are met here, and the loop below only touches variables that have no weight in them.
  prove every total in @totals { total.given(@observed).is_met_and_steady(prior, solved) }
  for at, observed in @observed {
    if observed is some(value) {
      solution.variables[at] = Variable { mean: value, loadings: none }
    }
  }

  solution
}

fn Evidence.constraints(self) -> List<Constraint> {
  var values = List<Constraint>()
  for at, observed in @observed {
    if observed is some(value) { values.push(Constraint.fixing(@observed.size, at, value)) }
  }

  values + @total_constraints()
}

// Returns what each total asks of the variables that aren't observed.
pub fn Evidence.total_constraints(self) -> List<Constraint> {
  @totals.map(total => total.given(@observed))
}

// The same, for variables that readings have moved from `exact`. If they shrink a total's
// tolerance, it keeps the one that it had, which a slight miss may need.
pub fn Evidence.totals_under_readings(self, prior: Prior, exact: [Variable]) -> List<Constraint> {
  exact_means = means_of(exact)
  @totals.map(total => total.given(@observed).keeping_tolerance(prior, exact_means))
}

// Each total is still met once readings have moved the variables from `exact`.
pub fn Evidence.has_totals_left_by(
  self,
  moved: [Variable],
  exact: [Variable],
  prior: Prior,
) -> Bool {
  are_met_and_steady(@totals_under_readings(prior, exact), prior, moved)
}

pub spec fn Evidence.is_empty(self) -> Bool {
  @totals.is_empty() and every observed in @observed { observed is none }
}

// Each observed variable has exactly its observed value, and no freedom.
pub spec fn Evidence.is_kept_by(self, variables: [Variable]) -> Bool {
  variables.size == @observed.size and every at, observed in @observed {
    if observed is some(value) {
      identical(variables[at].mean, value) and variables[at].loadings is none
    }
  }
}

pub spec fn Evidence.has_observations_of(self, earlier: Evidence) -> Bool {
  @observed.size == earlier.observed.size and every at, observed in earlier.observed {
    observed is none or identical(@observed[at], observed)
  }
}

// Each earlier total is still there, and nothing in it has changed but perhaps its least size.
pub spec fn Evidence.has_totals_of(self, earlier: Evidence) -> Bool {
  @totals.size >= earlier.totals.size and every at, total in earlier.totals {
    identical(@totals[at], Total { ..total, least_size: @totals[at].least_size })
  }
}

// A new total has no size but that of its own terms. An earlier one is given a least size only if
// that's no more than the size that it had, and no more than its miss now needs.
pub spec fn Evidence.keeps_tolerances_of(
  self,
  earlier: Evidence,
  prior: Prior,
  before: [Variable],
  after: [Variable],
) -> Bool {
  every at, kept in @totals {
    if earlier.totals.get(at) is some(total) {
      had = total.given(earlier.observed).size(prior, means_of(before))
      miss = total.given(@observed).equation.shortfall(means_of(after)).abs()
      identical(kept.least_size, total.least_size)
        or (kept.least_size <= had and kept.least_size <= miss / 0.9e-12)
    } else {
      identical(kept.least_size, 0.0)
    }
  }
}

// Each total is met by the observed values and the other variables. An observed variable has no
// weight in a total's constraint, so it doesn't matter what `solved` has for it.
pub spec fn Evidence.has_totals_met_by(self, variables: [Variable], prior: Prior) -> Bool {
  any solved: List<Variable> {
    solved.size == variables.size
      and (every at, variable in variables {
        @observed.get(at) is some(some(_)) or identical(solved[at], variable)
      })
      and every total in @totals { total.given(@observed).is_met_and_steady(prior, solved) }
  }
}
