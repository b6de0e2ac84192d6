// Everything that a model has been told.
import ./equation { Equation }
import ./posterior { Unsolved }
import ./prior { Prior }
import ./variable { Variable }

// One piece of evidence. A variable is given by its position.
pub type Fact = observed(Int, F64) | total(Equation)

// `observed` has an item for each variable.
pub data Evidence { observed: List<F64?>, totals: List<Equation> = [] }

pub fn Evidence.new(variable_count: Size) -> Evidence {
  Evidence { observed: List.filled(variable_count, none) }
}

pub fn Evidence.and_also(self, fact: Fact) -> Evidence fails Unsolved {
  var extended = copy self
  match fact {
    :observed(variable, value) => match @observed[variable] {
      // There's no tolerance here, since two values can't both come back exactly.
      some(earlier) => if earlier != value { fail :inconsistent }
      none => extended.observed[variable] = value
    }
    :total(equation) => extended.totals.push_unique(equation)
  }

  extended
}

// Returns the variables given this evidence.
pub fn Evidence.apply(self, prior: Prior) -> List<Variable> fails Unsolved {
  require @observed.size == prior.means.size

  claim if succeeds { @is_kept_by(result) and @has_totals_met_by(result, prior) }

  var variables = posterior.condition(prior, @equations())
  spec solved = variables

  // The totals are met here, and the loop below only touches variables that have no weight in them.
  prove every total in @totals { total.substituting(@observed).is_met_by(prior, solved) }
  for at, observed in @observed {
    if observed is some(value) { variables[at] = Variable { mean: value, loadings: none } }
  }

  variables
}

fn Evidence.equations(self) -> List<Equation> {
  var equations = List<Equation>()
  for at, observed in @observed {
    if observed is some(value) { equations.push(Equation.fixing(@observed.size, at, value)) }
  }

  equations + @totals.map(total => total.substituting(@observed))
}

// Each observed variable has exactly its observed value, and no freedom.
pub spec fn Evidence.is_kept_by(self, variables: [Variable]) -> Bool {
  variables.size == @observed.size and every at, observed in @observed {
    if observed is some(value) {
      identical(variables[at].mean, value) and variables[at].loadings is none
    }
  }
}

pub spec fn Evidence.has_observations_of(self, earlier: Evidence) -> Bool {
  @observed.size == earlier.observed.size and every at, observed in earlier.observed {
    observed is none or identical(@observed[at], observed)
  }
}

pub spec fn Evidence.has_totals_of(self, earlier: Evidence) -> Bool {
  every total in earlier.totals {
    any kept in @totals { identical(kept, total) }
  }
}

// Each total is met by the observed values and the other variables. An observed variable has no
// weight once it's substituted, so it doesn't matter what `solved` has for it.
pub spec fn Evidence.has_totals_met_by(self, variables: [Variable], prior: Prior) -> Bool {
  any solved: List<Variable> {
    solved.size == variables.size
      and (every at, variable in variables {
        @observed.get(at) is some(some(_)) or identical(solved[at], variable)
      })
      and every total in @totals { total.substituting(@observed).is_met_by(prior, solved) }
  }
}
