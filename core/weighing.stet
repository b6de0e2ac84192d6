// Weighs the readings against what the exact evidence leaves free. That's done afresh after each
// change, and nothing flows back, so a reading has no say in the exact evidence and leaves no
// trace.
import ./evidence { Evidence }
import ./fit { Fit }
import ./posterior { Solution }
import ./prior { Prior }
import ./reading { Reading }
import ./variable { Variable }

// The variables given everything. There's no fit if there are no readings.
pub data Weighed { variables: List<Variable>, fit: Fit? = none }

// Whether floats can weigh a new reading accurately. One of a fixed sum has nothing to weigh.
pub fn can_weigh(prior: Prior, exact: Solution, reading: Reading) -> Bool {
  not reading.is_too_fine(prior, exact.variables)
    or not Fit.new(prior, exact, [copy reading]).has_news
}

// Returns none if that's beyond precision.
pub fn weigh(prior: Prior, evidence: Evidence, exact: Solution, readings: [Reading]) -> Weighed? {
  if readings.is_empty() { return Weighed { variables: exact.variables } }
  if not readings.all(reading => reading.is_in_range(prior, exact.variables)) { return none }

  fit = Fit.new(prior, exact, readings)
  if not fit.is_finite(readings) { return none }
  if not fit.has_news { return Weighed { variables: exact.variables, fit } }

  variables = List.filled_by(exact.variables.size, i => if exact.variables[i].is_determined() {
    copy exact.variables[i]
  } else {
    fit.variable(i, prior.factor.rank())
  })

  if not variables.all(each => each.mean.is_finite() and each.spread().is_finite()) { return none }
  if not evidence.has_totals_left_by(variables, exact.variables, prior) { return none }
  Weighed { variables, fit }
}
