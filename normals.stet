// Draws named, correlated normal variables, given observed values, known totals and readings.

pub module

import math
import random
import ./core/equation { Equation }
import ./core/exact/evidence { Evidence, Fact }
import ./core/exact/posterior { Solution, Unsolved }
import ./core/prior/covariance { checked_factor, shows_flaw }
import ./core/prior/prior { Prior }
import ./core/readings/fit { Fit }
import ./core/readings/reading { Reading }
import ./core/readings/tableau { Tableau }
import ./core/readings/weighing { Weighed, can_weigh, keeps_determined, weigh }
import ./core/refusal
import ./core/rounding/draws {
  are_roundings, first_too_fine, rounding_for_draws, settled_figures, targets_of,
}
import ./core/rounding/grid { Decimals, Grid }
import ./core/rounding/target { Target }
import ./core/samples
import ./core/variable { means_of }

pub type Refusal = refusal.Refusal
pub type Combination = refusal.Combination
pub type Conflict = refusal.Conflict
pub type Samples = samples.Samples

// A variable's average and standard deviation, given the evidence so far.
pub data Estimate { name: Text, mean: F64, spread: F64 }

// The same for a sum.
pub data SumEstimate { mean: F64, spread: F64 }

// A reading as it was given, and how it fits.
pub data ReportLine {
  label: Text,
  terms: List<(Text, F64)>,
  value: F64,
  margin: F64,
  mean: F64,  // The mean and spread are its sum's, given everything.
  spread: F64,
  // This is (value - m) / sqrt(s² + margin²), where its sum is m ± s given everything else.
  surprise: F64,
}

// A joint normal distribution, and what has been learned about it.
pub type Model {
  pub readonly names: List<Text>,
  prior: Prior,
  evidence: Evidence,
  exact: Solution,               // The prior, given the evidence.
  readings: List<Reading> = [],  // Oldest first.
  current: Weighed,              // The prior, given the evidence and the readings.
}
  claim @current.variables.size == @names.size and @prior.means.size == @names.size
  claim samples.are_distinct(@names)
  claim @evidence.is_kept_by(@current.variables)
  claim @evidence.has_totals_met_by(@exact.variables, @prior)
  // The answers depend on no readings but those in force.
  claim if @readings.is_empty() {
    identical(@current, Weighed { variables: @exact.variables })
  } else {
    identical(weigh(@prior, @evidence, @exact, @readings), some(@current))
  }
  claim (@current.fit is none) == @readings.is_empty()
  // Readings never override the exact evidence.
  claim keeps_determined(@current.variables, @exact.variables)
  claim if not @readings.is_empty() {
    @evidence.has_totals_left_by(@current.variables, @exact.variables, @prior)
  }
  // An observation or a total is never changed or forgotten.
  claim every method { @evidence.has_observations_of((old self).evidence) }
  claim every method { @evidence.has_totals_of((old self).evidence) }
  // No total's tolerance is widened, except by its own terms.
  claim every method {
    @evidence.keeps_tolerances_of(
      (old self).evidence,
      @prior,
      (old self).exact.variables,
      @exact.variables,
    )
  }
  claim every method {
    @names == (old self).names and identical(@prior, (old self).prior)
  }

// The means, and the covariance's rows and columns, are in the order of the names. The covariance
// may be singular, as it is when one variable is the sum of others.
pub fn Model.new(names: [Text], means: [F64], covariance: [List<F64>]) -> Model fails Refusal {
  claim if fails :impossible(combination) { shows_flaw(combination, names, covariance) }

  for at, name in names {
    if names[..at].has(name) { fail :repeated_name(name) }
  }

  if means.size != names.size { fail :wrong_size }
  if means.any(mean => not mean.is_finite()) { fail :not_finite }

  prior = Prior.new(means, covariance, checked_factor(names, covariance))
  variables = prior.variables()
  Model {
    names,
    prior,
    evidence: Evidence.new(names.size),
    exact: Solution { variables },
    current: Weighed { variables },
  }
}

// Learns one variable's value. If it's refused, the model is left as it was.
pub fn Model.observe(edit self, name: Str, value: F64) fails Refusal {
  claim if fails { identical(self, old self) }
  claim if succeeds {
    identical(@observation(name), some((old self).observation(name) else value))
  }

  claim if (old self).observation(name) is some(earlier) and earlier != value { fails }
  claim if fails :contradiction(conflict) {
    identical(conflict, Conflict { stated: value, implied: @mean(name) })
  }

  at = @position(name)
  if not value.is_finite() { fail :not_finite }

  @learn(:observed(at, value)) catch unsolved {
    fail refusal_for(unsolved, Conflict { stated: value, implied: @current.variables[at].mean })
  }
}

// Learns that these variables add up to the total. If it's refused, the model is left as it was.
pub fn Model.observe_total(edit self, names: [Text], total: F64) fails Refusal {
  claim if fails { identical(self, old self) }
  claim if succeeds { @has_total(names.map(name => (name, 1.0)), total) }
  claim if fails :contradiction(conflict) {
    @is_conflict_over(conflict, names.map(name => (name, 1.0)), total)
  }

  @observe_weighted_total(names.map(name => (copy name, 1.0)), total)
}

// Learns the total of some variables, each times its weight, such as a difference or an average. If
// it's refused, the model is left as it was.
pub fn Model.observe_weighted_total(edit self, terms: [(Text, F64)], total: F64) fails Refusal {
  claim if fails { identical(self, old self) }
  claim if succeeds { @has_total(terms, total) }
  claim if fails :contradiction(conflict) { @is_conflict_over(conflict, terms, total) }

  weights = @weights_of(terms)
  if not total.is_finite() { fail :not_finite }

  @learn(:total(Equation { weights, value: total })) catch unsolved {
    implied = math.exact_dot(weights, means_of(@current.variables))
    fail refusal_for(unsolved, Conflict { stated: total, implied })
  }
}

// Takes a reading of one variable: the value is the truth plus a normal error, whose spread is the
// margin. It replaces any reading that has this label. If it's refused, the model is left as it
// was.
pub fn Model.give_reading(edit self, label: Str, name: Str, value: F64, margin: F64) fails Refusal {
  claim if fails { identical(self, old self) }
  claim never fails :contradiction(_)
  claim if succeeds {
    @adds_reading_to(old self, label, [(name, 1.0)], value, margin)
  }

  @give_weighted_reading(label, [(copy name, 1.0)], value, margin)
}

// The same, for a reading of these variables' sum.
pub fn Model.give_total_reading(edit self, label: Str, names: [Text], value: F64, margin: F64)
    fails Refusal {
  claim if fails { identical(self, old self) }
  claim never fails :contradiction(_)
  claim if succeeds {
    @adds_reading_to(old self, label, names.map(name => (name, 1.0)), value, margin)
  }

  @give_weighted_reading(label, names.map(name => (copy name, 1.0)), value, margin)
}

// The same, for a reading of the sum of some variables, each times its weight.
pub fn Model.give_weighted_reading(
  edit self,
  label: Str,
  terms: [(Text, F64)],
  value: F64,
  margin: F64,
) fails Refusal {
  claim if fails { identical(self, old self) }
  claim never fails :contradiction(_)
  claim if succeeds {
    margin > 0.0 and @adds_reading_to(old self, label, terms, value, margin)
  }

  weights = @weights_of(terms)
  if not (value.is_finite() and margin.is_finite()) { fail :not_finite }
  if margin <= 0.0 { fail :margin_not_positive }

  reading = Reading { label, terms, equation: Equation { weights, value }, margin }
  if not can_weigh(@prior, @exact, reading) { fail :beyond_precision }
  @set_readings(@readings_except(label) + [reading])
}

// Takes a reading back, as if it had never been given. If that's refused, the model is left as it
// was.
pub fn Model.withdraw_reading(edit self, label: Str) fails Refusal {
  claim if fails { identical(self, old self) }
  claim never fails :contradiction(_)
  claim (fails :unknown_label(_)) == not (old self).has_reading(label)
  claim if succeeds {
    @has_evidence_of(old self)
      and identical(@readings, (old @readings).filter(each => each.label != label))
  }

  if not @readings.any(reading => reading.label == label) { fail :unknown_label(label) }
  @set_readings(@readings_except(label))
}

pub fn Model.mean(self, name: Str) -> F64 fails Refusal {
  claim if @observation(name) is some(value) { succeeds and identical(result, value) }

  @current.variables[@position(name)].mean
}

// Returns the standard deviation, which is exactly 0 for a determined variable.
pub fn Model.spread(self, name: Str) -> F64 fails Refusal {
  claim if @observation(name) is not none or @determined().has(name) { succeeds and result == 0.0 }

  @current.variables[@position(name)].spread()
}

pub fn Model.covariance(self, first: Str, second: Str) -> F64 fails Refusal {
  @current.variables[@position(first)].covariance(@current.variables[@position(second)])
}

// Returns every variable's mean and spread, in the order of the names.
pub fn Model.estimates(self) -> List<Estimate> {
  claim result.size == @names.size and every at, name in @names {
    result[at].name == name
      and identical(result[at].mean, @mean(name))
      and identical(result[at].spread, @spread(name))
  }

  List.filled_by(@names.size, at => {
    Estimate {
      name: @names[at],
      mean: @current.variables[at].mean,
      spread: @current.variables[at].spread(),
    }
  })
}

// Returns the mean and spread of these variables' sum.
pub fn Model.estimate_total(self, names: [Text]) -> SumEstimate fails Refusal {
  @estimate_weighted_total(names.map(name => (copy name, 1.0)))
}

// Returns the mean and spread of the sum of some variables, each times its weight.
pub fn Model.estimate_weighted_total(self, terms: [(Text, F64)]) -> SumEstimate fails Refusal {
  weights = @weights_of(terms)
  mean = math.exact_dot(weights, means_of(@current.variables))
  spread = if @current.fit is some(fit) {
    fit.spread(weights)
  } else {
    Fit.new(Tableau.solved(@prior, @exact, [])).spread(weights)
  }

  if not (mean.is_finite() and spread.is_finite()) { fail :beyond_precision }
  SumEstimate { mean, spread }
}

// Returns the readings in force, oldest first.
pub fn Model.report(self) -> List<ReportLine> {
  claim result.size == @readings.size and every at, reading in @readings {
    result[at].label == reading.label
      and identical(result[at].terms, reading.terms)
      and identical(result[at].value, reading.equation.value)
      and identical(result[at].margin, reading.margin)
  }

  fit = @current.fit else return []
  means = means_of(@current.variables)
  List.filled_by(@readings.size, at => {
    Reading { label, terms, equation, margin } = @readings[at]
    ReportLine {
      label,
      terms,
      value: equation.value,
      margin,
      mean: math.exact_dot(equation.weights, means),
      spread: fit.spread(equation.weights),
      surprise: fit.surprise(at, @current.residuals),
    }
  })
}

// Returns the variables that have no freedom left, in the order of the names.
pub fn Model.determined(self) -> List<Text> {
  claim every at, name in @names { result.has(name) == @current.variables[at].is_determined() }
  claim every name in result { @names.has(name) }

  var names = List<Text>()
  for at, variable in @current.variables {
    if variable.is_determined() { names.push(@names[at]) }
  }

  names
}

// Makes `count` independent draws of all the variables.
pub fn Model.draw(self, edit rng: random.Rng, count: Size) -> Samples {
  claim result.names == @names and result.rows.size == count
  claim if count == 0 { identical(rng, old rng) }
  claim every row in result.rows { @has_observations_in(row) }
  claim every row in result.rows {
    every at, variable in @current.variables {
      if variable.is_determined() { identical(row[at], variable.mean) }
    }
  }

  var shocks = List.filled(@prior.factor.rank(), 0.0), rows = List<List<F64>>()
  for _ in 0..count {
    for edit shock in shocks { shock = rng.normal() }
    rows.push(@current.variables.map(variable => variable.value_at(shocks)))
  }

  Samples { names: @names, rows }
}

// Makes the same draws as `draw`, rounded to between -12 and 12 decimals. Observed values and
// stated totals still hold. If it's refused, the generator is left as it was.
pub fn Model.draw_rounded(self, edit rng: random.Rng, count: Size, decimals: Int) -> Samples
    fails Refusal {
  claim if fails { identical(rng, old rng) }
  claim (fails :decimals_out_of_range) == not (-12 <= decimals <= 12)
  claim if -12 <= decimals <= 12 and (count == 0 or @evidence.is_empty()) { succeeds }
  claim if succeeds { result.names == @names and result.rows.size == count }
  claim if succeeds {
    every row in result.rows { @has_observations_in(row) }
  }

  claim if succeeds {
    every row in result.rows { @has_settled_figures_in(row, decimals) }
  }

  claim if succeeds {
    every row in result.rows { @has_totals_in(row, decimals) }
  }

  claim if succeeds {
    (plain, advanced) = @draw_ahead(old rng, count)
    identical(rng, advanced) and are_roundings(result, plain, decimals)
  }

  grid = Grid.new(Decimals.of(decimals) else fail :decimals_out_of_range)
  (plain, advanced) = @draw_ahead(rng, count)
  if count == 0 { return plain }
  if first_too_fine(grid, @evidence) is some(at) { fail :observation_too_fine(@names[at]) }

  rounding = rounding_for_draws(grid, @prior, @evidence, @exact.variables, @current.variables)
  rounded = rounding.round_all(plain) else fail :totals_not_roundable
  rng = advanced
  rounded
}

// The value that a variable was observed to have, if any.
pub spec fn Model.observation(self, name: Str) -> F64? {
  at = try @names.find_where(each => each == name)
  @evidence.observed[at]
}

// This total is part of the evidence.
pub spec fn Model.has_total(self, terms: [(Text, F64)], total: F64) -> Bool {
  any kept in @evidence.totals {
    kept.equation.value == total and are_weights_of(kept.equation.weights, terms, @names)
  }
}

pub spec fn Model.has_reading(self, label: Str) -> Bool {
  any reading in @readings { reading.label == label }
}

// The two differ in nothing but their readings, and what follows from those.
pub spec fn Model.has_evidence_of(self, other: Model) -> Bool {
  @names == other.names
    and identical(@prior, other.prior)
    and identical(@evidence, other.evidence)
    and identical(@exact, other.exact)
}

// This reading is the newest, after those of the earlier model's that have other labels.
spec fn Model.adds_reading_to(
  self,
  earlier: Model,
  label: Str,
  terms: [(Text, F64)],
  value: F64,
  margin: F64,
) -> Bool {
  newest = @readings.last() else return false
  @has_evidence_of(earlier)
    and identical(@readings, earlier.readings.filter(each => each.label != label) + [newest])
    and newest.label == label
    and identical(newest.terms, terms)
    and are_weights_of(newest.equation.weights, terms, @names)
    and identical(newest.equation.value, value)
    and identical(newest.margin, margin)
}

// Each observed variable has its value, bit for bit.
spec fn Model.has_observations_in(self, row: [F64]) -> Bool {
  every at, name in @names {
    if @observation(name) is some(value) { identical(row[at], value) }
  }
}

// Each determined variable has a figure that follows from the exact evidence alone.
spec fn Model.has_settled_figures_in(self, row: [F64], decimals: Int) -> Bool {
  checked = Decimals.of(decimals) else return false
  settled = settled_figures(Grid.new(checked), @prior, @evidence, @exact.variables)
  every at, variable in @exact.variables {
    if variable.is_determined() { identical(settled[at], some(row[at])) }
  }
}

// A rounded row meets every stated total: to its tolerance, and exactly if it's simple.
spec fn Model.has_totals_in(self, row: [F64], decimals: Int) -> Bool {
  checked = Decimals.of(decimals) else return false
  grid = Grid.new(checked)
  targets = targets_of(grid, @prior, @evidence, @exact.variables, @current.variables)
  every at, total in @evidence.totals {
    Target.of_total(total.equation, targets[at].tolerance, grid, @current.variables).is_met_by(row)
  }
}

// The conflict has the stated total, and what the same terms add up to in the means.
spec fn Model.is_conflict_over(self, conflict: Conflict, terms: [(Text, F64)], total: F64) -> Bool {
  identical(conflict.stated, total) and any weights: List<F64> {
    are_weights_of(weights, terms, @names)
      and identical(conflict.implied, math.exact_dot(weights, means_of(@current.variables)))
  }
}

// Each term's variable has that term's weight, and every other variable has none.
spec fn are_weights_of(weights: [F64], terms: [(Text, F64)], names: [Text]) -> Bool {
  weights.size == names.size
    and (every term in terms { names.has(term.0) })
    and every at, name in names {
      (every term in terms { term.0 != name or weights[at] == term.1 })
        and (weights[at] == 0.0 or any term in terms { term.0 == name })
    }
}

// Returns the plain draws, and the generator as they would leave it.
fn Model.draw_ahead(self, rng: random.Rng, count: Size) -> (Samples, random.Rng) {
  var advanced = copy rng
  plain = @draw(edit advanced, count)
  (plain, advanced)
}

fn Model.position(self, name: Str) -> Int fails Refusal {
  @names.find_where(each => each == name) else fail :unknown_name(name)
}

// Returns a weight for every variable.
fn Model.weights_of(self, terms: [(Text, F64)]) -> List<F64> fails Refusal {
  claim if succeeds { are_weights_of(result, terms, @names) }

  var weights: List<F64?> = List.filled(@names.size, none)
  for done, (name, weight) in terms {
    invariant every term in terms[..done] { @names.has(term.0) }

    invariant every i, label in @names {
      weights[i] is none or any term in terms[..done] { term.0 == label }
    }

    at = @position(name)
    if weights[at] is not none { fail :repeated_name(name) }
    if not weight.is_finite() { fail :not_finite }
    weights[at] = weight
  }

  weights.map(weight => weight else 0.0)
}

fn Model.learn(edit self, fact: Fact) fails Unsolved {
  if @evidence.has(fact) { return }
  (evidence, exact) = @evidence.learn(fact, @prior, @exact.variables)
  @current = weigh(@prior, evidence, exact, @readings) else fail :beyond_precision
  @exact = exact
  @evidence = evidence
}

fn Model.readings_except(self, label: Str) -> List<Reading> {
  @readings.filter(reading => reading.label != label)
}

fn Model.set_readings(edit self, take readings: List<Reading>) fails Refusal {
  @current = weigh(@prior, @evidence, @exact, readings) else fail :beyond_precision
  @readings = readings
}

fn refusal_for(unsolved: Unsolved, conflict: Conflict) -> Refusal {
  match unsolved {
    :inconsistent => :contradiction(conflict)
    :beyond_precision => :beyond_precision
  }
}
