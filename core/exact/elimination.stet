// Takes the freedom that some constraints use up out of the variables' loadings. This is modified
// Gram-Schmidt with pivoting. It never forms a covariance, so no variance can round to below zero.
//
// The factoring takes a variable to be a combination of others once the variance that it has left
// is negligible. So it may really have a small shock of its own, which is called its doubt. Doubts
// are never drawn, but they're followed like loadings. A sum whose spread is within its doubt may
// well be constant, and conditioning on it would take away real freedom for the sake of rounding
// error. Its constraint is met by moving the doubtful variables instead.
import math
import ../vector
import ../prior/prior { Prior }
import ./tolerance { Constraint, usable_tolerance }

// A generous bound on the rounding error in an exposure, as a share of the spreads in it.
pub const rounding_share = 1e-13

// A doubt is about the square root of the covariance's error. That error reaches the loadings
// divided by a pivot's spread, which is at least 1e-6, so one rounding gives this share of a doubt.
const doubt_share_in_loadings = 1e-2

// A variable's exposure is found from the rest of its total if that leaves this many times less
// rounding.
const pinning_gain = 1e6

// How a variable, or a weighted sum of variables, moves with each shock and each doubt.
pub data Exposure {
  loadings: List<F64>,
  doubts: List<F64>,  // An item for each dependent variable.
  rounding: F64,      // The spread that rounding error alone could have given it.
}

// A constraint is met with the variables' freedom, or else with a doubt of the given spread.
pub type Source = freedom | doubt(F64)

// One constraint's effect. Each variable's mean moves by its gain times the constraint's shortfall.
// An earlier constraint that was met with a doubt stays met by moving that doubt, by its drag times
// the shortfall. Both take the shortfall as a multiple of `unit`.
pub data Step {
  constraint: Constraint,
  source: Source,
  unit: F64,
  gains: List<F64>,
  drags: List<F64>,  // An item for each earlier step.
}

// There's an exposure for each variable. A constraint that follows from the others has no step.
pub data Elimination { exposures: List<Exposure>, steps: List<Step> }

// A constraint that has no step yet, with the exposure and shortfall that the steps so far leave
// it.
type Pending {
  constraint: Constraint,
  exposure: Exposure,
  shortfall: F64,
  size: F64,
  rounding: F64,
}

// What's still free in a total may be too small to show in its value, which is a rounded sum. If
// the total holds anyway, meeting it exactly would move variables for the sake of that rounding.
fn Pending.is_lost_in_rounding(self) -> Bool {
  @shortfall.abs() <= usable_tolerance(@size)
    and @exposure.spread() + @exposure.doubt() <= @rounding
}

// At most `freedom` constraints are met with the variables' freedom.
pub fn eliminate(prior: Prior, constraints: [Constraint], freedom: Size) -> Elimination {
  var exposures = starting_exposures(prior), steps = List<Step>(), freedom_left = freedom
  var pending = constraints.map(constraint => Pending {
    constraint,
    exposure: exposure_of_sum(prior, exposures, constraint.equation.weights),
    shortfall: constraint.equation.shortfall(prior.means),
    size: constraint.size(prior, prior.means),
    rounding: constraint.rounding(prior.means),
  })

  var offsets = List<Exposure?>()  // For each step that used a doubt, how that doubt now varies.
  while next_pivot(pending, freedom_left) is some((at, source)) {
    decreases pending.size

    Pending { constraint, exposure: whole, shortfall, .. } = pending.remove(at)
    unit = unit_for(vector.length(whole.part(source)))
    pivot = whole.divided_by(unit)
    regression = vector.reciprocal(pivot.part(source))
    var gains = List<F64>()
    for edit exposure in exposures { gains.push(exposure.take_out(pivot, source, regression)) }
    for edit other in pending {
      gain = other.exposure.take_out(pivot, source, regression)
      other.shortfall -= gain * (shortfall / unit)
    }

    var drags = List.filled(offsets.size, 0.0)
    for i in 0..offsets.size {
      if edit offsets[i] is some(offset) { drags[i] = offset.take_out(pivot, source, regression) }
    }

    steps.push(Step { constraint, source, unit, gains, drags })
    offsets.push(if source is :doubt(_) { whole.offset() } else { none })
    if source is :freedom { freedom_left -= 1 }
    pin_vague_exposures(prior, steps, edit exposures, edit pending)
  }

  Elimination { exposures, steps }
}

// A step cancels nearly all of a vague variable's exposure, and the rounding that's left can bury
// the spread that it should have. But from then on it just offsets the rest of that total, so its
// exposure is found from theirs. The other totals that it's in may then pin a variable too.
fn pin_vague_exposures(
  prior: Prior,
  steps: [Step],
  edit exposures: [Exposure],
  edit pending: [Pending],
) {
  var unchecked: List<Int> = [steps.size - 1]
  for _ in 0..steps.size {
    for at in replace(edit unchecked, []) {
      (variable, exposure) = pinned_exposure(prior, exposures, steps[at].constraint) else continue
      exposures[variable] = exposure
      for i, step in steps {
        if i != at and step.constraint.equation.weights[variable] != 0.0 {
          unchecked.push_unique(i)
        }
      }

      for edit other in pending {
        if other.constraint.equation.weights[variable] == 0.0 { continue }
        fresh = exposure_of_sum(prior, exposures, other.constraint.equation.weights)
        if fresh.rounding < other.exposure.rounding { other.exposure = fresh }
      }
    }
  }
}

// If one variable has nearly all the rounding in a total, returns it and a more accurate exposure
// for it.
fn pinned_exposure(prior: Prior, exposures: [Exposure], total: Constraint) -> (Int, Exposure)? {
  if total.kind is :value { return none }
  var errors =
    List.filled_by(exposures.size, i => total.equation.weights[i].abs() * exposures[i].rounding)
  vaguest = try errors.find_max_by(error => error)
  its_error = replace(edit errors[vaguest], 0.0)
  if its_error <= pinning_gain * vector.largest_magnitude(errors) { return none }

  var weights = copy total.equation.weights
  its_weight = replace(edit weights[vaguest], 0.0)
  var rest = exposure_of_sum(prior, exposures, weights)

  // A spread that's too faint to show in the total still isn't freedom.
  rest.rounding = max(rest.rounding, total.rounding(prior.means))
  exposure = rest.divided_by(-its_weight)
  if exposure.rounding < exposures[vaguest].rounding { (vaguest, exposure) } else { none }
}

// A huge pivot is scaled down, or else a tiny variable's gain could underflow, and it wouldn't
// move. A power of two adds no rounding.
fn unit_for(spread: F64) -> F64 {
  (_, exponent) = spread.frexp()
  F64(1).ldexp(max(exponent - 1, 0))
}

fn starting_exposures(prior: Prior) -> List<Exposure> {
  List.filled_by(prior.spreads.size, i => Exposure {
    loadings: prior.factor.loadings[i],
    doubts: prior.doubts(i),
    rounding: rounding_share * prior.spreads[i],
  })
}

fn exposure_of_sum(prior: Prior, exposures: [Exposure], weights: [F64]) -> Exposure {
  var sum = Exposure {
    loadings: List.filled(prior.factor.rank(), 0.0),
    doubts: List.filled(prior.factor.dependent.size, 0.0),
    rounding: 0.0,
  }

  for i, weight in weights { sum.add_scaled(weight, exposures[i]) }
  sum
}

fn next_pivot(pending: [Pending], freedom_left: Size) -> (Int, Source)? {
  if freedom_left > 0
      and clearest(pending, exposure => (exposure.spread(), exposure.error())) is some(at) {
    return (at, :freedom)
  }

  at = try clearest(pending, exposure => (exposure.doubt(), exposure.rounding))
  (at, :doubt(pending[at].exposure.doubt()))
}

// Of the constraints whose signal is above their error, picks the one with the most for its size.
// That leaves the least accurate ones to be implied by the rest, whatever order they came in.
fn clearest(pending: [Pending], signal_and_error: fn(Exposure) -> (F64, F64)) -> Int? {
  var best: Int? = none, best_clarity = 0.0
  for at, candidate in pending {
    (signal, error) = signal_and_error(candidate.exposure)
    if signal <= error or candidate.is_lost_in_rounding() { continue }
    clarity = signal / candidate.size
    if best is none or clarity > best_clarity { (best, best_clarity) = (at, clarity) }
  }

  best
}

pub fn Exposure.spread(self) -> F64 { vector.length(@loadings) }

fn Exposure.doubt(self) -> F64 { vector.length(@doubts) }

// Returns the largest spread that can't be told from none.
pub fn Exposure.error(self) -> F64 { @doubt() + @rounding }

// Returns the largest spread that the loadings could have if they should all be zero. A doubt can
// hide more freedom, but it can't explain away what the loadings show.
pub fn Exposure.loading_error(self) -> F64 { doubt_share_in_loadings * @doubt() + @rounding }

fn Exposure.part(self, source: Source) -> [F64] {
  match source {
    :freedom => @loadings
    :doubt(_) => @doubts
  }
}

// Returns how this exposure's doubt has to vary, to cancel its loadings and keep it still.
fn Exposure.offset(self) -> Exposure {
  Exposure {
    loadings: @loadings.map(loading => -loading),
    doubts: @doubts.map(_ => 0.0),
    rounding: 0.0,
  }
}

fn Exposure.divided_by(self, unit: F64) -> Exposure {
  Exposure {
    loadings: @loadings.map(loading => loading / unit),
    doubts: @doubts.map(doubt => doubt / unit),
    rounding: @rounding / unit.abs(),
  }
}

// Subtracts the multiple of the pivot that best explains this exposure, and returns that multiple.
fn Exposure.take_out(edit self, pivot: Exposure, source: Source, regression: [F64]) -> F64 {
  gain = math.dot(@part(source), regression)
  @add_scaled(-gain, pivot)
  gain
}

fn Exposure.add_scaled(edit self, scale: F64, other: Exposure) {
  if scale == 0.0 { return }
  vector.add_scaled(edit @loadings, scale, other.loadings)
  vector.add_scaled(edit @doubts, scale, other.doubts)
  @rounding = max(@rounding, scale.abs() * other.rounding)
}
