// Rounds whole draws, so that the exact evidence still holds in them.
import ./equation { Equation }
import ./evidence { Evidence }
import ./grid { Grid }
import ./prior { Prior }
import ./variable { Variable, means_of }

// A draw may miss a total by this many times what the means may.
const draw_factor = 10.0

// A stated total, and how far a draw may miss it.
pub data Target { total: Equation, allowance: F64 }

fn Target.is_met_by(self, row: [F64]) -> Bool { @total.shortfall(row).abs() <= @allowance }

// `exact` has the variables given the evidence, and `current` has them given the readings too.
pub fn targets_of(
  evidence: Evidence,
  prior: Prior,
  exact: [Variable],
  current: [Variable],
) -> List<Target> {
  evidence.totals.map(total => {
    kept = total.substituting(evidence.observed).keeping_size(prior, means_of(exact))
    Target { total, allowance: draw_factor * kept.allowance(prior, means_of(current)) }
  })
}

pub data Rounding {
  grid: Grid,
  targets: List<Target>,
  settled: List<F64?>,  // The figures of the variables that have the same one in every draw.
}

// Returns none if it finds no figures that meet every total.
pub fn Rounding.round(self, row: [F64]) -> List<F64>? {
  figures = List.filled_by(row.size, at => @settled[at] else @grid.nearest(row[at]))
  if @targets.all(target => target.is_met_by(figures)) { figures } else { none }
}
