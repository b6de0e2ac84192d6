// The distribution before any evidence.
import ./cholesky { Factor }
import ./variable { Variable }
import ./vector

pub data Prior { means: List<F64>, spreads: List<F64>, factor: Factor }

pub fn Prior.new(means: [F64], take factor: Factor) -> Prior {
  Prior { means, spreads: factor.loadings.map(row => vector.length(row)), factor }
}

pub fn Prior.variables(self) -> List<Variable> {
  List.filled_by(@means.size, i => Variable {
    mean: @means[i],
    loadings: if @spreads[i] == 0.0 { none } else { @factor.loadings[i] },
  })
}
