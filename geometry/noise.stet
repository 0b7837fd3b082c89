// Tells a thin axis from rounding. This works in plain floats, and only proposes answers.
//
// What's taken for rounding goes into the margin, which a cut doesn't measure. So a real width has
// to stay an axis even if it's thinner than the margin, or the margin would feed on it at every
// step. All that the roundings of earlier steps can have done to the axes is to tilt them slightly.
import ../numeric/approx { Approx, exact }
import ../numeric/matrix { Matrix }
import ../numeric/rows
import ../numeric/tiny { least_length }

// A remainder within this many times its error bound is taken for noise, and not for an axis.
const noise_factor = 8.0

// A larger angle than this, in radians, isn't put down to rounding.
const steepest_tilt = 1e-6

// An axis has to clear the margin's share by this factor, so that weighting it can't hide it again.
pub const headroom = 8.0

// For each coordinate, the thickness that this step's rounding could explain, and the margin that
// earlier steps left. `fresh` is well above the errors that the step really tracked, so it leaves
// out an exact center, however large. Margins are weighted by a `Grain` instead, which is typical.
pub data Noise { fresh: List<F64>, carried: List<F64> } where fresh.size == carried.size

pub fn Noise.new(center: [Approx], generators: Matrix, take margin_radii: List<F64>) -> Noise {
  require generators.height == center.size, margin_radii.size == center.size

  lengths = generators.row_bounds()
  errors = generators.row_errors()
  fresh = List.filled_by(center.size, i => {
    noise_factor * (center[i].error + errors[i] + lengths[i] * F64.epsilon()) + least_length
  })

  Noise { fresh, carried: margin_radii }
}

// Returns this step's rounding, plus a fraction of the margin.
pub fn Noise.with_share(self, share: F64) -> List<F64> {
  List.filled_by(@fresh.size, i => @fresh[i] + share * @carried[i])
}

pub fn Noise.total(self) -> List<F64> { @with_share(1.0) }

// Returns axes with the same span as these, which are perpendicular in units of the noise. However
// thin the real ones are, these are so long that the noise only hides a slight tilt.
pub fn Noise.span(self, axes: Matrix) -> Matrix {
  units = @total()
  scaled = List.filled_by(axes.width, j => {
    List.filled_by(axes.height, i => axes.at(i, j).value / units[i])
  })

  basis = rows.orthonormalize(scaled, axes.height, List.filled(axes.width, least_length)).basis
  Matrix.filled_by(axes.height, basis.size, (i, j) => exact(basis[j][i] * units[i] / steepest_tilt))
}

// Returns how much of the margin can count as noise without hiding a real axis of a step's result.
// `span` applies that step to its inputs' spans, which shows how many axes there really are.
pub fn Noise.tilt_share(self, generators: Matrix, span: fn() -> Matrix) -> F64 {
  var share = 1.0, rank = @rank(generators, headroom)
  if rank == min(generators.height, generators.width) { return share }

  true_rank = @rank(span(), 1.0)
  if @rank(generators, 0.0) < true_rank { return 0.0 }

  while rank < true_rank and share > 0.0 {
    rank = @rank(generators, share)
    share /= headroom
  }

  share
}

fn Noise.rank(self, generators: Matrix, share: F64) -> Size {
  rows.orthonormalize(generators.values(), generators.width, @with_share(share)).basis.size
}
