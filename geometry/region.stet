// An ellipsoid together with its margin. Nothing here checks its input or looks for overflow.
import ../numeric/approx { Approx, exact }
import ../numeric/matrix { Matrix }
import ../numeric/rows
import ./margin { Margin }

// A remainder that's within this many times its error bound is taken for noise, and not for an
// axis.
const noise_factor = 8.0

// The square of anything much shorter than this would be lost to underflow.
const shortest_axis = 1e-140

// The points center + axes * u + m, where u is in the unit ball and m is in the margin. The center
// and the axes have no errors. The axes are columns, and a flat region has fewer of them.
pub type Region {
  pub readonly center: List<Approx>,
  pub readonly axes: Matrix,
  pub readonly margin: Margin,
}
  where axes.height == center.size
    and margin.dimension() == center.size
    and axes.width <= center.size

// Returns a region that holds center + generators * u + m, for any u in the unit ball, any m in the
// margin, and any center and generators within their errors. There may be any number of generators.
pub fn Region.enclosing(center: [Approx], generators: Matrix, margin: Margin) -> Region {
  require generators.height == center.size, margin.dimension() == center.size

  noise = row_noise(center, generators, margin.radii())
  found = rows.orthonormalize(generators.values(), generators.width, noise)
  basis = Matrix.of_rows(found.basis, generators.width)

  // Whatever the basis is, generators * u = factor * (basis * u) + residual * u.
  factor = generators.times_transposed(basis).rounded()
  residuals = generators.minus(factor.times(basis)).row_bounds()
  axes = factor.scaled(basis.stretch_bound())

  axis_errors = axes.row_errors()
  errors = List.filled_by(center.size, i => {
    center[i].widened(residuals[i]).widened(axis_errors[i]).error
  })

  Region {
    center: center.map(x => exact(x.value)),
    axes: axes.rounded(),
    margin: margin.sum(Margin.around_box(errors)),
  }
}

// For each coordinate, the thickness that rounding alone could explain.
pub fn row_noise(center: [Approx], generators: Matrix, margin_radii: [F64]) -> List<F64> {
  require generators.height == center.size, margin_radii.size == center.size

  lengths = generators.row_bounds()
  errors = generators.row_errors()
  List.filled_by(center.size, i => {
    rounding = center[i].error + errors[i] + lengths[i] * F64.epsilon()
    noise_factor * rounding + margin_radii[i] + shortest_axis
  })
}

pub fn Region.dimension(self) -> Size { @center.size }

pub fn Region.rank(self) -> Size { @axes.width }

pub fn Region.is_finite(self) -> Bool {
  @center.all(x => x.value.is_finite()) and @axes.is_finite() and @margin.is_finite()
}

// Returns a number whose range holds the direction's dot product with every point of the region.
pub fn Region.along(self, direction: [Approx]) -> Approx {
  require direction.size == @dimension()

  half_width = approx.length_bound(@axes.transposed().apply(direction))
  approx.dot(direction, @center).widened(half_width).widened(@margin.reach(direction))
}
