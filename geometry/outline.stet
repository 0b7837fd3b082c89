// A region as the plain numbers that its text shows.
import ../numeric/approx { exact }
import ../numeric/decimals { Digits }
import ../numeric/matrix { Matrix }
import ./margin { Margin }
import ./region { Region }

// The points center + u[0] * axes[0] + u[1] * axes[1] + … + m, where u is in the unit ball, and m
// is in the ellipsoid that has the margin's radii along the coordinates.
pub data Outline { center: List<F64>, axes: List<List<F64>>, margin: List<F64> }
  where margin.size == center.size and axes.all(axis => axis.size == center.size)

// Rounds the region's numbers, and widens its margin by as far as that moves any point.
pub fn Outline.of(region: Region, digits: Digits) -> Outline {
  center = region.center.map(x => decimals.nearest(x.value, digits))
  noise = region.noise().fresh
  axes = region.axes.transposed().values().map(axis => rounded_axis(axis, noise, digits))
  Outline {
    center,
    axes,
    margin: margin_around(region, center, axes).map(x => decimals.at_least(x, digits)),
  }
}

// About half of the axes' numbers are only rounding, and would fill the line for nothing.
fn rounded_axis(axis: [F64], noise: [F64], digits: Digits) -> List<F64> {
  List.filled_by(axis.size, i => if axis[i].abs() <= noise[i] {
    0.0
  } else {
    decimals.nearest(axis[i], digits)
  })
}

// Returns the radii of the margin that another center and axes need, to hold all of the region.
fn margin_around(region: Region, center: [F64], axes: [List<F64>]) -> List<F64> {
  turned = region.axes.minus(Matrix.of_rows(axes, center.size).transposed()).row_bounds()
  moved = approx.widen(approx.subtract(region.center, center.map(exact)), turned)
  region.margin.radii_with(Margin.around_box(moved.map(x => x.magnitude())))
}

pub fn Outline.region(self) -> Region {
  axes = Matrix.of_rows(@axes, @center.size).transposed()
  lengths = axes.row_bounds()
  steps = List.filled_by(@center.size, i => usual_rounding(@center[i].abs() + lengths[i]))
  margin = Margin.of_radii(@margin, steps)
  Region.enclosing(@center.map(exact), axes, margin).with_margin_limited(0.0)
}

// Returns about what one rounding adds to the margin of a coordinate this large. Even one that's 0
// has a margin, from underflow.
fn usual_rounding(size: F64) -> F64 { 4.0 * F64.epsilon() * size + 1e-140 }
