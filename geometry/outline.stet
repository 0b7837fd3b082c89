// A region as the plain numbers that its text shows.
import ../numeric/approx { exact }
import ../numeric/matrix { Matrix }
import ./margin { Margin }
import ./region { Region }

// The points center + u[0] * axes[0] + u[1] * axes[1] + … + m, where u is in the unit ball, and m
// is in the ellipsoid that has the margin's radii along the coordinates.
pub data Outline { center: List<F64>, axes: List<List<F64>>, margin: List<F64> }
  where margin.size == center.size and axes.all(axis => axis.size == center.size)

pub fn Outline.region(self) -> Region {
  axes = Matrix.of_rows(@axes, @center.size).transposed()
  lengths = axes.row_bounds()
  steps = List.filled_by(@center.size, i => usual_rounding(@center[i].abs() + lengths[i]))
  margin = Margin.of_radii(@margin, steps)
  Region.enclosing(@center.map(exact), axes, margin).with_margin_limited(0.0)
}

// Returns about what one rounding adds to the margin of a coordinate this large. Even one that's 0
// has a margin, from underflow.
fn usual_rounding(size: F64) -> F64 { 4.0 * F64.epsilon() * size + 1e-140 }
