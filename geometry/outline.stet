// A region as the plain numbers that its text shows.
part proofs/outlines

import ../exact/matrices { Linear }
import ../exact/vectors { Vector }
import ../numeric/approx { exact, hold }
import ../numeric/decimals { Digits }
import ../numeric/matrix { Matrix }
import ./margin { Margin, is_in_shape, max_roundings }
import ./region { Parts, Region }

// A margin is so small that it needs this many fewer digits than the rest of a line. Rounding it
// then widens it by less than rounding those does.
const spare_digits = 5
const least_margin_digits = 6

// A count of roundings. Rounding it up to a line's digits can take it past a margin's largest.
pub type Count = Int where it >= 1

// A margin counts as at least this many roundings, so a new region's line needn't give a count.
pub const few_roundings = 8

// The points center + u[0] * axes[0] + u[1] * axes[1] + … + m, where u is in the unit ball, and m
// is in the margin. That's a whole shape matrix, since radii alone would grow at every restart.
pub data Outline {
  center: List<F64>,
  axes: List<List<F64>>,
  margin: List<List<F64>>,

  // These don't change what it holds, but a run needs them to go on as it would have.
  roundings: Count,
  normals: List<List<F64>>,
}
  where margin.size == center.size
    and margin.all(row => row.size == center.size)
    and axes.all(axis => axis.size == center.size)
    and normals.all(normal => normal.size == center.size)

pub spec fn Outline.holds(self, x: Vector) -> Bool {
  any parts: Parts { @has_parts(parts) and parts.point() == x }
}

spec fn Outline.has_parts(self, parts: Parts) -> Bool {
  parts.center == Vector.of(@center)
    and parts.axes == Linear.of(@axes, @center.size).transposed()
    and parts.u.size() == @axes.size
    and parts.u.is_in_ball()
    and is_in_shape(parts.m, @margin)
}

// Rounds the region's numbers, and widens its margin by as far as that moves any point.
pub fn Outline.of(region: Region, digits: Digits) -> Outline {
  claim result.center.size == region.dimension()
  claim every x: Vector {
    if region.holds(x) { result.holds(x) }
  }

  center = region.center.map(x => decimals.nearest(x.value, digits))
  noise = region.noise().fresh
  axes = region.axes.transposed().values().map(axis => rounded_axis(axis, noise, digits))

  turned = region.axes.minus(Matrix.of_rows(axes, center.size).transposed()).row_bounds()
  moved = approx.widen(approx.subtract(region.center, center.map(exact)), turned)
  rounding = Margin.around_box(moved.map(x => x.magnitude()))
  half_digit = 0.5 * F64(10).powi(1 - digits)
  total = region.grain(coarseness: half_digit).sum(region.margin, rounding)
  outline = Outline {
    center,
    axes,
    margin: total.rounded_shape(max(digits - spare_digits, min(digits, least_margin_digits))),
    roundings: rounded_count(max(total.roundings, few_roundings), digits),
    normals: region.normals.map(normal => normal.map(x => decimals.nearest(x, digits))),
  }

  prove every parts: Parts {
    if parts.are_of(region) { outline.holds(parts.point()) }
  } by {
    (c, a) = (Vector.of(outline.center), Linear.of(outline.axes, region.dimension()).transposed())
    prove hold(outline.center.map(exact), c)
    prove hold(moved, movement(parts, c, a))
    prove rounding.holds(movement(parts, c, a))
    moving_keeps_point(parts, c, a)
    prove outline.has_parts(with_movement(parts, c, a))
  }

  outline
}

fn rounded_count(count: Count, digits: Digits) -> Count {
  decimals.at_least(F64(count), digits).to_int_clamped(low: 1)
}

// About half of the axes' numbers are only rounding, and would fill the line for nothing.
fn rounded_axis(axis: [F64], noise: [F64], digits: Digits) -> List<F64> {
  List.filled_by(axis.size, i => {
    if axis[i].abs() <= noise[i] { 0.0 } else { decimals.nearest(axis[i], digits) }
  })
}

pub fn Outline.region(self) -> Region {
  claim result.dimension() == @center.size
  claim every x: Vector {
    if @holds(x) { result.holds(x) }
  }

  (center, axes) = (@center.map(exact), Matrix.of_rows(@axes, @center.size).transposed())
  margin = Margin.of_shape(@margin, min(@roundings, max_roundings))
  Region.enclosing(center, axes, margin).settled(:line(@normals))
}
