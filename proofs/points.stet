// The last steps from a Region's claims to an Ellipsoid's.
part of ellipsoid

import ../exact/floats { reals_keep_order, reals_of_constants }
import ../exact/matrices { diagonal_acts }
import ../exact/reals { compare, one, zero }
import ../exact/vectors { compare_vectors, dot_along, dot_of_scaled, dot_of_zero, vectors_equal }
import ../geometry/box { ends_hold }
import ../geometry/outline { equal_outlines_hold }
import ../geometry/region { Parts }
import ../numeric/limit { equal_limits_hold }

proof fn has_no_margin(center: Vector, axes: Linear, u: Vector) {
  spec parts = Parts { center, axes, u, m: Vector.filled(center.size(), zero()) }
  claim parts.point() == center.plus(axes.apply(u))

  compare_vectors(parts.point(), center.plus(axes.apply(u)))
}

proof fn point_is_center(position: [F64]) {
  spec (u, axes) = (Vector.filled(0, zero()), Linear.of([], position.size).transposed())

  require position.size <= 1 << 48

  claim is_in_ball(u, 0) and Vector.of(position).plus(axes.apply(u)) == Vector.of(position)

  dot_of_zero(u)
  compare_vectors(Vector.of(position).plus(axes.apply(u)), Vector.of(position))
}

proof fn equal_radii_scale(radius: F64, u: Vector) {
  claim every radii: Vector {
    if radii.size() == u.size() and every i in 0..u.size() { radii.at(i) == real(radius) } {
      Linear.diagonal(radii).apply(u) == u.scaled(real(radius))
    }
  } by {
    diagonal_acts(radii, u)
    vectors_equal(Linear.diagonal(radii).apply(u), u.scaled(real(radius)))
  }
}

proof fn intervals_meet(first: Interval, second: Interval, x: Real) {
  require first.holds(x), second.holds(x)
  claim not are_disjoint(first, second)

  reals_keep_order(second.low, first.high)
  reals_keep_order(first.low, second.high)
  compare(real(second.low), real(first.high))
  compare(real(first.low), real(second.high))
}

proof fn clipping_keeps(strip: Interval, extent: Interval, x: Real) {
  require floats_round_correctly(), strip.holds(x), extent.holds(x)
  require extent.low.is_finite(), extent.high.is_finite()
  claim intersection.is_between(x, max(strip.low, extent.low), min(strip.high, extent.high))
}

proof fn scales_product(h: Vector, factor: Real, x: Vector) {
  require h.size() == x.size()
  claim h.scaled(factor).dot(x) == factor.times(h.dot(x))

  dot_of_scaled(x, h, factor)
}

proof fn scales_by_one(h: Vector) {
  claim h.scaled(real(1.0)) == h

  reals_of_constants()
  compare_vectors(h.scaled(one()), h)
}

proof fn picks_coordinate(direction: Vector, i: Int, x: Vector) {
  require 0 <= i < x.size(), direction.size() == x.size()
  require every j in 0..x.size() {
    direction.at(j) == real(if j == i { 1.0 } else { 0.0 })
  }

  claim direction.dot(x) == x.at(i)

  reals_of_constants()
  vectors_equal(direction, Vector.along(x.size(), i, one()))
  dot_along(x, i, one())
  compare(x.at(i).times(one()), x.at(i))
}

proof fn equal_lines_hold(first: Line, second: Line, x: Vector) {
  require first == second, first.holds(x)
  claim second.holds(x)

  equal_outlines_hold(first.outline, second.outline, x)
  if first.box is some(these) and second.box is some(those) {
    prove every i in 0..those.sides.size { those.sides[i].holds(x.at(i)) } by {
      // A low bound is a limit on the negated coordinate.
      equal_limits_hold(these.sides[i].above, those.sides[i].above, x.at(i))
      equal_limits_hold(these.sides[i].below, those.sides[i].below, x.at(i).negated())
    }
  }
}
