// Why a region holds the points that it's made to enclose, and why its shadow holds theirs.
part of region

import ../../exact/matrices { difference_acts, moves_across, product_acts, scaled_acts }
import ../../exact/reals { compare }
import ../../exact/vectors { compare_vectors, dot_of_sum }
import ../../numeric/approx {
  bounds, bounds_root, dot_is_bounded, radius_of, real_or, shrinks, shrunk,
}

// The same point, with the factor as its axes, and what they leave out moved to its center.
spec fn refactored(parts: Parts, factor: Linear, basis: Linear, stretch: F64) -> Parts {
  turned = basis.apply(parts.u)
  Parts {
    center: parts.center.plus(parts.axes.minus(factor.times(basis)).apply(parts.u)),
    axes: factor.scaled(radius_of(stretch, turned)),
    u: shrunk(stretch, turned),
    m: parts.m,
  }
}

proof fn factoring_keeps_point(parts: Parts, factor: Linear, basis: Linear, stretch: F64) {
  spec (moved, turned) = (refactored(parts, factor, basis, stretch), basis.apply(parts.u))

  require parts.center.size() == parts.axes.height(), parts.u.size() == parts.axes.width
  require factor.height() == parts.axes.height(),
    factor.width == basis.height(),
    basis.width == parts.axes.width
  require bounds_root(stretch, turned.squared())

  claim moved.u.is_in_ball() and moved.point() == parts.point()

  shrinks(stretch, turned)
  scaled_acts(factor, radius_of(stretch, turned), moved.u)
  product_acts(factor, basis, parts.u)
  difference_acts(parts.axes, factor.times(basis), parts.u)
  compare_vectors(moved.point(), parts.point())
}

// The same point with its center and axes rounded, and what that leaves out moved to its margin.
spec fn with_rounding(parts: Parts, center: [Approx], axes: Matrix) -> Parts {
  moved = parts.center.plus(axes.rounding(parts.axes).apply(parts.u))
  nearest = approx.nearest(center, moved)
  Parts {
    center: nearest,
    axes: axes.nearest(parts.axes),
    u: parts.u,
    m: parts.m.plus(moved.minus(nearest)),
  }
}

proof fn rounding_keeps_point(parts: Parts, center: [Approx], axes: Matrix) {
  require axes.holds(parts.axes), parts.u.size() == axes.width
  require parts.center.size() == axes.height,
    center.size == axes.height,
    parts.m.size() == axes.height
  claim with_rounding(parts, center, axes).point() == parts.point()

  difference_acts(parts.axes, axes.nearest(parts.axes), parts.u)
  compare_vectors(with_rounding(parts, center, axes).point(), parts.point())
}

proof fn shadow_of_point(parts: Parts, h: Vector, half_width: F64) {
  spec from_axes = h.dot(parts.axes.apply(parts.u))

  require h.size() == parts.center.size(), h.size() == parts.axes.height()
  require parts.u.size() == parts.axes.width, parts.u.is_in_ball()
  require bounds_root(half_width, parts.axes.transposed().apply(h).squared())

  claim h.dot(parts.point()) == h.dot(parts.center).plus(from_axes).plus(h.dot(parts.m))
  claim bounds(half_width, from_axes.abs())

  dot_of_sum(h, parts.center.plus(parts.axes.apply(parts.u)), parts.m)
  dot_of_sum(h, parts.center, parts.axes.apply(parts.u))
  moves_across(parts.axes, h, parts.u)
  dot_is_bounded(half_width, parts.axes.transposed().apply(h), parts.u)
}
