// Why a point is still held once its region's center and axes are rounded.
part of outline

import ../../exact/floats { equal_floats }
import ../../exact/matrices { difference_acts }
import ../../exact/vectors { compare_vectors, vectors_equal }
import ../margin { equal_shapes_hold }

// What a point has left over, if it's made from another center and axes.
spec fn movement(parts: Parts, center: Vector, axes: Linear) -> Vector {
  parts.center.minus(center).plus(parts.axes.minus(axes).apply(parts.u))
}

spec fn with_movement(parts: Parts, center: Vector, axes: Linear) -> Parts {
  Parts { center, axes, u: parts.u, m: parts.m.plus(movement(parts, center, axes)) }
}

proof fn moving_keeps_point(parts: Parts, center: Vector, axes: Linear) {
  require parts.have_size(center.size()),
    axes.height() == center.size(),
    axes.width == parts.axes.width
  claim with_movement(parts, center, axes).point() == parts.point()

  difference_acts(parts.axes, axes, parts.u)
  compare_vectors(with_movement(parts, center, axes).point(), parts.point())
}

// `==` takes -0.0 for 0.0, and so do the numbers that they stand for.
pub proof fn equal_outlines_hold(first: Outline, second: Outline, x: Vector) {
  require first == second, first.holds(x)
  claim second.holds(x)

  equal_vectors(first.center, second.center)
  prove every i in 0..first.axes.size { Vector.of(first.axes[i]) == Vector.of(second.axes[i]) } by {
    equal_vectors(first.axes[i], second.axes[i])
  }

  prove Linear.of(first.axes, first.center.size) == Linear.of(second.axes, first.center.size)
  prove every parts: Parts {
    if first.has_parts(parts) { second.has_parts(parts) }
  } by {
    equal_shapes_hold(first.margin, second.margin, parts.m)
  }
}

// The prover doesn't need these steps, but they show that it comes down to each pair of floats.
proof fn equal_vectors(xs: [F64], ys: [F64]) {
  require xs == ys
  claim Vector.of(xs) == Vector.of(ys)

  prove every i in 0..xs.size { Vector.of(xs).at(i) == Vector.of(ys).at(i) } by {
    equal_floats(xs[i], ys[i])
  }

  vectors_equal(Vector.of(xs), Vector.of(ys))
}
