// What follows from holding a number, or from bounding a root.
part of approx

import ../../exact/lengths { dot_with_ball }
import ../../exact/order { squares_order }

pub proof fn is_near_value(a: Approx, x: Real) {
  spec off = x.minus(real_or(a.value, x))

  require a.holds(x)

  claim if is_number(a.value) { bounds(a.error, off.abs()) } else { off == zero() }

  unfold a.holds(x)
  compare(off, zero())
}

pub proof fn root_is_bounded(limit: F64, square: Real, x: Real) {
  require bounds_root(limit, square), x.squared().is_at_most(square)
  claim bounds(limit, x.abs())

  if is_number(limit) {
    squares_order(x, real(limit))
    compare(x.squared(), real(limit).squared())
  }
}

pub proof fn dot_is_bounded(limit: F64, x: Vector, u: Vector) {
  require bounds_root(limit, x.dot(x)), x.size() == u.size(), u.is_in_ball()
  claim bounds(limit, x.dot(u).abs())

  dot_with_ball(x, u)
  root_is_bounded(limit, x.dot(x), x.dot(u))
}
