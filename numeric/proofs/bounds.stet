// What follows from holding a number, or from bounding a root.
part of approx

import ../../exact/lengths { dot_with_ball, length_sign, shrinks_into_ball }
import ../../exact/order { square_sign, squares_order }
import ../../exact/reals { one }

pub proof fn is_near_value(a: Approx, x: Real) {
  spec off = x.minus(real_or(a.value, x))

  require a.holds(x)

  claim bounds(a.error, off.abs()) and not (is_number(a.error) and a.error < 0.0)

  reals_of_constants()
  reals_keep_order(0.0, a.error)
  compare(zero(), real(a.error))
}

pub proof fn root_is_bounded(limit: F64, square: Real, x: Real) {
  require bounds_root(limit, square), x.squared().is_at_most(square)
  claim bounds(limit, x.abs())

  if is_number(limit) {
    squares_order(x, real(limit))
    compare(x.squared(), real(limit).squared())
  }
}

pub proof fn dot_is_bounded(limit: F64, x: Vector, u: Vector) {
  require bounds_root(limit, x.dot(x)), x.size() == u.size(), u.is_in_ball()
  claim bounds(limit, x.dot(u).abs())

  dot_with_ball(x, u)
  root_is_bounded(limit, x.dot(x), x.dot(u))
}

pub proof fn square_rounds_up(x: F64) {
  claim if is_number(round_up(x * x)) { is_number(x) }
  claim bounds(round_up(x * x), real(x).squared())

  if is_number(round_up(x * x)) {
    round_up_raises(x * x)
    product_rounds(x, x)
    assume_rounding(x, x, round_up(x * x))
    ratios_multiply(units(x), scale(), units(x), scale())
    ratios_compare(units(x) * units(x), scale() * scale(), units(round_up(x * x)), scale())
  }
}

pub proof fn inverse_rounds_up(x: F64) {
  spec inverse = round_up(1.0 / x)

  require not (x < 0.0), is_number(inverse)

  claim x > 0.0 and inverse > 0.0
  claim if x.is_finite() { one().is_at_most(real(x).times(real(inverse))) }

  round_up_raises(1.0 / x)
  if x.is_finite() {
    prove x > 0.0
    assume_rounding(x, x, inverse)
    ratios_multiply(units(x), scale(), units(inverse), scale())
    ratios_compare(1, 1, units(x) * units(inverse), scale() * scale())
  }
}

// The exact number that a bound on x's length stands for.
pub spec fn radius_of(limit: F64, x: Vector) -> Real {
  opaque

  claim stands_for(limit, result)

  real_or(limit, x.squared().plus(one()))
}

// The vector in the unit ball that's x once it's scaled by that.
pub spec fn shrunk(limit: F64, x: Vector) -> Vector { x.scaled(radius_of(limit, x).inverse()) }

pub proof fn shrinks(limit: F64, x: Vector) {
  spec radius = radius_of(limit, x)

  require bounds_root(limit, x.squared())

  claim shrunk(limit, x).is_in_ball() and shrunk(limit, x).scaled(radius) == x

  length_sign(x)
  square_sign(x.squared())
  unfold radius_of(limit, x)
  prove zero().is_at_most(radius) by { compare(zero(), radius) }
  prove x.squared().is_at_most(radius.squared()) by {
    compare(x.squared(), x.squared().plus(one()).squared())
  }

  shrinks_into_ball(x, radius)
}
