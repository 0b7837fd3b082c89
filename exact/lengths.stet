// Inequalities on the lengths of vectors, which are all stated for their squares.
import ./order { cancel_order, scale_order, square_sign, squares_order }
import ./reals { Real, compare, inverts, one, times_associates, zero }
import ./vectors {
  Vector, dot_along, dot_commutes, dot_of_difference, dot_of_scaled, dot_of_zero, negation_scales,
  terms_order, vectors_equal,
}

pub proof fn length_sign(x: Vector) {
  claim zero().is_at_most(x.dot(x))

  origin = Vector.filled(x.size(), zero())

  dot_order(x, origin, x, x)
  dot_of_zero(x)
}

pub proof fn dot_order(a: Vector, b: Vector, c: Vector, d: Vector) {
  require a.size() == c.size()
  require every i in 0..a.size() { a.at(i).times(b.at(i)).is_at_most(c.at(i).times(d.at(i))) }
  claim a.dot(b).is_at_most(c.dot(d))

  terms_order(a, b, c, d, a.size())
}

proof fn no_length(x: Vector) {
  require x.dot(x).is_at_most(zero())
  claim x == Vector.filled(x.size(), zero())

  prove every k in 0..x.size() { x.at(k) == zero() } by {
    part = Vector.along(x.size(), k, x.at(k))
    prove every i in 0..x.size() { x.at(i).times(part.at(i)).is_at_most(x.at(i).squared()) } by {
      square_sign(x.at(i))
    }

    dot_order(x, part, x, x)
    dot_along(x, k, x.at(k))
    prove x.at(k).squared().is_at_most(zero().squared())

    squares_order(x.at(k), zero())
    compare(x.at(k), zero())
  }
}

pub proof fn length_of_difference(x: Vector, y: Vector) {
  spec expanded = x.dot(x).plus(y.dot(y)).minus(y.dot(x)).minus(y.dot(x))

  require x.size() == y.size()

  claim x.minus(y).dot(x.minus(y)) == expanded

  dot_of_difference(x.minus(y), x, y)
  dot_commutes(x.minus(y), x)
  dot_of_difference(x, x, y)
  dot_of_difference(y, x, y)
  compare(x.minus(y).dot(x.minus(y)), expanded)
}

pub proof fn length_of_scaled(x: Vector, factor: Real) {
  claim x.scaled(factor).dot(x.scaled(factor)) == x.dot(x).times(factor.squared())

  dot_of_scaled(x.scaled(factor), x, factor)
  dot_of_scaled(x, x, factor)
  times_associates(x.dot(x), factor, factor)
}

pub proof fn length_of_negation(x: Vector) {
  claim x.negated().squared() == x.squared()

  negation_scales(x)
  length_of_scaled(x, one().negated())
  prove one().negated().squared() == one() by { compare(one().negated().squared(), one()) }
}

// The Cauchy-Schwarz inequality.
pub proof fn dot_within_lengths(x: Vector, y: Vector) {
  require x.size() == y.size()
  claim x.dot(y).squared().is_at_most(x.dot(x).times(y.dot(y)))

  (xx, xy, yy) = (x.dot(x), x.dot(y), y.dot(y))
  if xx.is_positive() {
    // What's left of y without its shadow on x has a length.
    share = xy.times(xx.inverse())
    length_sign(y.minus(x.scaled(share)))
    length_of_difference(y, x.scaled(share))
    length_of_scaled(x, share)
    dot_of_scaled(y, x, share)
    divides(xy, xx)
    times_associates(xx, share, share)
    prove xy.times(share).is_at_most(yy) by { compare(xy.times(share), yy) }
    scale_order(xx, xy.times(share), yy)
    times_associates(xy, share, xx)
  } else {
    no_length(x)
    dot_of_zero(x)
    dot_commutes(x, y)
    compare(xy.squared(), xx.times(yy))
  }
}

pub proof fn divides(x: Real, divisor: Real) {
  spec quotient = x.times(divisor.inverse())

  require divisor.is_positive()

  claim quotient.times(divisor) == x and divisor.times(quotient) == x

  inverts(divisor)
  times_associates(x, divisor.inverse(), divisor)
  compare(quotient.times(divisor), divisor.times(quotient))
}

pub proof fn dot_with_ball(x: Vector, u: Vector) {
  require x.size() == u.size(), u.is_in_ball()
  claim x.dot(u).squared().is_at_most(x.dot(x))

  dot_within_lengths(x, u)
  scale_order(x.dot(x), u.dot(u), one())
  compare(x.dot(u).squared(), x.dot(x))
}

// A vector that's no longer than a radius is that many times one in the unit ball.
pub proof fn shrinks_into_ball(x: Vector, radius: Real) {
  spec u = x.scaled(radius.inverse())

  require zero().is_at_most(radius), x.dot(x).is_at_most(radius.squared())

  claim u.is_in_ball() and u.scaled(radius) == x

  if radius.is_positive() {
    prove every i in 0..x.size() { u.scaled(radius).at(i) == x.at(i) } by {
      divides(x.at(i), radius)
    }

    vectors_equal(u.scaled(radius), x)
    length_of_scaled(u, radius)

    cancel_order(radius.squared(), u.dot(u), one())
  } else {
    prove radius == zero() by { compare(radius, zero()) }
    no_length(x)

    length_of_scaled(x, radius.inverse())
  }
}

pub proof fn length_within(x: Vector, limits: Vector) {
  require x.size() == limits.size()
  require every i in 0..x.size() { x.at(i).abs().is_at_most(limits.at(i).abs()) }
  claim x.dot(x).is_at_most(limits.dot(limits))

  prove every i in 0..x.size() { x.at(i).squared().is_at_most(limits.at(i).squared()) } by {
    squares_order(x.at(i), limits.at(i).abs())
    square_sign(limits.at(i))
  }

  dot_order(x, x, limits, limits)
}
