// Why every pair of Weights has 1/a² + 1/b² <= 1, and what follows from that.
part of weights

import ../../exact/floats { is_number, real, reals_keep_order, reals_of_constants }
import ../../exact/forms { regroups }
import ../../exact/lengths { divides, dot_with_ball, length_of_scaled }
import ../../exact/matrices { beside_acts, scaled_acts }
import ../../exact/order { scale_order, square_sign }
import ../../exact/reals { compare, inverts, one, product_sign, times_associates, zero }
import ../../exact/vectors { dot_of_joined, partial_dot, vectors_equal }
import ../../numeric/approx { bounds_root, inverse_rounds_up, real_or, round_up_raises, stands_for }

// The condition is (a² - 1)(b² - 1) >= 1. If a weight has overflowed, the other must leave room
// for one.
spec fn are_balanced(first: F64, second: F64) -> Bool {
  opaque

  (not is_number(first) or is_weight(real(first)))
    and (not is_number(second) or is_weight(real(second)))
    and (not (is_number(first) and is_number(second)) or balance(real(first), real(second)))
}

spec fn excess_of(a: Real) -> Real { a.squared().minus(one()) }

spec fn is_weight(a: Real) -> Bool { a.is_positive() and excess_of(a).is_positive() }

spec fn balance(a: Real, b: Real) -> Bool { one().is_at_most(excess_of(a).times(excess_of(b))) }

// Returns a weight that balances this one.
spec fn partner(a: Real) -> Real { one().plus(excess_of(a).inverse()) }

pub spec fn Weights.exact_first(self) -> Real {
  opaque

  claim stands_for(@first, result)

  real_or(@first, partner(real_or(@second, one().plus(one()))))
}

pub spec fn Weights.exact_second(self) -> Real {
  opaque

  claim stands_for(@second, result)

  real_or(@second, partner(@exact_first()))
}

proof fn weight_is_above(excess: F64) {
  require not (excess < 0.0), is_number(weight(excess))
  claim is_number(excess) and is_weight(real(weight(excess)))
  claim real(excess).is_at_most(excess_of(real(weight(excess))))

  (total, a) = (exact(1.0).plus(exact(excess)), real(weight(excess)))
  reals_of_constants()
  round_up_raises(total.upper().sqrt())
  round_up_raises(total.value + total.error)
  prove total.value >= 1.0 and total.error >= 0.0
  prove weight(excess) > 1.0
  reals_keep_order(weight(excess), 1.0)
  above_one(a)
  prove bounds_root(weight(excess), one().plus(real(excess)))
  compare(real(excess), excess_of(a))
}

proof fn above_one(a: Real) {
  require not a.is_at_most(one())
  claim is_weight(a) and a.minus(one()).is_at_most(excess_of(a))

  prove a.minus(one()).is_positive() by { compare(a, one()) }

  product_sign(a, a.minus(one()))
  prove a.is_at_most(a.squared()) by { compare(a, a.squared()) }
}

proof fn ratio_balances(ratio: F64) {
  spec inverse = approx.round_up(1.0 / ratio)

  require not (ratio < 0.0)

  claim are_balanced(weight(ratio), weight(inverse))

  prove not (inverse < 0.0)
  if is_number(weight(ratio)) { weight_is_above(ratio) }
  if is_number(weight(inverse)) { weight_is_above(inverse) }
  if is_number(weight(ratio)) and is_number(weight(inverse)) {
    (first, second) = (excess_of(real(weight(ratio))), excess_of(real(weight(inverse))))
    inverse_rounds_up(ratio)
    reals_of_constants()
    reals_keep_order(0.0, ratio)
    scale_order(real(ratio), real(inverse), second)
    prove zero().is_at_most(second) by { compare(zero(), second) }
    scale_order(second, real(ratio), first)
    prove one().is_at_most(first.times(second)) by { compare(one(), first.times(second)) }
  }
}

proof fn partner_balances(a: Real) {
  require is_weight(a)
  claim is_weight(partner(a)) and balance(a, partner(a)) and balance(partner(a), a)

  (excess, other) = (excess_of(a), excess_of(partner(a)))
  inverts(excess)
  prove not partner(a).is_at_most(one()) by { compare(excess.inverse(), zero()) }
  above_one(partner(a))
  prove excess.inverse().is_at_most(other) by { compare(excess.inverse(), other) }
  scale_order(excess, excess.inverse(), other)
}

proof fn fractions_fit(weights: Weights) {
  spec (a, b) = (weights.exact_first(), weights.exact_second())
  claim a.is_positive() and b.is_positive()
  claim a.inverse().squared().plus(b.inverse().squared()).is_at_most(one())

  unfold are_balanced(weights.first, weights.second)
  unfold weights.exact_first()
  prove not one().plus(one()).is_at_most(one()) by { compare(one().plus(one()), one()) }
  above_one(one().plus(one()))
  partner_balances(real_or(weights.second, one().plus(one())))
  partner_balances(a)

  inverts(a)
  inverts(b)
  regroups(a, a, a.inverse(), a.inverse())
  regroups(b, b, b.inverse(), b.inverse())
  square_sign(a.inverse())
  square_sign(b.inverse())
  inverses_fit(a.squared(), a.inverse().squared(), b.squared(), b.inverse().squared())
}

proof fn inverses_fit(x: Real, x_inverse: Real, y: Real, y_inverse: Real) {
  require x.times(x_inverse) == one(), y.times(y_inverse) == one()
  require zero().is_at_most(x_inverse), zero().is_at_most(y_inverse)
  require one().is_at_most(x.minus(one()).times(y.minus(one())))
  claim x_inverse.plus(y_inverse).is_at_most(one())

  both = x_inverse.times(y_inverse)
  prove x.plus(y).is_at_most(x.times(y)) by { compare(x.plus(y), x.times(y)) }
  scale_order(both, x.plus(y), x.times(y))
  times_associates(x, x_inverse, y_inverse)
  times_associates(x_inverse, y_inverse, y)
}

pub proof fn merges_into_ball(weights: Weights, u: Vector, v: Vector) {
  require u.is_in_ball(), v.is_in_ball()
  claim weights.merged(u, v).is_in_ball()

  (p, q) = (weights.exact_first().inverse(), weights.exact_second().inverse())
  fractions_fit(weights)
  dot_of_joined(u.scaled(p), v.scaled(q), u.scaled(p), v.scaled(q))
  length_of_scaled(u, p)
  length_of_scaled(v, q)
  square_sign(p)
  square_sign(q)
  scale_order(p.squared(), u.squared(), one())
  scale_order(q.squared(), v.squared(), one())
  compare(weights.merged(u, v).squared(), one())
}

pub proof fn joined_acts(weights: Weights, first: Linear, second: Linear, u: Vector, v: Vector) {
  require first.height() == second.height(), u.size() == first.width, v.size() == second.width
  claim weights.joined(first, second).apply(weights.merged(u, v))
    == first.apply(u).plus(second.apply(v))

  (a, b) = (weights.exact_first(), weights.exact_second())
  fractions_fit(weights)
  beside_acts(first.scaled(a), second.scaled(b), u.scaled(a.inverse()), v.scaled(b.inverse()))
  weight_cancels(first, a, u)
  weight_cancels(second, b, v)
}

proof fn weight_cancels(matrix: Linear, a: Real, u: Vector) {
  require a.is_positive(), u.size() == matrix.width
  claim matrix.scaled(a).apply(u.scaled(a.inverse())) == matrix.apply(u)

  scaled_acts(matrix, a, u.scaled(a.inverse()))
  prove every i in 0..u.size() { u.scaled(a.inverse()).scaled(a).at(i) == u.at(i) } by {
    divides(u.at(i), a)
  }

  vectors_equal(u.scaled(a.inverse()).scaled(a), u)
}

// This is the Cauchy-Schwarz inequality for (xa, yb) and (1/a, 1/b).
pub proof fn square_of_sum(weights: Weights, x: Real, y: Real) {
  spec (a, b) = (weights.exact_first(), weights.exact_second())
  claim x.plus(y)
    .squared()
    .is_at_most(x.squared().times(a.squared()).plus(y.squared().times(b.squared())))

  fractions_fit(weights)
  dot_of_pairs(x.times(a), y.times(b), x.times(a), y.times(b))
  dot_of_pairs(x.times(a), y.times(b), a.inverse(), b.inverse())
  dot_of_pairs(a.inverse(), b.inverse(), a.inverse(), b.inverse())
  dot_with_ball(pair(x.times(a), y.times(b)), pair(a.inverse(), b.inverse()))
  regroups(x, a, x, a)
  regroups(y, b, y, b)
  inverts(a)
  inverts(b)
  times_associates(x, a, a.inverse())
  prove x.times(one()) == x and y.times(one()) == y
}

spec fn pair(x: Real, y: Real) -> Vector { Vector.filled(1, x).joined(Vector.filled(1, y)) }

proof fn dot_of_pairs(a: Real, b: Real, x: Real, y: Real) {
  claim pair(a, b).dot(pair(x, y)) == a.times(x).plus(b.times(y))

  unfold partial_dot(pair(a, b), pair(x, y), 2) 3
  compare(pair(a, b).dot(pair(x, y)), a.times(x).plus(b.times(y)))
}
