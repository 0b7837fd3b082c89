// How a Side's two limits stand for its low and its high.
part of box

import ../../exact/floats { reals_keep_order, reals_keep_sign }
import ../../exact/reals { compare, zero }
import ../../numeric/limit { is_zero }

proof fn negation_flips(low: F64, x: Real) {
  claim if low.is_finite() {
    real(low).is_at_most(x) == x.negated().is_at_most(real(-low))
  }

  reals_keep_sign(low)
  compare(real(low), x)
}

pub proof fn ends_hold(side: Side, x: Real) {
  require side.holds(x)
  claim is_within(x, side.low(), side.high())

  negation_flips(side.low(), x)
}

proof fn float_is_between(side: Side, x: F64) {
  claim if is_number(x) and side.holds(real(x)) { side.low() <= x <= side.high() }

  if side.holds(real(x)) { ends_hold(side, real(x)) }
  reals_keep_order(side.low(), x)
  reals_keep_order(x, side.high())
}

proof fn signs_of_product(factor: F64, x: Real) {
  spec (product, size) = (real(factor).times(x), real(factor.abs()))

  claim if factor == 0.0 { is_within(product, 0.0, 0.0) }
  claim if factor.is_finite() and factor > 0.0 {
    size.times(x) == product and size.times(x.negated()) == product.negated()
  }

  claim if factor.is_finite() and factor < 0.0 {
    size.times(x) == product.negated() and size.times(x.negated()) == product
  }

  is_zero(factor)
  is_zero(0.0)
  reals_keep_sign(factor)
  compare(product, zero())
  compare(zero(), product)
  compare(size.times(x), product.negated())
  compare(size.times(x.negated()), product)
  compare(size.times(x.negated()), product.negated())
}

proof fn leaves_one_term(h: Vector, others: Vector, x: Vector, kept: Int, n: Int) {
  spec term = if 0 <= kept < n { h.at(kept).times(x.at(kept)) } else { zero() }

  require every i in 0..n {
    others.at(i) == if i == kept { zero() } else { h.at(i) }
  }

  claim partial_dot(h, x, n).minus(partial_dot(others, x, n)) == term

  if n > 0 { leaves_one_term(h, others, x, kept, n - 1) }
  compare(partial_dot(h, x, n).minus(partial_dot(others, x, n)), term)
}
