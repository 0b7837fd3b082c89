// Why a Limit's products and quotients hold the exact ones.
part of limit

import ../../exact/floats {
  assume_rounding, equal_floats, product_rounds, reals_keep_order, reals_keep_sign,
  reals_of_constants, scale, units,
}
import ../../exact/order { cancel_order, scale_order }
import ../../exact/reals { compare, one, ratios_compare, ratios_multiply, zero }
import ../approx { round_up_raises, sum_rounds_up }

// This covers -0.0 too.
pub proof fn is_zero(x: F64) {
  claim if x == 0.0 { real(x) == zero() }

  reals_of_constants()
}

proof fn product_is_below(x: F64, y: F64, other: F64) {
  require is_number(other), is_number(x * y), other > x * y
  claim is_number(x) and is_number(y) and real(x).times(real(y)).is_at_most(real(other))

  product_rounds(x, y)
  assume_rounding(x, y, other)
  ratios_multiply(units(x), scale(), units(y), scale())
  ratios_compare(units(x) * units(y), scale() * scale(), units(other), scale())
}

proof fn scales_up(limit: F64, factor: F64, x: Real) {
  spec product = real(factor).times(x)

  require factor > 0.0

  claim if factor == 1.0 { product == x }
  claim if bounds(limit, x) { bounds(round_up(limit * factor), product) }

  reals_of_constants()
  compare(product, x)
  if bounds(limit, x) and is_number(round_up(limit * factor)) {
    round_up_raises(limit * factor)
    product_is_below(limit, factor, round_up(limit * factor))
    reals_keep_order(0.0, factor)
    scale_order(real(factor), x, real(limit))
    compare(product, real(round_up(limit * factor)))
  }
}

proof fn divides_up(limit: F64, divisor: F64, x: Real) {
  spec (product, quotient) = (real(divisor).times(x), quotient_up(limit, divisor))

  require divisor > 0.0

  claim if divisor == 1.0 { product == x }
  claim if bounds(limit, product) { bounds(quotient, x) }

  reals_of_constants()
  compare(product, x)
  if bounds(limit, product) and is_number(quotient) {
    product_is_below(-quotient, divisor, -limit)
    reals_keep_sign(quotient)
    reals_keep_sign(limit)
    reals_keep_order(divisor, 0.0)
    prove product.is_at_most(real(divisor).times(real(quotient))) by {
      compare(product, real(divisor).times(real(quotient)))
    }

    cancel_order(real(divisor), x, real(quotient))
  }
}

// `==` takes -0.0 for 0.0, and so do the numbers that they stand for.
pub proof fn equal_limits_hold(first: Limit, second: Limit, x: Real) {
  require first == second, first.holds(x)
  claim second.holds(x)

  // Both parts stand for the same numbers.
  equal_floats(first.value, second.value)
  equal_floats(first.excess, second.excess)
}

proof fn raises_parts(low: Limit, high: Limit, x: Real) {
  require low.holds(x)
  require every y: Real {
    if bounds(low.value, y) { bounds(high.value, y) }
  }

  require every y: Real {
    if bounds(low.excess, y) { bounds(high.excess, y) }
  }

  claim high.holds(x)

  raises_float(low.value, high.value)
  raises_float(low.excess, high.excess)
  compare(x, real(high.value).plus(real(high.excess)))
}

proof fn raises_float(low: F64, high: F64) {
  require every y: Real {
    if bounds(low, y) { bounds(high, y) }
  }

  claim if is_number(high) { is_number(low) and real(low).is_at_most(real(high)) }

  above = real(high).plus(one())
  prove not above.is_at_most(real(high))
}
