// Why each of Approx's operations holds the exact answer. Most of this counts in a float's units,
// and a product of two floats in the square of those.
part of approx

import ../../exact/floats {
  abs_over, add_over, assume_rounding, count_converts, product_rounds, reals_keep_order,
  reals_keep_sign, reals_of_constants, scale, sum_rounds, units, units_keep_order, units_keep_sign,
}
import ../../exact/order { product_within }
import ../../exact/reals { compare, ratio, ratios_compare, ratios_equal, ratios_multiply }

proof fn exact_holds(value: F64, x: Real) {
  require stands_for(value, x)
  claim Approx { value, error: 0.0 }.holds(x)

  reals_of_constants()
  compare(x.minus(x).abs(), zero())
}

proof fn has_constants() {
  claim units(unit_roundoff) == 1 << 1021 and units(F64.epsilon()) == 1 << 1022
  claim units(underflow) >= 1 << 70 and units(8.0) == 8 * scale() and units(1.0) == scale()
}

// Bounds

pub proof fn round_up_raises(x: F64) {
  claim if is_number(round_up(x)) { is_number(x) and round_up(x) > x }

  if is_number(round_up(x)) {
    step = x.abs() * F64.epsilon()
    sum_rounds(x, step + underflow)
    sum_rounds(step, underflow)
    product_rounds(x.abs(), F64.epsilon())
    has_constants()
    units_keep_sign(x)
    units_keep_order(x, round_up(x))
  }
}

pub proof fn sum_rounds_up(x: F64, y: F64) {
  claim if is_number(round_up(x + y)) { is_number(x) and is_number(y) }
  claim bounds(round_up(x + y), real(x).plus(real(y)))

  if is_number(round_up(x + y)) {
    round_up_raises(x + y)
    assume_rounding(x, y, round_up(x + y))
    add_over(units(x), units(y), scale())
    ratios_compare(units(x) + units(y), scale(), units(round_up(x + y)), scale())
  }
}

pub proof fn root_rounds_up(x: F64, square: Real) {
  require bounds(x, square)
  claim if x.is_finite() and x < 0.0 { bounds_root(0.0, square) }
  claim bounds_root(round_up(x.sqrt()), square)

  root = round_up(x.sqrt())
  reals_of_constants()
  if is_number(x) and x < 0.0 {
    reals_keep_order(x, 0.0)
    prove zero().is_at_most(zero()) by { compare(zero(), zero()) }
    compare(square, zero().squared())
  }

  if is_number(root) {
    round_up_raises(x.sqrt())
    prove x.is_finite() and root >= 0.0
    assume_rounding(x, x, root)
    reals_keep_order(0.0, root)
    ratios_multiply(units(root), scale(), units(root), scale())
    ratios_compare(units(x), scale(), units(root) * units(root), scale() * scale())
    prove real(x).is_at_most(real(root).squared())
    compare(square, real(root).squared())
  }
}

proof fn upper_bounds(a: Approx, x: Real) {
  require a.holds(x)
  claim bounds(round_up(a.value + a.error), x)

  sum_rounds_up(a.value, a.error)
  compare(x, real(round_up(a.value + a.error)))
}

proof fn lower_bounds(a: Approx, x: Real) {
  spec low = -round_up(a.error - a.value)

  require a.holds(x)

  claim if is_number(low) { real(low).is_at_most(x) }

  prove identical(a.error - a.value, a.error + -a.value)
  sum_rounds_up(a.error, -a.value)
  reals_keep_sign(a.value)
  reals_keep_sign(round_up(a.error - a.value))
  compare(real(low), x)
}

proof fn magnitude_bounds(a: Approx, x: Real) {
  require a.holds(x)
  claim bounds(round_up(a.value.abs() + a.error), x.abs())

  sum_rounds_up(a.value.abs(), a.error)
  reals_keep_sign(a.value)
  compare(x.abs(), real(round_up(a.value.abs() + a.error)))
}

proof fn negated_holds(a: Approx, x: Real) {
  require a.holds(x)
  claim Approx { value: -a.value, error: a.error }.holds(x.negated())

  reals_keep_sign(a.value)
  unfold a.holds(x)
  compare(x.negated().minus(real_or(-a.value, x.negated())).abs(), real(a.error))
}

proof fn widened_holds(a: Approx, extra: F64, x: Real, y: Real) {
  spec error = round_up(a.error + extra)

  require a.holds(x), bounds(extra, y.abs())

  claim Approx { value: a.value, error }.holds(x.plus(y))

  sum_rounds_up(a.error, extra)
  compare(x.plus(y).minus(real_or(a.value, x.plus(y))).abs(), real(error))
}

// Adding up errors

// Whether a float is at least this many squared units, but for being rounded `depth` times in a row
// and losing `lost` units to underflow.
spec fn nearly_bounds(limit: F64, amount: Int, depth: Int, lost: Int) -> Bool {
  opaque

  units(limit) >= 0
    and lost >= 0
    and depth >= 0
    and amount * (1 << 54) <= ((1 << 54) + 3 * depth) * (units(limit) + lost) * scale()
}

proof fn loosens(x: F64, amount: Int, depth: Int, lost: Int, less: Int, deeper: Int, more: Int) {
  require nearly_bounds(x, amount, depth, lost), deeper >= depth, more >= lost
  require less <= amount + (more - lost) * scale()
  claim nearly_bounds(x, less, deeper, more)
}

proof fn one_more_rounding(exact_total: Int, found: Int, depth: Int) {
  require 0 <= depth <= 1 << 50, found >= 0, exact_total * (1 << 53) <= found * ((1 << 53) + 1)
  claim ((1 << 54) + 3 * depth) * exact_total <= ((1 << 54) + 3 * depth + 3) * found
}

proof fn adds(x: F64, y: F64, first: Int, second: Int, depth: Int, x_lost: Int, y_lost: Int) {
  require is_number(x + y), depth <= 1 << 50
  require nearly_bounds(x, first, depth, x_lost), nearly_bounds(y, second, depth, y_lost)
  claim nearly_bounds(x + y, first + second, depth + 1, x_lost + y_lost)

  sum_rounds(x, y)
  one_more_rounding(units(x) + units(y) + x_lost + y_lost, units(x + y) + x_lost + y_lost, depth)
}

// The amount is at most the product of `factor` and what y nearly bounds.
proof fn multiplies(factor: F64, y: F64, second: Int, depth: Int, amount: Int) {
  require is_number(factor * y), units(factor) >= 0, depth <= 1 << 50
  require nearly_bounds(y, second, depth, 0), amount * scale() <= units(factor) * second
  claim nearly_bounds(factor * y, amount, depth + 1, 1)

  product_rounds(factor, y)
  prove units(factor * y) >= 0

  mul_monotonic(second * (1 << 54), ((1 << 54) + 3 * depth) * units(y) * scale(), units(factor))
  one_more_rounding(units(factor) * units(y), (units(factor * y) + 1) * scale(), depth)
}

proof fn padding_covers(error: F64, terms: Size, amount: Int, depth: Int, lost: Int) {
  require is_number(padded(error, terms)), nearly_bounds(error, amount, depth, lost)
  require terms <= 1 << 48, depth <= terms + 5, lost <= 1 << 60
  claim amount <= units(padded(error, terms)) * scale()

  extra = (F64(terms) + 8.0) * F64.epsilon()
  has_constants()
  sum_rounds(error * (1.0 + extra), underflow)
  product_rounds(error, 1.0 + extra)
  sum_rounds(1.0, extra)
  product_rounds(F64(terms) + 8.0, F64.epsilon())
  sum_rounds(F64(terms), 8.0)
  count_converts(terms)

  // Two roundings later, the factor still makes up for all the earlier ones.
  needed = (1 << 54) + 3 * depth
  prove (needed + 6) * scale() <= units(1.0 + extra) * (1 << 54)
  mul_monotonic((needed + 6) * scale(), units(1.0 + extra) * (1 << 54), units(error))
  mul_monotonic(depth, 1 << 49, units(error))
  mul_nonnegative(depth, units(error))
  product_grows(depth, lost, 1 << 49, 1 << 60)
}

// Sums and products

// Whether x is within `spread` of `middle`, which are both in squared units.
spec fn is_around(x: Real, middle: Int, spread: Int) -> Bool {
  opaque

  x.minus(in_squares(middle)).abs().is_at_most(in_squares(spread))
}

spec fn in_squares(count: Int) -> Real { ratio(count, scale() * scale()) }

proof fn is_around_value(a: Approx, x: Real) {
  require is_number(a.value), is_number(a.error), a.holds(x)
  claim units(a.error) >= 0 and is_around(x, units(a.value) * scale(), units(a.error) * scale())

  unfold a.holds(x)
  prove zero().is_at_most(real(a.error)) by { compare(zero(), real(a.error)) }
  ratios_compare(0, 1, units(a.error), scale())
  float_in_squares(a.value)
}

proof fn float_in_squares(x: F64) {
  claim real(x) == in_squares(units(x) * scale())

  ratios_equal(units(x), scale(), units(x) * scale(), scale() * scale())
}

proof fn holds_if_around(a: Approx, x: Real, middle: Int, spread: Int) {
  spec off = middle - units(a.value) * scale()

  require is_around(x, middle, spread), spread + off.abs() <= units(a.error) * scale()

  claim a.holds(x)

  float_in_squares(a.value)
  float_in_squares(a.error)
  add_over(units(a.value) * scale(), off, scale() * scale())
  abs_over(off, scale() * scale())
  add_over(spread, off.abs(), scale() * scale())
  ratios_compare(spread + off.abs(), scale() * scale(), units(a.error) * scale(), scale() * scale())
  prove x.minus(real_or(a.value, x)).abs().is_at_most(real(a.error)) by {
    compare(x.minus(real_or(a.value, x)).abs(), real(a.error))
  }
}

proof fn around_adds(x: Real, a: Int, a_spread: Int, y: Real, b: Int, b_spread: Int) {
  require is_around(x, a, a_spread), is_around(y, b, b_spread)
  claim is_around(x.plus(y), a + b, a_spread + b_spread)

  add_over(a, b, scale() * scale())
  add_over(a_spread, b_spread, scale() * scale())
  unfold is_around(x, a, a_spread)
  unfold is_around(y, b, b_spread)
  compare(x.plus(y).minus(in_squares(a + b)).abs(), in_squares(a_spread + b_spread))
}

// What `inherited_error` would be with no rounding.
spec fn inherited_units(a: Approx, b: Approx) -> Int {
  units(a.value).abs() * units(b.error) + units(a.error) * (units(b.value).abs() + units(b.error))
}

proof fn product_moves(x: Real, a: Real, a_error: Real, y: Real, b: Real, b_error: Real) {
  spec spread = a.abs().times(b_error).plus(a_error.times(b.abs().plus(b_error)))

  require x.minus(a).abs().is_at_most(a_error), y.minus(b).abs().is_at_most(b_error)

  claim x.times(y).minus(a.times(b)).abs().is_at_most(spread)

  prove y.abs().is_at_most(b.abs().plus(b_error)) by { compare(y.abs(), b.abs().plus(b_error)) }
  product_within(a, y.minus(b), a.abs(), b_error)
  product_within(x.minus(a), y, a_error, b.abs().plus(b_error))
  compare(x.times(y).minus(a.times(b)).abs(), spread)
}

proof fn inherits(a: Approx, b: Approx, x: Real, y: Real) {
  require a.holds(x), b.holds(y), is_number(inherited_error(a, b))
  claim nearly_bounds(inherited_error(a, b), inherited_units(a, b), 3, 2)
  claim is_around(x.times(y), units(a.value) * units(b.value), inherited_units(a, b))

  (first, second) = (a.value.abs() * b.error, a.error * (b.value.abs() + b.error))
  sum_rounds(first, second)
  product_rounds(a.value.abs(), b.error)
  product_rounds(a.error, b.value.abs() + b.error)
  sum_rounds(b.value.abs(), b.error)
  is_around_value(a, x)
  is_around_value(b, y)
  units_keep_sign(a.value)
  units_keep_sign(b.value)

  (a_size, b_size) = (units(a.value).abs(), units(b.value).abs())
  (first_units, second_units) =
    (a_size * units(b.error), units(a.error) * (b_size + units(b.error)))
  multiplies(a.value.abs(), b.error, units(b.error) * scale(), 0, first_units)
  adds(b.value.abs(), b.error, b_size * scale(), units(b.error) * scale(), 0, 0, 0)
  multiplies(
    a.error,
    b.value.abs() + b.error,
    b_size * scale() + units(b.error) * scale(),
    1,
    second_units,
  )
  product_is_around(a, b, x, y)
}

proof fn product_is_around(a: Approx, b: Approx, x: Real, y: Real) {
  require x.minus(real(a.value)).abs().is_at_most(real(a.error))
  require y.minus(real(b.value)).abs().is_at_most(real(b.error))
  claim is_around(x.times(y), units(a.value) * units(b.value), inherited_units(a, b))

  product_moves(x, real(a.value), real(a.error), y, real(b.value), real(b.error))
  (a_size, b_reach) = (units(a.value).abs(), units(b.value).abs() + units(b.error))
  abs_over(units(a.value), scale())
  abs_over(units(b.value), scale())
  add_over(units(b.value).abs(), units(b.error), scale())
  ratios_multiply(units(a.value), scale(), units(b.value), scale())
  ratios_multiply(a_size, scale(), units(b.error), scale())
  ratios_multiply(units(a.error), scale(), b_reach, scale())
  add_over(a_size * units(b.error), units(a.error) * b_reach, scale() * scale())
  unfold real(a.value)
  unfold real(b.value)
  unfold real(b.error)
}

// The error that `plus`, `times` and `dot` all end with.
spec fn total_error(inherited: F64, rounded: F64, terms: Size) -> F64 {
  padded(inherited + unit_roundoff * rounded, terms)
}

// Whether `inherited` nearly bounds how far x is from `middle`, and `rounded`, times the unit
// roundoff, how far that is from the value.
spec fn accounts_for(
  x: Real,
  value: F64,
  inherited: F64,
  rounded: F64,
  terms: Int,
  middle: Int,
  spread: Int,
) -> Bool {
  off = (units(value) * scale() - middle).abs() - terms * scale()
  is_around(x, middle, spread)
    and nearly_bounds(inherited, spread, terms + 3, 2 * terms)
    and nearly_bounds(rounded, off * (1 << 53), terms + 1, 0)
}

proof fn total_is_number(inherited: F64, rounded: F64, terms: Size) {
  claim if is_number(total_error(inherited, rounded, terms)) {
    is_number(inherited) and is_number(rounded) and is_number(inherited + unit_roundoff * rounded)
  }
}

proof fn total_holds(
  x: Real,
  value: F64,
  inherited: F64,
  rounded: F64,
  terms: Size,
  middle: Int,
  spread: Int,
) {
  spec error = total_error(inherited, rounded, terms)

  require is_number(error), terms <= 1 << 48
  require accounts_for(x, value, inherited, rounded, terms, middle, spread)

  claim Approx { value, error }.holds(x)

  off = (units(value) * scale() - middle).abs()
  counted = off - terms * scale()
  total_is_number(inherited, rounded, terms)
  multiplies(unit_roundoff, rounded, counted * (1 << 53), terms + 1, counted)
  adds(inherited, unit_roundoff * rounded, spread, off, terms + 3, 2 * terms, terms + 1)
  padding_covers(inherited + unit_roundoff * rounded, terms, spread + off, terms + 4, 3 * terms + 1)
  holds_if_around(Approx { value, error }, x, middle, spread)
}

// One rounding is accounted for by its result's absolute value.
proof fn rounds_once(value: F64, middle: Int) {
  spec off = (units(value) * scale() - middle).abs() - scale()

  require is_number(value), off * (1 << 53) <= units(value).abs() * scale()

  claim nearly_bounds(value.abs(), off * (1 << 53), 2, 0)
}

proof fn sum_holds(a: Approx, b: Approx, total: Approx, x: Real, y: Real) {
  spec value = a.value + b.value

  require a.holds(x), b.holds(y)
  require identical(total, Approx { value, error: total_error(a.error + b.error, value.abs(), 1) })

  claim total.holds(x.plus(y))

  if is_number(total.error) {
    total_is_number(a.error + b.error, value.abs(), 1)
    sum_rounds(a.value, b.value)
    sum_rounds(a.error, b.error)
    is_around_value(a, x)
    (a_middle, b_middle) = (units(a.value) * scale(), units(b.value) * scale())
    (a_spread, b_spread) = (units(a.error) * scale(), units(b.error) * scale())
    around_adds(x, a_middle, a_spread, y, b_middle, b_spread)
    adds(a.error, b.error, a_spread, b_spread, 0, 0, 0)
    loosens(a.error + b.error, a_spread + b_spread, 1, 0, a_spread + b_spread, 4, 2)
    rounds_once(value, a_middle + b_middle)
    total_holds(
      x.plus(y),
      value,
      a.error + b.error,
      value.abs(),
      1,
      a_middle + b_middle,
      a_spread + b_spread,
    )
  }
}

proof fn product_holds(a: Approx, b: Approx, product: Approx, x: Real, y: Real) {
  spec value = a.value * b.value
  spec inherited = inherited_error(a, b)

  require a.holds(x), b.holds(y)
  require identical(product, Approx { value, error: total_error(inherited, value.abs(), 1) })

  claim product.holds(x.times(y))

  if is_number(product.error) {
    (middle, spread) = (units(a.value) * units(b.value), inherited_units(a, b))
    total_is_number(inherited, value.abs(), 1)
    product_rounds(a.value, b.value)
    inherits(a, b, x, y)
    rounds_once(value, middle)
    total_holds(x.times(y), value, inherited, value.abs(), 1, middle, spread)
  }
}
