// The Real that a float stands for, and the one thing that the proofs assume about floats.
import ./reals { Real, one, ratio, ratios_add, ratios_compare, ratios_equal, ratio_negates, zero }

// The assumption. It's IEEE 754's rule, which Stet's specification promises but its prover can't
// state in whole numbers. floats.tests tries it.
pub spec fn floats_round_correctly() -> Bool {
  opaque

  (every x: F64, y: F64, other: F64 { round_correctly(x, y, other) })
    and every count: Int { converts_exactly(count) }
}

// Whether each operation's result is close to the exact one, which is below any larger float.
pub spec fn round_correctly(x: F64, y: F64, other: F64) -> Bool {
  if not (x.is_finite() and y.is_finite()) { return true }
  sum_is_close(x, y)
    and product_is_close(x, y)
    and (not is_above(other, x + y) or units(x) + units(y) < units(other))
    and (not is_above(other, x * y) or units(x) * units(y) < units(other) * scale())
    and (not is_above(other, x.sqrt()) or units(x) * scale() < units(other) * units(other))
    and (not (x > 0.0 and is_above(other, 1.0 / x)) or scale() * scale() < units(other) * units(x))
}

spec fn is_above(other: F64, found: F64) -> Bool {
  other.is_finite() and found.is_finite() and other > found
}

// A sum is off by at most 2^-53 of itself.
pub spec fn sum_is_close(x: F64, y: F64) -> Bool {
  error = (units(x + y) - units(x) - units(y)).abs()
  not (x + y).is_finite() or error * (1 << 53) <= units(x + y).abs()
}

// So is a product, and by one unit more if it underflows.
pub spec fn product_is_close(x: F64, y: F64) -> Bool {
  error = (units(x * y) * scale() - units(x) * units(y)).abs()
  not (x * y).is_finite() or (error - scale()) * (1 << 53) <= units(x * y).abs() * scale()
}

pub spec fn converts_exactly(count: Int) -> Bool {
  not (0 <= count <= 1 << 53) or (F64(count).is_finite() and units(F64(count)) == count * scale())
}

// Every finite float is a whole number of units of 2^-1074, and this many of them make 1.
pub spec fn scale() -> Int { 1 << 1074 }

pub spec fn units(x: F64) -> Int {
  opaque

  bits = Int(x.abs().bits() % (1 << 63))
  (exponent, fraction) = (bits / (1 << 52), bits % (1 << 52))
  size = if exponent == 0 { fraction } else { (fraction + (1 << 52)) * (1 << (exponent - 1)) }
  if x < 0.0 { -size } else { size }
}

pub spec fn real(x: F64) -> Real {
  opaque

  ratio(units(x), scale())
}

// Whether a float says anything about a real number. One that has overflowed doesn't.
pub spec fn is_number(x: F64) -> Bool { x.is_finite() and floats_round_correctly() }

pub proof fn sum_rounds(x: F64, y: F64) {
  claim if is_number(x + y) { is_number(x) and is_number(y) and sum_is_close(x, y) }
}

pub proof fn product_rounds(x: F64, y: F64) {
  claim if is_number(x * y) { is_number(x) and is_number(y) and product_is_close(x, y) }

  if is_number(x * y) { assume_rounding(x, y, x) }
}

pub proof fn assume_rounding(x: F64, y: F64, other: F64) {
  require floats_round_correctly()
  claim round_correctly(x, y, other)
}

pub proof fn count_converts(count: Int) {
  require floats_round_correctly(), 0 <= count <= 1 << 53
  claim is_number(F64(count)) and units(F64(count)) == count * scale()
}

pub proof fn units_keep_order(x: F64, y: F64) {
  claim if x.is_finite() and y.is_finite() { (x < y) == (units(x) < units(y)) }
}

pub proof fn units_keep_sign(x: F64) {
  claim if x.is_finite() { units(-x) == -units(x) and units(x.abs()) == units(x).abs() }
  claim if x.is_finite() { (x < 0.0) == (units(x) < 0) and (x > 0.0) == (units(x) > 0) }
}

// The next lemmas move between Reals and whole numbers of units.

pub proof fn reals_of_constants() {
  claim real(0.0) == zero() and real(1.0) == one() and units(0.0) == 0 and units(1.0) == scale()

  ratios_equal(0, scale(), 0, 1)
  ratios_equal(scale(), scale(), 1, 1)
}

pub proof fn reals_of_factors() {
  claim real(-1.0) == one().negated() and real(2.0) == one().plus(one())
  claim real(0.5).plus(real(0.5)) == one()

  prove units(2.0) == 2 * scale() and 2 * units(0.5) == scale()

  reals_of_constants()
  reals_keep_sign(1.0)
  add_over(scale(), scale(), scale())
  add_over(units(0.5), units(0.5), scale())
}

pub proof fn add_over(a: Int, b: Int, bottom: Int) {
  require bottom > 0
  claim ratio(a, bottom).plus(ratio(b, bottom)) == ratio(a + b, bottom)

  ratios_add(a, bottom, b, bottom)
  ratios_equal(a * bottom + b * bottom, bottom * bottom, a + b, bottom)
}

pub proof fn abs_over(a: Int, bottom: Int) {
  require bottom > 0
  claim ratio(a, bottom).abs() == ratio(a.abs(), bottom)

  ratios_compare(0, 1, a, bottom)
  ratio_negates(a, bottom)
  unfold ratio(a, bottom).abs()
}

pub proof fn reals_keep_order(x: F64, y: F64) {
  claim if x.is_finite() and y.is_finite() { (x <= y) == real(x).is_at_most(real(y)) }

  units_keep_order(y, x)
  ratios_compare(units(x), scale(), units(y), scale())
}

pub proof fn reals_keep_sign(x: F64) {
  claim if x.is_finite() {
    real(-x) == real(x).negated() and real(x.abs()) == real(x).abs()
  }

  units_keep_sign(x)
  ratio_negates(units(x), scale())
  abs_over(units(x), scale())
}

// The two may be 0.0 and -0.0.
pub proof fn equal_floats(x: F64, y: F64) {
  claim if x == y { real(x) == real(y) }
}
