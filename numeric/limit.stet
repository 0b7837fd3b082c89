// Arithmetic on upper bounds, which always rounds up. Adding 0 or scaling by 1 rounds nothing, so a
// bound that no step moves stays where it is.
part proofs/limits

import ../exact/floats { is_number, real }
import ../exact/reals { Real }
import ./approx { bounds, round_up }
import ./decimals { Digits }
import ./tiny { negligible_length }

// Rounding an excess adds no more than this, however few digits the value has. So it takes 1e10
// roundings to add a negligible length. It needn't be the same as `tiny.least_length`.
const excess_unit = 1e-140

// Says that a number is at most value + excess. After an overflow, it says nothing.
//
// The excess collects terms that are too small to change the value. Even a coordinate that a
// disturbance leaves alone has a margin of about 1e-150 in it, and rounding that up at every step
// would make a bound creep.
pub type Limit { pub readonly value: F64, pub readonly excess: F64 }
pub Limit is Equal

pub spec fn Limit.holds(self, x: Real) -> Bool {
  opaque

  not (is_number(@value) and is_number(@excess)) or x.is_at_most(real(@value).plus(real(@excess)))
}

pub fn Limit.new(value: F64) -> Limit {
  claim every x: Real {
    if bounds(value, x) { result.holds(x) }
  } by {
    is_zero(0.0)
    compare(x, real(value).plus(real(0.0)))
  }

  Limit { value, excess: 0.0 }
}

pub fn Limit.of_parts(value: F64, excess: F64) -> Limit { Limit { value, excess } }

// Returns a float that the number can't be above, which is infinity if nothing is known.
pub fn Limit.upper(self) -> F64 {
  claim result.is_finite() or result == F64.infinity()
  claim every x: Real {
    if @holds(x) { bounds(result, x) }
  }

  total = sum_up(@value, @excess)
  if total.is_finite() { total } else { F64.infinity() }
}

// Rounds up to a count of digits. A negligible excess is kept apart, or it would cost the value one
// more in its last digit every time.
pub fn Limit.rounded(self, digits: Digits) -> Limit {
  claim every x: Real {
    if @holds(x) { result.holds(x) }
  } by {
    is_zero(0.0)
    compare(x, real(0.0).plus(real(@upper())))
  }

  whole = decimals.at_least(@upper(), digits)
  parts = if 0.0 < @upper() <= negligible_length {
    Limit { value: 0.0, excess: @upper() }
  } else {
    self
  }

  if not (0.0 < parts.excess <= negligible_length) { return Limit(whole) }

  apart = parts.with_each_rounded(digits)
  if apart.value < whole { apart } else { Limit(whole) }
}

fn Limit.with_each_rounded(self, digits: Digits) -> Limit {
  claim every x: Real {
    if @holds(x) { result.holds(x) }
  } by {
    raises_parts(self, result, x)
  }

  // With too few digits, the excess itself would be multiplied by each rounding.
  needed = (@excess / excess_unit).log10().ceil().to_int_clamped(1, 17)
  Limit {
    value: decimals.at_least(@value, digits),
    excess: decimals.at_least(@excess, max(digits, needed)),
  }
}

// Returns the lower of two limits on the same number, and this one if they tie.
pub fn Limit.least(self, other: Limit) -> Limit {
  if other.upper() < @upper() { other } else { self }
}

pub fn Limit.plus(self, other: Limit) -> Limit {
  claim every x: Real, y: Real {
    if @holds(x) and other.holds(y) { result.holds(x.plus(y)) }
  } by {
    compare(x.plus(y), real(sum_up(@upper(), other.upper())))
  }

  if @value + other.upper() == @value { return @with_excess(other.upper()) }
  if other.value + @upper() == other.value { return other.with_excess(@upper()) }
  Limit(sum_up(@upper(), other.upper()))
}

fn Limit.with_excess(self, more: F64) -> Limit {
  claim every x: Real, y: Real {
    if @holds(x) and bounds(more, y) { result.holds(x.plus(y)) }
  } by {
    compare(x.plus(y), real(result.value).plus(real(result.excess)))
  }

  Limit { value: @value, excess: sum_up(@excess, more) }
}

pub fn Limit.times(self, factor: F64) -> Limit {
  require factor > 0.0

  claim every x: Real {
    if @holds(x) { result.holds(real(factor).times(x)) }
  } by {
    scales_up(@upper(), factor, x)
  }

  if factor == 1.0 { self } else { Limit(round_up(@upper() * factor)) }
}

pub fn Limit.over(self, divisor: F64) -> Limit {
  require divisor > 0.0

  claim every x: Real {
    if divisor.is_finite() and @holds(real(divisor).times(x)) { result.holds(x) }
  } by {
    divides_up(@upper(), divisor, x)
  }

  if divisor == 1.0 { self } else { Limit(quotient_up(@upper(), divisor)) }
}

// The proofs assume nothing about this division, so it's checked by multiplying back.
fn quotient_up(x: F64, divisor: F64) -> F64 {
  quotient = round_up(round_up(x) / divisor)
  if is_above(-x, -quotient * divisor) { quotient } else { F64.infinity() }
}

fn is_above(x: F64, y: F64) -> Bool { x.is_finite() and y.is_finite() and x > y }

fn sum_up(x: F64, y: F64) -> F64 {
  claim if is_number(result) {
    is_number(x) and is_number(y) and real(x).plus(real(y)).is_at_most(real(result))
  } by {
    is_zero(x)
    sum_rounds_up(x, y)
  }

  if y == 0.0 { x } else if x == 0.0 { y } else { round_up(x + y) }
}
