// Arithmetic on upper bounds, which always rounds up. Adding 0 or scaling by 1 rounds nothing, so a
// bound that no step moves stays where it is.
import ./approx { round_up }

// Says that a number is at most value + excess. After an overflow, it says nothing.
//
// The excess collects terms that are too small to change the value. Even a coordinate that a
// disturbance leaves alone has a margin of about 1e-150 in it, and rounding that up at every step
// would make a bound creep.
pub type Limit { value: F64, excess: F64 }
pub Limit is Equal

pub fn Limit.new(value: F64) -> Limit { Limit { value, excess: 0.0 } }

// Returns a float that the number can't be above, which is infinity if nothing is known.
pub fn Limit.upper(self) -> F64 {
  total = sum_up(@value, @excess)
  if total.is_finite() { total } else { F64.infinity() }
}

// Returns the lower of two limits on the same number, and this one if they tie.
pub fn Limit.least(self, other: Limit) -> Limit {
  if other.upper() < @upper() { other } else { self }
}

pub fn Limit.plus(self, other: Limit) -> Limit {
  if @value + other.upper() == @value { return @with_excess(other.upper()) }
  if other.value + @upper() == other.value { return other.with_excess(@upper()) }
  Limit(sum_up(@upper(), other.upper()))
}

fn Limit.with_excess(self, more: F64) -> Limit {
  Limit { value: @value, excess: sum_up(@excess, more) }
}

pub fn Limit.times(self, factor: F64) -> Limit {
  require factor > 0.0

  if factor == 1.0 { self } else { Limit(round_up(@upper() * factor)) }
}

pub fn Limit.over(self, divisor: F64) -> Limit {
  require divisor > 0.0

  if divisor == 1.0 { return self }

  // The proofs assume nothing about division, so the quotient is checked by multiplying it back.
  quotient = round_up(round_up(@upper()) / divisor)
  Limit(if quotient * divisor > @upper() { quotient } else { F64.infinity() })
}

fn sum_up(x: F64, y: F64) -> F64 {
  if y == 0.0 { x } else if x == 0.0 { y } else { round_up(x + y) }
}
