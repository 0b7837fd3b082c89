// Rounds floats to a count of significant decimal digits. Each result prints in at most that many,
// and reads back as itself. It's infinite if it would pass the largest float.
import ../exact/floats { is_number, real, reals_keep_order }
import ../exact/reals { Real, compare }
import ./approx { bounds }

// Seventeen digits tell any two floats apart.
pub type Digits = Int where 1 <= it <= 17

pub fn nearest(x: F64, digits: Digits) -> F64 { rounded(x, digits, :half_even) }

pub fn at_least(x: F64, digits: Digits) -> F64 {
  claim every y: Real {
    if bounds(x, y) { bounds(result, y) }
  } by {
    reals_keep_order(x, result)
    compare(y, real(result))
  }

  above = rounded(x, digits, :ceiling)
  if above < x { panic("{x} was rounded down") }
  above
}

// This starts from the digits that x prints as, so 0.1 stays 0.1 in either direction.
fn rounded(x: F64, digits: Digits, direction: Round) -> F64 {
  if not x.is_finite() { return x }
  (whole, exponent) = x.decimal_digits() else panic("a finite number has digits")
  dropped = max("{whole.abs()}".size - digits, 0)
  kept = whole.mul_div(1, Int(10).pow(dropped), direction) else panic("the divisor is at least 1")
  F64.from_decimal(kept, exponent + dropped)
}
