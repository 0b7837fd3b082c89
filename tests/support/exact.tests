// Arithmetic with no rounding at all, so that tests of enclosure need no tolerance.
import big

// The number digits * 2^exponent. Floats are of this form, and so are their sums and products.
pub type Exact { digits: big.Integer, exponent: Int }

pub fn Exact.new(x: F64) -> Exact {
  (fraction, exponent) = x.frexp()
  digits = big.Integer.from_float(fraction.ldexp(53)) else panic("{x} isn't finite")
  Exact { digits, exponent: exponent - 53 }
}

pub fn Exact.plus(self, other: Exact) -> Exact {
  exponent = min(@exponent, other.exponent)
  digits = @digits.shl(@exponent - exponent).add(other.digits.shl(other.exponent - exponent))
  Exact { digits, exponent }
}

pub fn Exact.minus(self, other: Exact) -> Exact { @plus(other.times(Exact(-1.0))) }

pub fn Exact.times(self, other: Exact) -> Exact {
  Exact { digits: @digits.mul(other.digits), exponent: @exponent + other.exponent }
}

pub fn Exact.is_at_most(self, other: Exact) -> Bool { @minus(other).digits.sign() <= 0 }

pub fn Exact.is_between(self, low: F64, high: F64) -> Bool {
  Exact(low).is_at_most(self) and @is_at_most(Exact(high))
}

// Returns the nearest float.
pub fn Exact.to_float(self) -> F64 {
  divisor = big.Integer.from_int(1).shl(max(-@exponent, 0))
  @digits.shl(max(@exponent, 0)).divide_to_float(divisor) else panic("it's too large for a float")
}

// Returns the nearest floats on either side.
pub fn Exact.bracket(self) -> (F64, F64) {
  nearest = @to_float()
  low = if Exact(nearest).is_at_most(self) { nearest } else { nearest.nextafter(-F64.infinity()) }
  high = if @is_at_most(Exact(nearest)) { nearest } else { nearest.nextafter(F64.infinity()) }
  (low, high)
}

pub fn exact_dot(xs: [Exact], ys: [Exact]) -> Exact {
  var total = Exact(0.0)
  for i, x in xs { total = total.plus(x.times(ys[i])) }
  total
}

test "exact arithmetic rounds nothing away" {
  sum = Exact(1e300).plus(Exact(5e-324)).minus(Exact(1e300))
  expect sum.is_between(5e-324, 5e-324)
  expect not Exact(0.1).times(Exact(10.0)).is_between(1.0, 1.0)
}
