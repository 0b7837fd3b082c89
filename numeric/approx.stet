// Arithmetic that keeps track of its own rounding. The package's guarantees all rest on this file.

// One rounding changes a result by at most this fraction of it, unless it underflows.
pub const unit_roundoff = F64.epsilon() / 2.0

// More than all the underflows in any one operation could lose.
const underflow = 1e-300

// Stands for a real number that's within `error` of `value`. After an overflow, one of the two is
// infinite or NaN, and so is every bound that's worked out from them.
pub data Approx { value: F64, error: F64 }

pub fn exact(value: F64) -> Approx { Approx { value, error: 0.0 } }

// Returns a float that the real number can't be above.
pub fn Approx.upper(self) -> F64 { round_up(@value + @error) }

// Returns a float that the real number can't be below.
pub fn Approx.lower(self) -> F64 { -round_up(@error - @value) }

// Returns a float that the real number's absolute value can't be above.
pub fn Approx.magnitude(self) -> F64 { round_up(@value.abs() + @error) }

pub fn Approx.negated(self) -> Approx { Approx { value: -@value, error: @error } }

// Allows for a further error of up to `extra`.
pub fn Approx.widened(self, extra: F64) -> Approx {
  Approx { value: @value, error: round_up(@error + extra) }
}

pub fn Approx.plus(self, other: Approx) -> Approx {
  value = @value + other.value
  Approx { value, error: padded(@error + other.error + unit_roundoff * value.abs(), 1) }
}

pub fn Approx.minus(self, other: Approx) -> Approx { @plus(other.negated()) }

pub fn Approx.times(self, other: Approx) -> Approx {
  value = @value * other.value
  Approx { value, error: padded(inherited_error(self, other) + unit_roundoff * value.abs(), 1) }
}

pub fn add(xs: [Approx], ys: [Approx]) -> List<Approx> {
  require xs.size == ys.size

  List.filled_by(xs.size, i => xs[i].plus(ys[i]))
}

pub fn widen(xs: [Approx], extras: [F64]) -> List<Approx> {
  require xs.size == extras.size

  List.filled_by(xs.size, i => xs[i].widened(extras[i]))
}

pub fn dot(xs: [Approx], ys: [Approx]) -> Approx {
  require xs.size == ys.size

  var value = 0.0, inherited = 0.0, rounded = 0.0
  for i, x in xs {
    product = x.value * ys[i].value
    value += product
    inherited += inherited_error(x, ys[i])
    rounded += product.abs() + value.abs()
  }

  Approx { value, error: padded(inherited + unit_roundoff * rounded, xs.size) }
}

// Returns a float that the vector's length can't be above.
pub fn length_bound(xs: [Approx]) -> F64 { sqrt_bound(dot(xs, xs)) }

// Returns a float that the number's square root can't be above, taking a negative number as 0.
pub fn sqrt_bound(x: Approx) -> F64 {
  upper = x.upper()

  // This isn't `max`, since a NaN has to get through.
  if upper < 0.0 { 0.0 } else { round_up(upper.sqrt()) }
}

// Takes the result of one rounded operation, and returns a float that's at least the exact result.
pub fn round_up(x: F64) -> F64 { x + (x.abs() * F64.epsilon() + underflow) }

// How far the factors' own errors can move their product.
fn inherited_error(x: Approx, y: Approx) -> F64 {
  x.value.abs() * y.error + x.error * (y.value.abs() + y.error)
}

// An error bound is rounded too as it's added up, once for each term and a few times besides.
fn padded(error: F64, terms: Size) -> F64 {
  error * (1.0 + (F64(terms) + 8.0) * F64.epsilon()) + underflow
}
