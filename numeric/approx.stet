// Arithmetic that keeps track of its own rounding. The package's guarantees all rest on this file.
part proofs/rounding, proofs/dot, proofs/bounds

import ../exact/floats { is_number, real }
import ../exact/reals { Real, zero }
import ../exact/vectors { Vector }

// One rounding changes a result by at most this fraction of it, unless it underflows.
pub const unit_roundoff = F64.epsilon() / 2.0

// More than all the underflows in any one operation could lose.
const underflow = 1e-300

// Stands for a real number that's within `error` of `value`. After an overflow, one of the two is
// infinite or NaN, and so is every bound that's worked out from them.
pub data Approx { value: F64, error: F64 }

// Whether this can stand for x. After an overflow, it can stand for anything.
pub spec fn Approx.holds(self, x: Real) -> Bool {
  opaque

  bounds(@error, x.minus(real_or(@value, x)).abs())
}

// Whether the float is x, unless it has overflowed.
pub spec fn stands_for(float: F64, x: Real) -> Bool { not is_number(float) or x == real(float) }

// Returns the number that a float stands for, which is `otherwise` if it has overflowed.
pub spec fn real_or(float: F64, otherwise: Real) -> Real {
  if is_number(float) { real(float) } else { otherwise }
}

// Whether x is at most the limit, unless that has overflowed.
pub spec fn bounds(limit: F64, x: Real) -> Bool {
  not is_number(limit) or x.is_at_most(real(limit))
}

// The same, for the square root of x.
pub spec fn bounds_root(limit: F64, x: Real) -> Bool {
  not is_number(limit) or (zero().is_at_most(real(limit)) and x.is_at_most(real(limit).squared()))
}

pub fn exact(value: F64) -> Approx {
  claim result.holds(real(value)) by { exact_holds(value, real(value)) }
  claim every x: Real {
    if stands_for(value, x) { result.holds(x) }
  }

  Approx { value, error: 0.0 }
}

// Returns a float that the real number can't be above.
pub fn Approx.upper(self) -> F64 {
  claim every x: Real {
    if @holds(x) { bounds(result, x) }
  } by {
    upper_bounds(self, x)
  }

  round_up(@value + @error)
}

// Returns a float that the real number can't be below.
pub fn Approx.lower(self) -> F64 {
  claim every x: Real {
    if @holds(x) and is_number(result) { real(result).is_at_most(x) }
  } by {
    lower_bounds(self, x)
  }

  -round_up(@error - @value)
}

// Returns a float that the real number's absolute value can't be above.
pub fn Approx.magnitude(self) -> F64 {
  claim every x: Real {
    if @holds(x) { bounds(result, x.abs()) }
  } by {
    magnitude_bounds(self, x)
  }

  round_up(@value.abs() + @error)
}

pub fn Approx.negated(self) -> Approx {
  claim every x: Real {
    if @holds(x) { result.holds(x.negated()) }
  } by {
    negated_holds(self, x)
  }

  Approx { value: -@value, error: @error }
}

// Allows for a further error of up to `extra`.
pub fn Approx.widened(self, extra: F64) -> Approx {
  claim every x: Real, y: Real {
    if @holds(x) and bounds(extra, y.abs()) { result.holds(x.plus(y)) }
  } by {
    widened_holds(self, extra, x, y)
  }

  Approx { value: @value, error: round_up(@error + extra) }
}

// Stands for the same numbers, around another value.
pub fn Approx.moved_to(self, value: F64) -> Approx {
  claim every x: Real {
    if @holds(x) { result.holds(x) }
  } by {
    prove real(value).plus(x.minus(real(value))) == x by {
      compare(real(value).plus(x.minus(real(value))), x)
    }
  }

  exact(value).widened(@minus(exact(value)).magnitude())
}

pub fn Approx.plus(self, other: Approx) -> Approx {
  claim every x: Real, y: Real {
    if @holds(x) and other.holds(y) { result.holds(x.plus(y)) }
  } by {
    sum_holds(self, other, result, x, y)
  }

  value = @value + other.value
  Approx { value, error: padded(@error + other.error + unit_roundoff * value.abs(), 1) }
}

pub fn Approx.minus(self, other: Approx) -> Approx {
  claim every x: Real, y: Real {
    if @holds(x) and other.holds(y) { result.holds(x.minus(y)) }
  }

  @plus(other.negated())
}

pub fn Approx.times(self, other: Approx) -> Approx {
  claim every x: Real, y: Real {
    if @holds(x) and other.holds(y) { result.holds(x.times(y)) }
  } by {
    product_holds(self, other, result, x, y)
  }

  value = @value * other.value
  Approx { value, error: padded(inherited_error(self, other) + unit_roundoff * value.abs(), 1) }
}

// Whether the list can stand for this vector.
pub spec fn hold(xs: [Approx], x: Vector) -> Bool {
  xs.size == x.size() and every i in 0..xs.size { xs[i].holds(x.at(i)) }
}

// Whether each coordinate's absolute value is within its limit.
pub spec fn bound_each(limits: [F64], x: Vector) -> Bool {
  limits.size == x.size() and every i in 0..limits.size { bounds(limits[i], x.at(i).abs()) }
}

pub fn add(xs: [Approx], ys: [Approx]) -> List<Approx> {
  require xs.size == ys.size

  claim every x: Vector, y: Vector {
    if hold(xs, x) and hold(ys, y) { hold(result, x.plus(y)) }
  }

  List.filled_by(xs.size, i => xs[i].plus(ys[i]))
}

pub fn subtract(xs: [Approx], ys: [Approx]) -> List<Approx> {
  require xs.size == ys.size

  claim every x: Vector, y: Vector {
    if hold(xs, x) and hold(ys, y) { hold(result, x.minus(y)) }
  }

  List.filled_by(xs.size, i => xs[i].minus(ys[i]))
}

pub fn widen(xs: [Approx], extras: [F64]) -> List<Approx> {
  require xs.size == extras.size

  claim every x: Vector, y: Vector {
    if hold(xs, x) and bound_each(extras, y) { hold(result, x.plus(y)) }
  }

  List.filled_by(xs.size, i => xs[i].widened(extras[i]))
}

// Returns the exact vector that `values` holds, given one that the list holds.
pub spec fn nearest(xs: [Approx], x: Vector) -> Vector {
  opaque

  claim result.size() == xs.size
  claim every i in 0..xs.size { result.at(i) == real_or(xs[i].value, x.at(i)) }

  Vector.filled_by(xs.size, i => real_or(xs.get(i)?.value else 0.0, x.at(i)))
}

// Returns the values, without their errors.
pub fn values(xs: [Approx]) -> List<Approx> {
  claim every x: Vector {
    if hold(xs, x) { hold(result, nearest(xs, x)) }
  }

  xs.map(x => exact(x.value))
}

pub fn errors(xs: [Approx]) -> List<F64> {
  claim every x: Vector {
    if hold(xs, x) { bound_each(result, x.minus(nearest(xs, x))) }
  }

  xs.map(x => x.error)
}

pub fn dot(xs: [Approx], ys: [Approx]) -> Approx {
  require xs.size == ys.size

  claim every x: Vector, y: Vector {
    if hold(xs, x) and hold(ys, y) { result.holds(x.dot(y)) }
  }

  var value = 0.0, inherited = 0.0, rounded = 0.0
  proof adds_nothing(xs, ys)
  for i, x in xs {
    // The error totals account for the first i terms, but for their own rounding.
    invariant has_added(xs, ys, i, value, inherited, rounded)

    proof adds_term(xs, ys, i, value, inherited, rounded)
    product = x.value * ys[i].value
    value += product
    inherited += inherited_error(x, ys[i])
    rounded += product.abs() + value.abs()
  }

  proof dot_holds(xs, ys, value, inherited, rounded)
  Approx { value, error: padded(inherited + unit_roundoff * rounded, xs.size) }
}

// Returns a float that the vector's length can't be above.
pub fn length_bound(xs: [Approx]) -> F64 {
  claim every x: Vector {
    if hold(xs, x) { bounds_root(result, x.dot(x)) }
  }

  sqrt_bound(dot(xs, xs))
}

// Returns a float that the number's square root can't be above, taking a negative number as 0.
pub fn sqrt_bound(x: Approx) -> F64 {
  claim not (result < 0.0)
  claim every square: Real {
    if x.holds(square) { bounds_root(result, square) }
  } by {
    root_rounds_up(x.upper(), square)
  }

  upper = x.upper()

  // This isn't `max`, since a NaN has to get through.
  if upper < 0.0 { 0.0 } else { round_up(upper.sqrt()) }
}

// Takes the result of one rounded operation, and returns a float that's at least the exact result.
pub fn round_up(x: F64) -> F64 { x + (x.abs() * F64.epsilon() + underflow) }

// How far the factors' own errors can move their product.
fn inherited_error(x: Approx, y: Approx) -> F64 {
  x.value.abs() * y.error + x.error * (y.value.abs() + y.error)
}

// An error bound is rounded too as it's added up, once for each term and a few times besides.
fn padded(error: F64, terms: Size) -> F64 {
  error * (1.0 + (F64(terms) + 8.0) * F64.epsilon()) + underflow
}
