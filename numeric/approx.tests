import random
import ../tests/support/exact { Exact, exact_dot }

// Returns an Approx, and a real number at one end of its range. The smallest scale makes products
// underflow.
fn draw(edit rng: random.Rng, scale: F64) -> (Approx, Exact) {
  value = rng.normal() * scale
  error = rng.float() * scale * [0.0, 0.0, 1e-16, 1.0, 1e20][rng.below(5)]
  offset = if rng.chance(0.5) { error } else { -error }
  (Approx { value, error }, Exact(value).plus(Exact(offset)))
}

fn Approx.brackets(self, real: Exact) -> Bool {
  real.minus(Exact(@value)).is_between(-@error, @error)
    and real.is_between(@lower(), @upper())
    and real.is_between(-@magnitude(), @magnitude())
}

test "a sum, a difference and a product hold the exact answer" (seed: u64) {
  var rng = random.new(seed)
  for scale in [1.0, 1e-160, 1e-320, 1e100] {
    (x, real_x) = draw(edit rng, scale)
    (y, real_y) = draw(edit rng, scale)
    expect x.plus(y).brackets(real_x.plus(real_y))
    expect x.minus(y).brackets(real_x.minus(real_y))
    expect x.times(y).brackets(real_x.times(real_y))
    expect x.widened(y.error).brackets(real_x.plus(Exact(y.error)))
  }
}

test "a dot product and a length hold the exact answer" (seed: u64) {
  var rng = random.new(seed)
  for scale in [1.0, 1e-160, 1e100] {
    size = rng.below(6)
    xs = List.filled_by(size, _ => draw(edit rng, scale))
    ys = List.filled_by(size, _ => draw(edit rng, scale))
    real_xs = xs.map(x => x.1)
    expect dot(xs.map(x => x.0), ys.map(y => y.0)).brackets(exact_dot(real_xs, ys.map(y => y.1)))

    length = Exact(length_bound(xs.map(x => x.0)))
    expect exact_dot(real_xs, real_xs).is_at_most(length.times(length))
  }
}

test "terms that a long sum loses one by one are all counted" {
  xs = List.filled_by(1001, i => exact(if i == 0 { 1.0 } else { 1e-16 }))
  total = dot(xs, List.filled(1001, exact(1.0)))
  expect total.value == 1.0
  expect 1e-13 <= total.error <= 2e-13
}

test "an overflow shows in every bound" {
  huge = exact(1e200).times(exact(each(1e200, -1e200)))
  expect not huge.upper().is_finite() and not huge.lower().is_finite()
  expect not sqrt_bound(huge).is_finite()
}
