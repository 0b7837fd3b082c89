import random { Rng }
import ../tests/support/exact { Exact }

fn draw(edit rng: Rng) -> F64 {
  if rng.chance(0.2) { return [0.0, 1.0, -1.0][rng.below(3)] }
  rng.normal().ldexp([0, 0, -53, -500, 200][rng.below(5)])
}

// Whether the limit is at least the exact number, and above it by no more than rounding explains.
fn is_just_above(limit: Limit, exact: Exact, size: F64) -> Bool {
  slack = Exact(1e-15 * size + 1e-299)
  exact.is_at_most(Exact(limit.upper())) and Exact(limit.upper()).is_at_most(exact.plus(slack))
}

test "sums and products are rounded up, and not by much" (seed: u64) {
  var rng = random.new(seed)
  (x, y, z, factor) = (draw(edit rng), draw(edit rng), draw(edit rng), draw(edit rng).abs() + 0.5)
  (limit, sum) = (Limit(x).plus(Limit(y)), Exact(x).plus(Exact(y)))
  size = x.abs() + y.abs()
  expect is_just_above(limit, sum, size)
  expect is_just_above(limit.plus(Limit(z)), sum.plus(Exact(z)), size + z.abs())
  expect is_just_above(Limit(z).plus(limit), sum.plus(Exact(z)), size + z.abs())
  expect is_just_above(limit.times(factor), sum.times(Exact(factor)), size * factor)
}

test "quotients are rounded up, and not by much" (seed: u64) {
  var rng = random.new(seed)
  (x, divisor) = (draw(edit rng), draw(edit rng).abs() + 1e-30)
  product = Exact(Limit(x).over(divisor).upper()).times(Exact(divisor))
  expect product.minus(Exact(x)).is_between(0.0, 1e-15 * x.abs() + 1e-299 * (1.0 + divisor))
}

test "adding 0 or scaling by 1 changes nothing" {
  limit = Limit(0.1).plus(Limit(each(0.0, 1e-150)))
  expect limit.plus(Limit(0.0)) == limit and Limit(0.0).plus(limit) == limit
  expect limit.times(1.0) == limit and limit.over(1.0) == limit and Limit(0.1).upper() == 0.1
}

test "tiny terms are rounded once, however many there are, until they add up to something" {
  var dusted = Limit(1.0), grown = Limit(1.0)
  for _ in 0..10_000 {
    dusted = Limit(1e-150).plus(dusted.plus(Limit(1e-150)))
    grown = grown.plus(Limit(1e-17))
  }

  expect dusted.upper() == 1.0 + F64.epsilon()
  expect 1.0 + 1e-13 <= grown.upper() <= 1.0 + 1.01e-13
}

test "an overflow in either direction leaves no limit" {
  huge = Limit(each(1e308, -1e308))
  expect huge.plus(huge).upper() == F64.infinity() and huge.times(2.0).upper() == F64.infinity()
  expect huge.over(0.5).upper() == F64.infinity()
  expect huge.times(2.0).least(Limit(3.0)).upper() == 3.0
}
