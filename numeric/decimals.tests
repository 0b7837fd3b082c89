import printf
import random

test "a number rounds to the nearest, or up" {
  expect nearest(1.23456, 3) == 1.23 and nearest(-1.23756e-20, 3) == -1.24e-20
  expect at_least(1.23456, 3) == 1.24 and at_least(-1.23756, 3) == -1.23
  expect nearest(9.96, 2) == 10.0 and at_least(9901.0, 2) == 10_000.0
}

test "a number that's short enough already stays as it is" {
  (x, digits) = (each(0.0, 0.1, -0.3, 4e100, 5e-324), each(1..=17))
  expect nearest(x, digits) == x and at_least(x, digits) == x
}

test "the largest float can round to infinity, and what isn't finite stays so" {
  expect at_least(F64.max_value(), 3) == F64.infinity()
    and at_least(-F64.max_value(), 3) == -1.79e308
  expect at_least(F64.infinity(), 3) == F64.infinity() and at_least(F64.nan(), 3).is_nan()
}

fn count_digits(x: F64) -> Size {
  (mantissa, _) = "{x.abs()}".cut('e')
  mantissa.replace(".", "").trim_chars("0").size
}

test "results are short, read back exactly, and agree with C's" (seed: u64, digits: Digits) {
  var rng = random.new(seed)
  x = rng.normal().ldexp([0, rng.between(-1074, 1000)][rng.below(2)])
  (low, near, high) = (-at_least(-x, digits), nearest(x, digits), at_least(x, digits))
  for y in [low, near, high] { expect count_digits(y) <= digits and "{y}".to_float() == y }

  expect low <= x <= high and (near == low or near == high)
  expect high - low <= x.abs() * (F64(10).powi(1 - digits) + 2.0 * F64.epsilon()) + 1e-323

  // C rounds the float's exact value, so it may go the other way where the printed digits tie.
  by_c = printf.format_double(x, 'e', digits - 1).to_float()
  expect by_c == near or (count_digits(x) == digits + 1 and (by_c == low or by_c == high))
}
