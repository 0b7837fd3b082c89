// The words that a problem is shown in.
import ellipsoid { Ellipsoid, Problem }
import ./support/helpers { between, reread }

test "a wrong dimension is refused with both counts of coordinates" {
  message = "{Ellipsoid.ball([0.0], 1.0).shift([]).dimension()}" catch problem { "{problem}" }
  expect message == "expected 1 coordinates, but found 0"
}

test "the words for reversed bounds fit a coordinate's as well as a strip's" {
  interval = Ellipsoid.ball([0.0], 1.0)
  by_strip = "{interval.cut([1.0], 1.0, 0.0, :trace) is none}" catch problem { "{problem}" }
  by_bounds = "{interval.with_bounds([between(1.0, 0.0)], :trace) is none}" catch problem {
    "{problem}"
  }

  expect by_strip == "a low bound is above its high bound" and by_bounds == by_strip
}

fn words_for(call: fn() -> Ellipsoid fails Problem) -> Text {
  _ = call() catch problem { return "{problem}" }
  panic("the call wasn't refused")
}

test "a bad radius, number, shape, size or count of digits is refused in its own words" {
  expect words_for(() => Ellipsoid.ball([0.0], -1.0)) == "a radius is negative"
  expect words_for(() => Ellipsoid.point([F64.nan()])) == "a number is NaN or infinite"
  expect words_for(() => Ellipsoid.from_shape([0.0], [[-1.0]]))
    == "a shape matrix isn't symmetric and positive semidefinite"
  expect words_for(() => Ellipsoid.ball([0.0], 1e200)) == "the numbers are too large to work with"
  expect words_for(() => reread(Ellipsoid.point([0.0]), 18))
    == "the count of digits isn't from 1 to 17"
}

test "the words for a bad line say that it may be cut short" {
  expect "{Problem.invalid_text}".contains("cut short")
}
