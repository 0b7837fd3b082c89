import ellipsoid { Ellipsoid, Mismatch }
import random
import ./support/exact { Exact }
import ./support/helpers { disc, has_margin_within, spans }
import ./support/samples { Sample, along, draw_direction, draw_units, draw_vector, holds }

test "a map and a shift move the region" {
  moved =
    Ellipsoid.from_radii([1.0, 2.0], [3.0, 4.0]).map([[1.0, 1.0], [0.0, 2.0]]).shift([7.0, 0.0])
  expect moved.center() == [10.0, 4.0]
  expect spans(moved, [1.0, 0.0], 5.0, 15.0) and spans(moved, [0.0, 1.0], -4.0, 12.0)
}

test "a map can flatten a region, and drop or add coordinates" {
  expect disc().map([[0.1, 0.3], [0.2, 0.6]]).rank() == 1
  expect spans(disc().map([[3.0, 4.0]]), [1.0], -5.0, 5.0)
  expect disc().map([]).dimension() == 0

  tilted = disc().map([[1.0, 0.0], [0.0, 1.0], [1.0, 1.0]])
  expect tilted.dimension() == 3 and tilted.rank() == 2
  expect tilted.map([[1.0, 1.0, -1.0]]).rank() == 0
}

test "no point is lost as a region is made, mapped and shifted" (seed: u64) {
  var rng = random.new(seed)
  units = draw_units(edit rng)
  sample = Sample.draw(edit rng, units)
  point = sample.furthest(draw_direction(edit rng, units))
  expect holds(sample.region(), point)

  matrix = List.filled_by(rng.between(1, 4), _ => draw_direction(edit rng, units))
  image = sample.region().map(matrix)
  expect holds(image, matrix.map(row => along(row, point)))

  offset = draw_vector(edit rng, matrix.map(_ => 1e3))
  moved = List.filled_by(matrix.size, i => along(matrix[i], point).plus(Exact(offset[i])))
  expect holds(image.shift(offset), moved)
}

test "a disc that's spun a thousand times stays flat, and keeps its size" {
  spin: List<List<F64>> = [[0.36, 0.48, -0.8], [-0.8, 0.6, 0.0], [0.48, 0.64, 0.6]]
  var disc = Ellipsoid.from_radii([1.0, 2.0, 3.0], [2.0, 1.0, 0.0])
  for _ in 0..1000 { disc = disc.map(spin) }
  expect disc.rank() == 2 and disc.trace().is_near(5.0, 1e-9)
  expect has_margin_within(disc, 1e-10)
}

test "rounding that an unstable map magnifies becomes part of the ellipsoid" {
  // The float nearest to 1/3 isn't a fixed point of 4x - 1, so the true state runs away.
  var region = Ellipsoid.point([1.0 / 3.0]), state = Exact(1.0 / 3.0)
  for _ in 0..40 {
    region = region.map([[4.0]]).shift([-1.0])
    state = state.times(Exact(4.0)).minus(Exact(1.0))
    expect holds(region, [state])
    expect has_margin_within(region, 1e-6 * (region.extent([1.0]).high.abs() + 2.0) * 4.0)
  }

  expect region.rank() == 1
}

test "the rim isn't lost when a margin becomes part of the ellipsoid" {
  // The round trip rounds the center to 0, and the step after it finds the margin over its limit.
  region = Ellipsoid.ball([9e-4], 1.0).shift([1e13]).shift([-1e13]).shift([0.0])
  expect region.center() == [0.0] and has_margin_within(region, 1e-14)
  expect holds(region, [Exact(9e-4).plus(Exact(1.0))])
}

test "a bad map or shift is refused" {
  too_short = Mismatch { expected: 2, found: 1 }
  expect disc().map([[1.0, 0.0], [1.0]]) fails :wrong_dimension(too_short)
  expect disc().shift([1.0]) fails :wrong_dimension(too_short)
  expect disc().map([[1.0, F64.nan()]]) fails :not_finite
  expect disc().shift([1.0, F64.infinity()]) fails :not_finite
  expect disc().map([[1e300, 1e300]]) fails :overflow
}
