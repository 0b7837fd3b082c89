import ellipsoid { Ellipsoid, Measure, Mismatch }
import random
import ./support/helpers { are_near, coordinate, disc, infinity, narrowed, spans }
import ./support/plain
import ./support/samples { Sample, along, draw_direction, draw_units, holds }

test "half of a ball gets the ellipsoid method's enclosure" {
  size = each(2, 3, 10)
  n = F64(size)
  first = coordinate(0, size)
  half = narrowed(Ellipsoid.ball(List.filled(size, 0.0), 1.0), first, 0.0, infinity, :volume)
  expect half.center()[0].is_near(1.0 / (n + 1.0), 1e-7)
  expect half.shape()[0][0].sqrt().is_near(n / (n + 1.0), 1e-7)
  expect half.shape()[1][1].sqrt().is_near(n / (n * n - 1.0).sqrt(), 1e-7)
}

test "a strip that doesn't help gives back the very same region" {
  measure = each(Measure.all)
  expect disc().cut([1.0, 0.0], -0.8, 0.8, measure) == disc()
  expect disc().cut([1.0, 0.0], -0.6, 1e308, measure) == disc()
  expect disc().cut([1.0, 0.0], -infinity, infinity, measure) == disc()
  expect disc().cut([0.0, 0.0], 0.0, 0.0, measure) == disc()

  once = narrowed(disc(), [1.0, 2.0], 0.1, 0.4, measure)
  expect once != disc() and once.cut([1.0, 2.0], 0.1, 0.4, measure) == once
}

test "a cut can help by one measure and not by the other" {
  needle = Ellipsoid.from_radii([0.0, 0.0], [10.0, 1.0])
  expect needle.cut([0.0, 1.0], -0.5, 0.5, :trace) == needle
  expect narrowed(needle, [0.0, 1.0], -0.5, 0.5, :volume).volume() < 0.87 * needle.volume()
}

test "a strip that touches the region leaves a speck, and one just past it leaves nothing" {
  measure = each(Measure.all)
  speck = narrowed(disc(), [3.0, 4.0], 5.0, 6.0, measure)
  expect speck.contains([0.6, 0.8]) and speck.trace() < 1e-12
  expect disc().cut([3.0, 4.0], 5.0 + 1e-12, 6.0, measure) is none
  expect disc().cut([3.0, 4.0], -infinity, -5.0 - 1e-12, measure) is none
  expect disc().cut([0.0, 0.0], 1.0, 2.0, measure) is none
}

test "exact measurements take a ball down to a disc, a segment and a point" {
  measure = each(Measure.all)
  disc = narrowed(Ellipsoid.ball([0.0; 3], 13.0), [0.0, 0.0, 1.0], 12.0, 12.0, measure)
  expect disc.rank() == 2 and spans(disc, [1.0, 0.0, 0.0], -5.0, 5.0, 1e-11)
  expect disc.cut([0.0, 0.0, 1.0], 12.0, 12.0, measure) == disc
  expect disc.cut([0.0, 0.0, 1.0], 12.0, infinity, measure) == disc
  expect disc.cut([0.0, 0.0, 1.0], 12.0 + 1e-11, infinity, measure) is none

  segment = narrowed(disc, [3.0, 4.0, 0.0], 15.0, 15.0, measure)
  expect segment.rank() == 1 and spans(segment, [4.0, -3.0, 0.0], -20.0, 20.0, 1e-10)

  point = narrowed(segment, [1.0, 0.0, 0.0], 1.0, 1.0, measure)
  expect point.rank() == 0 and are_near(point.center(), [1.0, 3.0, 12.0], 1e-11)
}

test "a cut of a segment is just the part that's in the strip" {
  segment = Ellipsoid.from_axes([0.0; 3], [[1.0, 2.0, 3.0]])
  part = narrowed(segment, [1.0, 0.0, 0.0], 0.25, 0.5, each(Measure.all))
  expect part.rank() == 1 and spans(part, [0.0, 0.0, 1.0], 0.75, 1.5)
}

test "a disc in space is cut as tightly as one in the plane" {
  measure = each(Measure.all)
  in_plane = narrowed(Ellipsoid.ball([0.0; 2], 1.0), [1.0, 0.0], 0.2, 0.6, measure)
  tilted = Ellipsoid.from_axes([0.0; 3], [[0.6, 0.0, 0.8], [0.0, 1.0, 0.0]])
  in_space = narrowed(tilted, [0.6, 0.0, 0.8], 0.2, 0.6, measure)
  expect in_space.rank() == 2 and in_space.trace().is_near(in_plane.trace(), 1e-7)
}

// The strips cross in a square, whose sides are this far from its center.
const half_side = 0.01 / F64(2).sqrt()

fn cut_to_square(region: Ellipsoid, measure: Measure) -> Ellipsoid {
  narrowed(narrowed(region, [1.0, 1.0], 2.99, 3.01, measure), [1.0, -1.0], 0.99, 1.01, measure)
}

test "by volume, a vague first guess is narrowed at once to precise measurements" {
  region = cut_to_square(Ellipsoid.ball([0.0, 0.0], 1e8), :volume)
  expect are_near(region.center(), [2.0, 1.0], 1e-4)

  // Each cut stretches both axes by the square root of 2.
  expect region.trace().is_near(6.0 * half_side * half_side, 1e-7)
}

test "by trace, a vague first guess takes a few rounds to narrow, since a cut spares the long axis" {
  var region = cut_to_square(Ellipsoid.ball([0.0, 0.0], 1e8), :trace)
  expect (region.trace() / (1e8 * half_side)).is_near(1.0, 1e-3)

  for _ in 0..5 { region = cut_to_square(region, :trace) }
  expect are_near(region.center(), [2.0, 1.0], 1e-4)
    and region.trace() < 6.0 * half_side * half_side
}

test "a point on the rim of both the region and the strip isn't lost" (
  seed: u64,
  measure: Measure,
) {
  var rng = random.new(seed)
  units = draw_units(edit rng)
  sample = Sample.draw(edit rng, units)
  toward = draw_direction(edit rng, units)
  point = sample.furthest(toward)

  var region = sample.region()
  for _ in 0..3 {
    // A strip that faces the same way as the surface may only touch the region.
    direction = if rng.chance(0.2) { toward } else { draw_direction(edit rng, units) }
    (low, high) = along(direction, point).bracket()
    width = [0.0, 1e-12, 1e-5, 0.3, 2.0, infinity][rng.below(6)]
    (from, to) = if rng.chance(0.5) { (low - width, high) } else { (low, high + width) }

    found = narrowed(region, direction, from, to, measure)
    expect holds(found, point)
    expect found == region or found.is_smaller(region, measure)
    region = found
  }
}

test "a cut is the smallest of its family" (seed: u64, measure: Measure) {
  var rng = random.new(seed)
  (oval, region) = plain.draw_oval(edit rng)
  ends = List.filled_by(2, _ => oval.x + oval.shape.xx.sqrt() * (2.0 * rng.float() - 1.0)).sorted()
  found = plain.size_of(narrowed(region, [1.0, 0.0], ends[0], ends[1], measure), measure)
  expect (found / plain.least_cut(oval, ends[0], ends[1], measure)).is_near(1.0, 1e-7)
}

test "a bad cut is refused, and isn't called empty" {
  expect disc().cut([1.0, 0.0], 0.5, -0.5, :trace) fails :reversed_bounds
  expect disc().cut([1.0, 0.0], F64.nan(), 1.0, :trace) fails :not_finite
  expect disc().cut([1.0, 0.0], 0.0, F64.nan(), :trace) fails :not_finite
  expect disc().cut([infinity, 0.0], 0.0, 1.0, :trace) fails :not_finite
  expect disc().cut([1e300, 0.0], 0.0, 1.0, :trace) fails :overflow
  expect disc().cut([1.0], 0.0, 1.0, :trace) fails :wrong_dimension(Mismatch {
    expected: 2,
    found: 1,
  })
}

test "a very narrow cut is the smallest of its family" {
  oval = plain.Oval { x: 0.0, y: 0.0, shape: plain.Shape { xx: 2.6, xy: 0.9, yy: 0.6 } }
  region = Ellipsoid.from_shape([0.0, 0.0], [[2.6, 0.9], [0.9, 0.6]])
  found = plain.size_of(narrowed(region, [1.0, 0.0], -1.00003, -1.0, :volume), :volume)
  expect (found / plain.least_cut(oval, -1.00003, -1.0, :volume)).is_near(1.0, 1e-7)
}
