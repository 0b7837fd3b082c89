// Cuts and overlaps of a flat region whose margin is near its limit, or over it.
import ellipsoid { Ellipsoid, Measure }
import math
import random
import ./support/helpers { has_margin_within, narrowed, reread, spans }

const x: List<F64> = [1.0, 0.0]

fn from_long_segment(measure: Measure) -> Ellipsoid {
  narrowed(Ellipsoid.from_axes([1.0, 1.0], [[1e9, -1e9]]), x, 0.5, 1.5, measure)
}

test "a segment that started out very long takes a second reading" {
  measure = each(Measure.all)
  region = narrowed(from_long_segment(measure), x, 0.9, 1.0, measure)
  expect spans(region, x, 0.9, 1.0, 1e-4) and not region.contains([1.4, 0.6])
}

test "a segment that started out very long takes an overlap after a reading" {
  (measure, disc) = (each(Measure.all), Ellipsoid.ball([0.95, 1.05], 0.07))
  region = from_long_segment(measure).overlap(disc, measure) else panic("the disc is on the line")
  extent = region.extent(x)
  expect extent.low.is_near(0.9005, 1e-4) and extent.high.is_near(0.9995, 1e-4)
}

test "a segment from a singular shape takes a second reading" {
  measure = each(Measure.all)
  segment = Ellipsoid.from_shape([0.0, 0.0], [[1.0, -1.0], [-1.0, 1.0]])
  region = narrowed(narrowed(segment, x, -0.05, 0.05, measure), x, -0.001, 0.001, measure)
  expect spans(region, x, -0.001, 0.001, 1e-6)
}

// Returns the ellipsoid with only a new region's margin.
fn without_history(region: Ellipsoid) -> Ellipsoid {
  Ellipsoid.from_axes(region.center(), region.semi_axes())
}

type Reading = strip | exact | oval

test "a flat region takes any reading that would shrink it without its margin" (
  seed: u64,
  measure: Measure,
  reading: Reading,
) {
  var rng = random.new(seed)
  size = rng.between(2, 4)
  draw = List.filled_by(rng.between(2, size), _ => List.filled_by(size, _ => rng.normal()))

  // A detour leaves a margin within the limit, which falls as the readings shrink the region.
  far = draw[0].map(each => each * F64(10).powi(rng.between(4, 8)))
  var region =
    Ellipsoid.from_axes(draw[0].map(_ => 0.0), draw[1..]).shift(far).shift(far.map(each => -each))
  for _ in 0..6 {
    direction = List.filled_by(size, _ => rng.normal())
    length = math.dot(direction, direction).sqrt()
    (plain, level) = (without_history(region), math.dot(direction, region.center()))
    thickness = plain.extent(direction).high - level
    margin = math.dot(direction.map(each => each.abs()), region.margin())
    if region.rank() == size or thickness < 100.0 * margin + 1e-12 { break }

    width = if reading == :exact { 0.0 } else { thickness * [0.95, 0.3, 0.03][rng.below(3)] }
    ball = Ellipsoid.ball(region.center(), width / length)
    [found, wanted] = [region, plain].map(each => {
      if reading == :oval {
        each.overlap(ball, measure) else panic("they have the same center")
      } else {
        narrowed(each, direction, level - width, level + width, measure)
      }
    }) else panic("there are two")

    expect wanted == plain or found.is_smaller(region, measure)
    region = found
  }
}

test "a glancing reading is taken, and leaves a segment flat and within its limit" {
  blurred = Ellipsoid.from_axes([0.0, 0.0], [[1.0, 1e-4]]).shift([1e7, 1e7]).shift([-1e7, -1e7])
  region = narrowed(blurred, [0.0, 1.0], 0.0, 0.5e-4, :volume)
  expect region.rank() == 1 and spans(region, x, 0.0, 0.5, 1e-3) and has_margin_within(region, 1e-6)
}

test "a margin that a reading left over its limit becomes part of the ellipsoid at the next step" {
  region = narrowed(from_long_segment(:volume), x, 0.9, 1.0, :volume)
  expect region.rank() == 1 and not has_margin_within(region, 1.5e-6)

  shifted = region.shift([0.0, 0.0])
  expect shifted.rank() == 2 and has_margin_within(shifted, 1e-14)
}

type NextStep = map | sum | trip

test "a margin stays over its limit through further readings, until a map, a sum or a trip" {
  twice = narrowed(from_long_segment(:volume), x, 0.9, 1.0, :volume)
  region = narrowed(twice, x, 0.92, 0.98, :volume)
  extent = region.extent(x)
  expect region.rank() == 1 and region.margin()[1] > 1.5e-6
  expect extent.low.is_near(0.92, 1e-9) and extent.high.is_near(0.98, 1e-9)

  next = match each(NextStep.all) {
    :map => region.map([[1.0, 0.0], [0.0, 1.0]])
    :sum => region.sum(Ellipsoid.point([0.0, 0.0]), :volume)
    :trip => reread(region, 17)
  }

  expect next.rank() == 2 and has_margin_within(next, 1e-14)
  expect next.extent(x).low.is_near(0.92, 1e-5) and next.extent(x).high.is_near(0.98, 1e-5)
}
