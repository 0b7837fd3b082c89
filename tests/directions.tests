// A direction's length only sets the units of a strip or an extent.
import ellipsoid { Ellipsoid, Measure }
import random
import ./support/helpers { are_near, bounded, disc, is_bounded, narrowed, unbounded }
import ./support/samples { Sample, along, draw_direction, draw_units, holds }

test "a cut along a very short direction narrows the region" {
  extent = narrowed(disc(), [1e-200, 0.0], 0.0, 1e-201, :volume).extent([1.0, 0.0])
  expect extent.low.is_near(-0.0208, 1e-4) and extent.high.is_near(0.1206, 1e-4)
}

test "a cut along a very short direction narrows the bounds" {
  measure = each(Measure.all)
  whole = bounded(disc(), [unbounded; 2], measure)
  region = narrowed(whole, [-1e-200, 0.0], -1e-201, 0.0, measure)
  expect is_bounded(region, 0, 0.0, 0.1) and is_bounded(region, 1, -1.0, 1.0)
}

type Shortening = Int where 0 <= it <= 600

test "an extent, a cut and a miss are the same along a direction of any length" (
  seed: u64,
  shortening: Shortening,
  measure: Measure,
  has_bounds: Bool,
) {
  var rng = random.new(seed)
  (size, scale) = (rng.between(1, 3), [1.0, 1e-100, 1e100][rng.below(3)])
  axes = List.filled_by(rng.between(1, 3), _ => List.filled_by(size, _ => scale * rng.normal()))
  var region = Ellipsoid.from_axes(axes[0], axes)
  if has_bounds {
    region = bounded(region, List.filled(size, unbounded), measure)
  }

  (direction, factor) = (List.filled_by(size, _ => rng.normal()), F64(1).ldexp(-shortening))
  short = direction.map(x => x * factor)
  (extent, short_extent) = (region.extent(direction), region.extent(short))
  expect are_near(
    [short_extent.low / factor, short_extent.high / factor],
    [extent.low, extent.high],
    1e-12 * scale,
  )

  width = extent.high - extent.low
  (low, high) = (extent.low + 0.5 * width, extent.low + 0.6 * width)
  wanted = narrowed(region, direction, low, high, measure)
  found = narrowed(region, short, low * factor, high * factor, measure)
  expect are_near(found.center(), wanted.center(), 1e-5 * scale)
  expect (found.trace() / wanted.trace()).is_near(1.0, 1e-5)
  expect region.cut(short, (extent.high + width) * factor, F64.infinity(), measure) is none
}

test "no point is lost along a short direction, down to the least float" (
  seed: u64,
  measure: Measure,
) {
  var rng = random.new(seed)
  units = draw_units(edit rng)
  sample = Sample.draw(edit rng, units)
  point = sample.furthest(draw_direction(edit rng, units))
  shortening = rng.between(0, 1100)
  direction = draw_direction(edit rng, units).map(x => x.ldexp(-shortening))
  (low, high) = along(direction, point).bracket()
  extent = sample.region().extent(direction)
  expect extent.low <= low and high <= extent.high
  expect holds(narrowed(sample.region(), direction, low, high, measure), point)
}
