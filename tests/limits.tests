// The numbers that REFERENCE.md and NOTES.md promise, each tried from both sides.
import ellipsoid { Ellipsoid, Measure }
import random
import ./support/helpers { bounded, coordinate, has_margin_within, identity, narrowed, unbounded }

// Returns the widest margin that a step leaves, as what it's given grows by 1% at a time.
fn widest_margin(from: F64, step: fn(F64) -> Ellipsoid) -> F64 {
  List.filled_by(700, i => step(from * F64(1.01).powi(i)).margin()[0]).max()
    else panic("there are 700")
}

// Returns the point 1, with the rounding of going this far out and back.
fn one_after_detour(distance: F64) -> Ellipsoid {
  Ellipsoid.point([1.0]).shift([distance]).shift([-distance])
}

test "a margin becomes part of the ellipsoid at a millionth of the largest coordinate" {
  expect 0.98e-6 <= widest_margin(1e8, far => one_after_detour(far).shift([0.0])) <= 1.00001e-6
}

test "the limit on a sum's margin goes by the larger of its inputs, in either order" {
  (small, measure) = (Ellipsoid.point([-0.5]), each(Measure.all))
  expect 0.98e-6
    <= widest_margin(1e8, far => one_after_detour(far).sum(small, measure))
    <= 1.00001e-6
  expect 0.98e-6
    <= widest_margin(1e8, far => small.sum(one_after_detour(far), measure))
    <= 1.00001e-6
}

test "near underflow, the margin's limit is 1e-130" {
  expect 0.98e-130
    <= widest_margin(1e18, factor => Ellipsoid.point([0.0]).map([[factor]]))
    <= 1.00001e-130
}

// Runs a delay line, whose first coordinate is disturbed and then read exactly. Returns the widest
// that any coordinate is to either side, once the first guess has passed through.
fn widest_in_delay_line(start: Ellipsoid, reading: F64) -> F64 {
  size = start.dimension()
  shifts = [[0.5, 0.3] + List.filled(size - 2, 0.0)] + identity(size)[..size - 1]
  gust = Ellipsoid.from_radii(List.filled(size, 0.0), coordinate(0, size).map(x => 0.1 * x))
  var region = start, widest = 0.0
  for step in 1..=300 {
    predicted = region.map(shifts).sum(gust, :trace)
    region = narrowed(predicted, coordinate(0, size), reading, reading, :trace)
    if step < 100 { continue }
    for side in region.bounds() { widest = max(widest, (side.high - side.low) / 2.0) }
  }

  widest
}

test "the margin's limit blurs a state that rests at the origin, unless the region has bounds" {
  set_time_limit(120s)
  start = Ellipsoid.ball([0.0; 16], 10.0)
  expect widest_in_delay_line(start, 0.125) <= 1e-13
  expect widest_in_delay_line(start, 0.0).is_near(0.2, 0.01)
  expect widest_in_delay_line(bounded(start, [unbounded; 16], :trace), 0.0) <= 1e-13
}

test "a singular shape in many dimensions keeps to the margin's limit" {
  line = List.filled_by(60, i => 1.0 + F64(i) / 61.0)
  region = Ellipsoid.from_shape(line.map(_ => 0.0), line.map(x => line.map(y => x * y)))
  expect has_margin_within(region, 2e-6) and region.contains(line)
}

test "a step adds about 1e-14 of its numbers in a few dimensions" (seed: u64, measure: Measure) {
  var rng = random.new(seed)
  draw = List.filled_by(3, _ => List.filled_by(3, _ => 2.0 * rng.float() - 1.0))
  region = Ellipsoid.from_radii(draw[0], [1.0, 0.5, 0.75])
  level = region.center()[0]
  cut = region.cut([1.0, 0.0, 0.0], level, level + 0.5, measure) else panic("it holds the center")
  for result in [region.map(draw), region.shift(draw[1]), region.sum(region, measure), cut] {
    expect has_margin_within(result, 1e-13)
  }
}

test "an axis stays an axis unless it's no thicker than rounding" {
  expect Ellipsoid.from_axes([0.0; 2], [[0.6, 0.8], [-0.8e-13, 0.6e-13]]).rank() == 2
  expect Ellipsoid.from_axes([0.0; 2], [[0.6, 0.8], [-0.8e-16, 0.6e-16]]).rank() == 1
}

test "a cut helps if it gains more than about 1e-12 of the size" {
  interval = Ellipsoid.ball([0.0], 1.0)
  measure = each(Measure.all)
  expect interval.cut([1.0], -1.0, 1.0 - 1e-11, measure) != interval
  expect interval.cut([1.0], -1.0, 1.0 - 1e-13, measure) == interval
}

test "an overlap of equals that can't be improved on is the first" {
  (wide, tall) = (
    Ellipsoid.from_radii([0.0; 2], [1.0 + 1e-7, 1.0]),
    Ellipsoid.from_radii([0.0; 2], [1.0, 1.0 + 1e-7]),
  )
  expect wide != tall and not wide.is_smaller(tall, :volume) and not tall.is_smaller(wide, :volume)
  expect wide.overlap(tall, :volume) == wide and tall.overlap(wide, :volume) == tall
}

test "a shape may be off by 1e-12 of its diagonal, and its lower triangle counts" {
  expect Ellipsoid.from_shape([0.0; 2], [[1.0, 0.5 + 2e-12], [0.5, 1.0]]) fails :invalid_shape
  expect Ellipsoid.from_shape([0.0; 2], [[1.0, 1.0], [1.0, 1.0 - 2.1e-12]]) fails :invalid_shape
  expect Ellipsoid.from_shape([0.0; 2], [[1.0, 1.0], [1.0, 1.0 - 0.5e-12]]).rank() == 1

  lopsided = Ellipsoid.from_shape([0.0; 2], [[1.0, 0.5 + 0.5e-12], [0.5, 1.0]])
  expect lopsided == Ellipsoid.from_shape([0.0; 2], [[1.0, 0.5], [0.5, 1.0]])
}
