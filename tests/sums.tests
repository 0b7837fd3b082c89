import ellipsoid { Ellipsoid, Measure, Mismatch }
import random
import ./support/helpers { are_near, reread, spans }
import ./support/plain
import ./support/samples { Sample, draw_direction, draw_units, holds }

test "the radii of two balls add up" {
  total = Ellipsoid.ball([1.0, 0.0], 2.0).sum(Ellipsoid.ball([0.0, 1.0], 3.0), each(Measure.all))
  expect spans(total, [1.0, 0.0], -4.0, 6.0) and spans(total, [0.0, 1.0], -4.0, 6.0)
}

test "each measure has its own enclosure of a rectangle" {
  wide = Ellipsoid.from_radii([0.0, 0.0], [4.0, 0.0])
  tall = Ellipsoid.from_radii([0.0, 0.0], [0.0, 1.0])
  expect are_near(wide.sum(tall, :volume).shape().join([]), [32.0, 0.0, 0.0, 2.0], 1e-5)
  expect are_near(wide.sum(tall, :trace).shape().join([]), [20.0, 0.0, 0.0, 5.0], 1e-12)
}

test "adding a point only moves a region" {
  oval = Ellipsoid.from_radii([0.0, 0.0], [3.0, 4.0])
  point = Ellipsoid.point([1.0, 1.0])
  measure = each(Measure.all)
  expect spans(oval.sum(point, measure), [1.0, 1.0], -3.0, 7.0)
  expect spans(point.sum(oval, measure), [1.0, 1.0], -3.0, 7.0)
  expect point.sum(point, measure).rank() == 0
}

test "segments on one line add up to a segment" {
  first = Ellipsoid.from_axes([0.0; 3], [[0.1, 0.2, 0.3]])
  total = first.sum(Ellipsoid.from_axes([0.0; 3], [[0.7, 1.4, 2.1]]), each(Measure.all))
  expect total.rank() == 1
  expect are_near(total.semi_axes()[0].map(x => x.abs()), [0.8, 1.6, 2.4], 1e-12)
}

test "a disturbance that's smaller than the margin doesn't blow a flat region up" {
  disc = Ellipsoid.from_radii([0.0, 0.0, 1e6], [1.0, 1.0, 0.0]).shift([0.0, 0.0, 0.1])
  total = disc.sum(Ellipsoid.from_radii([0.0; 3], [0.0, 0.0, 1e-13]), :volume)
  expect total.rank() == 2 and total.trace().is_near(2.0, 1e-5)
}

test "no sum of two points is lost" (seed: u64, measure: Measure) {
  var rng = random.new(seed)
  units = draw_units(edit rng)
  (first, second) = (Sample.draw(edit rng, units), Sample.draw(edit rng, units))
  total = first.region().sum(second.region(), measure)

  direction = draw_direction(edit rng, units)
  (xs, ys) = (first.furthest(direction), second.furthest(direction))
  expect holds(total, List.filled_by(units.size, i => xs[i].plus(ys[i])))
}

test "a sum is the smallest of its family" (seed: u64, measure: Measure) {
  var rng = random.new(seed)
  (first_oval, first) = plain.draw_oval(edit rng)
  (second_oval, second) = plain.draw_oval(edit rng)
  found = plain.size_of(first.sum(second, measure), measure)
  expect (found / plain.least_sum(first_oval, second_oval, measure)).is_near(1.0, 1e-9)
}

test "a bad sum is refused" {
  measure = each(Measure.all)
  huge = Ellipsoid.ball([0.0], 6e153)
  expect huge.sum(huge, measure) fails :overflow
  expect huge.sum(Ellipsoid.point([0.0, 0.0]), measure) fails :wrong_dimension(Mismatch {
    expected: 1,
    found: 2,
  })
}

test "both regions' margins are carried into a sum" {
  // The round trip rounds the center to 0, so only the margin still holds the true point.
  blurred = Ellipsoid.point([1e-9]).shift([1e8]).shift([-1e8])
  exact = Ellipsoid.point([1.0])
  measure = each(Measure.all)
  expect blurred.center() == [0.0]
  expect exact.sum(blurred, measure).contains([1.0 + 1e-9])
  expect blurred.sum(exact, measure).contains([1.0 + 1e-9])
}

test "a slosh that a line has tilted doesn't thicken a much longer region" {
  (measure, guess) = (each(Measure.all), each(5.0, 1e4))
  disturbance = reread(Ellipsoid.from_axes([0.0, 0.0], [[0.2 / 3.0, -0.1 / 3.0]]), 10)
  region = Ellipsoid.from_axes([1.0, 1.0], [[2.0 * guess, -guess]])
  for total in [region.sum(disturbance, measure), disturbance.sum(region, measure)] {
    expect total.rank() == 1 and spans(total, [1.0, 2.0], 3.0, 3.0, 1e-10 + 1e-13 * guess)
  }
}

test "a disturbance that a line has tilted leaves a region of any length flat" (
  seed: u64,
  measure: Measure,
) {
  var rng = random.new(seed)
  size = rng.between(2, 4)
  draw = List.filled_by(size - 1, _ => List.filled_by(size, _ => rng.normal()))
  length = F64(10).powi(rng.between(0, 5))
  region = Ellipsoid.from_axes(draw[0], draw.map(axis => axis.map(x => x * length)))
  gust = Ellipsoid.from_axes(draw[0].map(_ => 0.0), [draw[0].map(x => x / 30.0)])
  expect region.sum(reread(gust, rng.between(8, 12)), measure).rank() == size - 1
}
