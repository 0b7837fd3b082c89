// Strips, disturbances and axes that are real, though they're thinner than the margin.
import ellipsoid { Ellipsoid, Measure }
import ./helpers { spans }

test "a very precise gauge doesn't blur a conserved total" {
  set_time_limit(120s)
  flow: List<List<F64>> = [[0.75, 0.125, 0.0], [0.25, 0.75, 0.25], [0.0, 0.125, 0.75]]
  sloshing = Ellipsoid.from_axes([0.0; 3], [[0.125, -0.125, 0.0], [0.0, 0.125, -0.125]])
  measure = each(Measure.all)
  var region = Ellipsoid.from_axes([10.0; 3], [[5.0, -5.0, 0.0], [0.0, 5.0, -5.0]])
  for _ in 0..1000 {
    predicted = region.map(flow).sum(sloshing, measure)
    level = predicted.center()[0]
    region = predicted.cut([1.0, 0.0, 0.0], level, level + 1e-12, measure)
      else panic("it holds the center")
  }

  expect spans(region, [1.0; 3], 30.0, 30.0, 2e-10)
}

test "a clock that starts out vague isn't left to drift while it's being read" {
  // The first reading leaves a margin of a few nanoseconds. That's small beside the position.
  var region = Ellipsoid.from_radii([6.4e6, 0.0], [0.0, 1e6])
  drift = Ellipsoid.from_radii([0.0, 0.0], [0.0, 1e-9])
  measure = each(Measure.all)
  for _ in 0..1000 {
    region = region.sum(drift, measure).cut([0.0, 1.0], -1e-9, 1e-9, measure)
      else panic("it holds the center")
  }

  expect spans(region, [0.0, 1.0], -1e-9, 1e-9, 1e-9)
}

test "a faint disturbance doesn't multiply a flat region's margin at each step" {
  var disc = Ellipsoid.from_radii([0.0, 0.0, 1e6], [1.0, 1.0, 0.0])
  faint = Ellipsoid.from_radii([0.0; 3], [0.0, 0.0, 1e-13])
  for _ in 0..200 { disc = disc.sum(faint, :volume) }

  // README.md says that a step adds about 1e-14 of its numbers.
  expect spans(disc, [0.0, 0.0, 1.0], 1e6, 1e6, 200.0 * 1e-14 * 1e6)
}
