// Readings of a flat region whose margin is near its limit, or over it.
import ellipsoid { Ellipsoid, Measure }
import ./helpers { narrowed, spans }

const x: List<F64> = [1.0, 0.0]

fn from_long_segment(measure: Measure) -> Ellipsoid {
  narrowed(Ellipsoid.from_axes([1.0, 1.0], [[1e9, -1e9]]), x, 0.5, 1.5, measure)
}

test "a segment that started out very long takes a second reading" {
  measure = each(Measure.all)
  region = narrowed(from_long_segment(measure), x, 0.9, 1.0, measure)
  expect spans(region, x, 0.9, 1.0, 1e-4) and not region.contains([1.4, 0.6])
}

test "it takes an overlap too" {
  (measure, disc) = (each(Measure.all), Ellipsoid.ball([0.95, 1.05], 0.07))
  region = from_long_segment(measure).overlap(disc, measure) else panic("the disc is on the line")
  extent = region.extent(x)
  expect extent.low.is_near(0.9005, 1e-4) and extent.high.is_near(0.9995, 1e-4)
}

test "a segment from a singular shape takes a second reading" {
  measure = each(Measure.all)
  segment = Ellipsoid.from_shape([0.0, 0.0], [[1.0, -1.0], [-1.0, 1.0]])
  region = narrowed(narrowed(segment, x, -0.05, 0.05, measure), x, -0.001, 0.001, measure)
  expect spans(region, x, -0.001, 0.001, 1e-6)
}
