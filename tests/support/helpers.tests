// What tests of every subject share.
import ellipsoid { Ellipsoid, Interval, Measure }
import math

pub type Digits = Int where 1 <= it <= 17

pub const infinity = F64.infinity()

pub fn disc(radius: F64 = 1.0) -> Ellipsoid { Ellipsoid.ball([0.0, 0.0], radius) }

// Returns the direction of one coordinate.
pub fn coordinate(i: Int, size: Size) -> List<F64> { List.filled_by(size, j => F64(Int(i == j))) }

pub fn identity(size: Size) -> List<List<F64>> { List.filled_by(size, i => coordinate(i, size)) }

pub fn are_near(found: [F64], expected: [F64], tolerance: F64) -> Bool {
  found.size == expected.size
    and List.filled_by(found.size, i => found[i].is_near(expected[i], tolerance)).all(ok => ok)
}

// Whether the extent holds this interval, and is no more than the tolerance wider at either end.
pub fn spans(
  region: Ellipsoid,
  direction: [F64],
  low: F64,
  high: F64,
  tolerance: F64 = 1e-12,
) -> Bool {
  extent = region.extent(direction)
  low - tolerance <= extent.low <= low and high <= extent.high <= high + tolerance
}

// Whether the margin is within the limit in every coordinate.
pub fn has_margin_within(region: Ellipsoid, limit: F64) -> Bool {
  region.margin().all(radius => radius <= limit)
}

// Returns the largest absolute value that each coordinate takes in the ellipsoid.
pub fn coordinate_sizes(region: Ellipsoid) -> List<F64> {
  (center, shape) = (region.center(), region.shape())
  List.filled_by(center.size, i => center[i].abs() + shape[i][i].sqrt())
}

pub const unbounded = Interval { low: -infinity, high: infinity }

pub fn between(low: F64, high: F64) -> Interval { Interval { low, high } }

pub fn bounded(region: Ellipsoid, bounds: [Interval], measure: Measure) -> Ellipsoid {
  region.with_bounds(bounds, measure) else panic("the bounds were said to miss")
}

// Whether a coordinate's bounds hold this interval, and are no more than 1e-9 wider at either end.
pub fn is_bounded(region: Ellipsoid, coordinate: Int, low: F64, high: F64) -> Bool {
  found = region.bounds()[coordinate]
  low - 1e-9 <= found.low <= low and high <= found.high <= high + 1e-9
}

pub fn reread(region: Ellipsoid, digits: Int) -> Ellipsoid {
  Ellipsoid.from_text(region.to_text(digits))
}

pub fn narrowed(
  region: Ellipsoid,
  direction: [F64],
  low: F64,
  high: F64,
  measure: Measure,
) -> Ellipsoid {
  region.cut(direction, low, high, measure) else panic("the strip was said to miss")
}

// Takes a reading whose strip reaches this far below and above the center's own.
pub fn read_gauge(
  region: Ellipsoid,
  gauge: [F64],
  below: F64,
  above: F64,
  measure: Measure,
) -> Ellipsoid {
  level = math.dot(gauge, region.center())
  narrowed(region, gauge, level - below, level + above, measure)
}

pub fn overlapped(first: Ellipsoid, second: Ellipsoid, measure: Measure) -> Ellipsoid {
  first.overlap(second, measure) else panic("the regions were said to be apart")
}
