import ellipsoid { Ellipsoid, Interval, Measure }

pub fn are_near(found: [F64], expected: [F64], tolerance: F64) -> Bool {
  found.size == expected.size
    and List.filled_by(found.size, i => found[i].is_near(expected[i], tolerance)).all(ok => ok)
}

// Whether the extent holds this interval, and is no more than the tolerance wider at either end.
pub fn spans(
  region: Ellipsoid,
  direction: [F64],
  low: F64,
  high: F64,
  tolerance: F64 = 1e-12,
) -> Bool {
  extent = region.extent(direction)
  low - tolerance <= extent.low <= low and high <= extent.high <= high + tolerance
}

// Whether the margin is within the limit in every coordinate.
pub fn has_margin_within(region: Ellipsoid, limit: F64) -> Bool {
  region.margin().all(radius => radius <= limit)
}

pub const unbounded = Interval { low: -F64.infinity(), high: F64.infinity() }

pub fn between(low: F64, high: F64) -> Interval { Interval { low, high } }

pub fn bounded(region: Ellipsoid, bounds: [Interval], measure: Measure) -> Ellipsoid {
  region.with_bounds(bounds, measure) else panic("the bounds were said to miss")
}

// Whether a coordinate's bounds hold this interval, and are no more than 1e-9 wider at either end.
pub fn is_bounded(region: Ellipsoid, coordinate: Int, low: F64, high: F64) -> Bool {
  found = region.bounds()[coordinate]
  low - 1e-9 <= found.low <= low and high <= found.high <= high + 1e-9
}

pub fn reread(region: Ellipsoid, digits: Int) -> Ellipsoid {
  Ellipsoid.from_text(region.to_text(digits))
}

pub fn narrowed(
  region: Ellipsoid,
  direction: [F64],
  low: F64,
  high: F64,
  measure: Measure,
) -> Ellipsoid {
  region.cut(direction, low, high, measure) else panic("the strip was said to miss")
}
