// What's proved of several calls together.
part of ellipsoid

// Sizes are in a strict order, so a run of cuts never leaves a region larger than it began.
pub proof fn sizes_are_ordered(a: Ellipsoid, b: Ellipsoid, c: Ellipsoid, measure: Measure) {
  claim not (a.is_smaller(b, measure) and b.is_smaller(a, measure))
  claim if a.is_smaller(b, measure) and b.is_smaller(c, measure) { a.is_smaller(c, measure) }
}

// Bounds never make a step's ellipsoid larger than it would be from the same ellipsoids alone.
pub proof fn bounds_never_enlarge_a_sum(first: Ellipsoid, second: Ellipsoid, measure: Measure) {
  claim if first.sum(second, measure) returns total
      and first.without_bounds().sum(second.without_bounds(), measure) returns plain {
    total.is_same_or_smaller(plain, measure)
  }
}

pub proof fn bounds_never_enlarge_a_cut(
  region: Ellipsoid,
  direction: [F64],
  low: F64,
  high: F64,
  measure: Measure,
) {
  claim if region.cut(direction, low, high, measure) returns some(narrowed)
      and region.without_bounds().cut(direction, low, high, measure) returns some(plain) {
    narrowed.is_same_or_smaller(plain, measure)
  }
}

pub proof fn bounds_never_enlarge_an_overlap(
  first: Ellipsoid,
  second: Ellipsoid,
  measure: Measure,
) {
  claim if first.overlap(second, measure) returns some(both)
      and first.without_bounds().overlap(second.without_bounds(), measure) returns some(plain) {
    both.is_same_or_smaller(plain, measure)
  }
}
