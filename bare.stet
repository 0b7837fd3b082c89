// Makes and narrows a bare ellipsoid, which is one without bounds. A method whose name begins with
// `bare_` requires one, since it would drop any bounds.
part of ellipsoid

fn of_generators(center: [F64], generators: Matrix) -> Ellipsoid fails Problem {
  claim every a: Linear, u: Vector {
    if succeeds and generators.holds(a) and is_in_ball(u, a.width) {
      result.holds(Vector.of(center).plus(a.apply(u)))
    }
  } by {
    has_no_margin(Vector.of(center), a, u)
  }

  region =
    Region.enclosing(checked_vector(center, center.size), generators, Margin.zero(center.size))
  checked_region(region)
}

// Encloses the points in two ellipsoids, which are expected to meet.
fn Ellipsoid.bare_overlap(self, other: Ellipsoid, measure: Measure) -> Ellipsoid fails Problem {
  require other.dimension() == @dimension(), not @has_bounds(), not other.has_bounds()

  claim every x: Vector {
    if floats_round_correctly() and succeeds and @holds(x) and other.holds(x) { result.holds(x) }
  }

  claim if succeeds {
    result.dimension() == @dimension()
      and not result.has_bounds()
      and not @is_smaller(result, measure)
      and not other.is_smaller(result, measure)
  }

  (smaller, larger) = if other.is_smaller(self, measure) { (other, self) } else { (self, other) }
  proposed = intersection.with_region(smaller.region, larger.region, measure)
  enclosure = smaller.bare_or_smaller(proposed, measure)
  if enclosure.rank() != 1 { return enclosure }

  // The family overshoots two segments that partly overlap, but a cut trims a segment exactly.
  axis = enclosure.semi_axes()[0]
  direction = rows.scaled(axis, 1.0 / rows.length(axis))
  enclosure
    .bare_cut(direction, @extent(direction), measure)
    .bare_cut(direction, other.extent(direction), measure)
}

// Encloses the points in a strip, which is expected to meet the region.
fn Ellipsoid.bare_cut(self, direction: [F64], strip: Interval, measure: Measure) -> Ellipsoid
    fails Problem {
  require not @has_bounds()

  claim every x: Vector {
    if floats_round_correctly()
        and succeeds
        and @holds(x)
        and strip.holds(Vector.of(direction).dot(x)) {
      result.holds(x)
    }
  }

  claim if succeeds {
    result.dimension() == @dimension()
      and not result.has_bounds()
      and (identical(result, self) or result.is_smaller(self, measure))
  }

  // The part of the strip that's beyond the region would only loosen the result.
  long = Lengthened(direction, @dimension())
  (scaled, extent) = (long.scaled(strip), checked_interval(long.range(@region)))
  (low, high) = (max(scaled.low, extent.low), min(scaled.high, extent.high))
  prove every x: Vector {
    if floats_round_correctly() and @holds(x) and strip.holds(Vector.of(direction).dot(x)) {
      intersection.is_between(long.exact_for(direction).dot(x), low, high)
    }
  } by {
    clipping_keeps(scaled, extent, long.exact_for(direction).dot(x))
  }

  @bare_or_smaller(intersection.with_strip(@region, long.direction, low, high, measure), measure)
}

// Returns the proposed region if there is one and it's smaller, and otherwise this one.
fn Ellipsoid.bare_or_smaller(self, take proposed: Region?, measure: Measure) -> Ellipsoid
    fails Problem {
  require not @has_bounds()

  candidate = checked_region(proposed else return self)
  if candidate.is_smaller(self, measure) { candidate } else { self }
}
