// How a box and an ellipsoid tighten each other. Each method here is called on an ellipsoid alone.
part of ellipsoid

// Narrows the box to this ellipsoid, for a step that has to return a region even if they miss.
fn Ellipsoid.boxed(self, box: Box) -> Ellipsoid fails Problem {
  require box.dimension() == @dimension(), not @has_bounds()

  claim succeeds or fails :overflow
  claim if succeeds { result.has_bounds() and identical(result.region, @region) }
  claim every x: Vector {
    if succeeds and @holds(x) and box.holds(x) { result.holds(x) }
  }

  claim if succeeds and result.box is some(kept) { kept.is_no_wider(@extents()) }

  Ellipsoid { region: @region, box: box.clamped(@extents()) }
}

// Narrows the box to this ellipsoid, cuts the ellipsoid by each side in turn, and narrows the box
// again. Returns none if that shows that they share no point.
fn Ellipsoid.tightened(self, box: Box, measure: Measure) -> Ellipsoid? fails Problem {
  require box.dimension() == @dimension(), not @has_bounds()

  claim succeeds or fails :overflow
  claim every x: Vector {
    if floats_round_correctly() and succeeds and @holds(x) and box.holds(x) {
      result is some(tight) and tight.holds(x)
    }
  }

  claim if succeeds and result is some(tight) {
    tight.dimension() == @dimension()
      and tight.is_same_or_smaller(self, measure)
      and tight.box is some(kept)
      and kept.is_inside(box)
  }

  claim if succeeds and result is some(tight) and tight.box is some(kept) {
    kept.is_inside(tight.without_bounds().extents())
  }

  narrowed = box.overlap(@extents())
  if narrowed.is_empty() { return none }

  var alone = self
  for i, side in narrowed.sides {
    invariant alone.dimension() == @dimension() and alone.is_same_or_smaller(self, measure)
    invariant not alone.has_bounds()
    invariant every x: Vector {
      if floats_round_correctly() and @holds(x) and narrowed.holds(x) { alone.holds(x) }
    }

    (direction, strip) = (coordinate(i, @dimension()), interval_of(side))
    extent = alone.extent(direction)
    prove every x: Vector {
      if floats_round_correctly() and alone.holds(x) and narrowed.holds(x) {
        not extent.misses(strip)
      }
    } by {
      intervals_meet(extent, strip, x.at(i))
    }

    if extent.misses(strip) { return none }
    alone = alone.within(direction, strip, measure)
  }

  last = narrowed.overlap(alone.extents())
  if last.is_empty() { return none }
  Ellipsoid { region: alone.region, box: last }
}

// Returns the box of the extents along the coordinates.
fn Ellipsoid.extents(self) -> Box fails Problem {
  claim succeeds or fails :overflow
  claim if succeeds {
    result.dimension() == @dimension() and every side in result.sides { side.is_finite() }
  }

  claim every x: Vector {
    if succeeds and @holds(x) { result.holds(x) }
  }

  var sides = List<Side>()
  for i in 0..@dimension() {
    invariant sides.size == i and every side in sides { side.is_finite() }
    invariant every x: Vector {
      if @holds(x) {
        every j in 0..i { sides[j].holds(x.at(j)) }
      }
    }

    sides.push(side_of(@extent(coordinate(i, @dimension()))))
  }

  Box { sides }
}

// Returns the direction of one coordinate.
fn coordinate(i: Int, dimension: Size) -> List<F64> {
  require 0 <= i < dimension

  claim is_vector(result, dimension)
  claim every x: Vector {
    if x.size() == dimension { Vector.of(result).dot(x) == x.at(i) }
  } by {
    picks_coordinate(Vector.of(result), i, x)
  }

  List.filled_by(dimension, j => if j == i { 1.0 } else { 0.0 })
}

fn side_of(interval: Interval) -> Side {
  claim every x: Real {
    if interval.holds(x) or not floats_round_correctly() { result.holds(x) }
  }

  Side(interval.low, interval.high)
}

fn interval_of(side: Side) -> Interval {
  claim every x: Real {
    if floats_round_correctly() and side.holds(x) { result.holds(x) }
  } by {
    ends_hold(side, x)
  }

  Interval { low: side.low(), high: side.high() }
}
