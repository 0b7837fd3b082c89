// Bounds on each coordinate, and how their box and the ellipsoid tighten each other.
part of ellipsoid

// Encloses the points whose coordinates are within these bounds, which may be equal or infinite.
// The result keeps bounds through every later step. Returns none if no point is left.
pub fn Ellipsoid.with_bounds(self, bounds: [Interval], measure: Measure) -> Ellipsoid?
    fails Problem {
  claim (succeeds or fails :overflow)
    == (bounds.size == @dimension() and every strip in bounds { strip.low <= strip.high })

  claim every x: Vector {
    if floats_round_correctly() and succeeds and @holds(x) and is_in_bounds(x, bounds) {
      result is some(narrowed) and narrowed.holds(x)
    }
  }

  claim if succeeds and result is some(narrowed) {
    narrowed.dimension() == @dimension()
      and narrowed.has_bounds()
      and narrowed.is_same_or_smaller(self, measure)
  }

  claim if succeeds and result is some(narrowed) { narrowed.keeps_within(self) }
  claim if succeeds and result is some(narrowed) and narrowed.box is some(kept) {
    every i in 0..bounds.size {
      bounds[i].low <= kept.sides[i].low() and kept.sides[i].high() <= bounds[i].high
    }
  }

  check_dimension(bounds.size, @dimension())
  for strip in bounds { check_strip(strip) }

  // A Side takes any infinity for no bound, so one that's on the wrong end has to stop here.
  box = @box_or_extents()
  for i, strip in bounds {
    prove every x: Vector {
      if floats_round_correctly() and box.holds(x) and is_in_bounds(x, bounds) {
        not interval_of(box.sides[i]).misses(strip)
      }
    } by {
      intervals_meet(interval_of(box.sides[i]), strip, x.at(i))
    }

    if interval_of(box.sides[i]).misses(strip) { return none }
  }

  @without_bounds().bare_tightened(box.overlap(Box { sides: bounds.map(side_of) }), measure)
}

// Returns each coordinate's bounds. For a region that has none, those are its extents.
pub fn Ellipsoid.bounds(self) -> List<Interval> fails Problem {
  claim succeeds or (fails :overflow and not @has_bounds())
  claim every x: Vector {
    if floats_round_correctly() and succeeds and @holds(x) { is_in_bounds(x, result) }
  }

  claim if succeeds {
    every side in result { side.low.is_finite() and side.high.is_finite() }
  }

  claim if succeeds and @has_bounds() {
    every side in result { side.low <= side.high }
  }

  @box_or_extents().sides.map(interval_of)
}

pub fn Ellipsoid.has_bounds(self) -> Bool { @box is not none }

// Returns the ellipsoid alone, with its margin.
pub fn Ellipsoid.without_bounds(self) -> Ellipsoid {
  claim every x: Vector {
    if @holds(x) { result.holds(x) }
  }

  Ellipsoid { region: copy @region }
}

fn Ellipsoid.box_or_extents(self) -> Box fails Problem {
  claim if succeeds { result.dimension() == @dimension() }
  claim every x: Vector {
    if succeeds and @holds(x) { result.holds(x) }
  }

  @box else @extents()
}

// Gives a bare ellipsoid the box, narrowed to its extents. This is for a step that has to return a
// region even if the two miss.
fn Ellipsoid.bare_boxed(self, box: Box) -> Ellipsoid fails Problem {
  require box.dimension() == @dimension(), not @has_bounds()

  claim succeeds or fails :overflow
  claim if succeeds { result.has_bounds() and identical(result.region, @region) }
  claim every x: Vector {
    if succeeds and @holds(x) and box.holds(x) { result.holds(x) }
  }

  claim if succeeds and result.box is some(kept) { kept.is_no_wider(@extents()) }

  Ellipsoid { region: @region, box: box.clamped(@extents()) }
}

// Narrows the box to a bare ellipsoid, cuts the ellipsoid by each side in turn, and narrows the box
// again. Returns none if that shows that they share no point.
fn Ellipsoid.bare_tightened(self, box: Box, measure: Measure) -> Ellipsoid? fails Problem {
  require box.dimension() == @dimension(), not @has_bounds()

  claim succeeds or fails :overflow
  claim every x: Vector {
    if floats_round_correctly() and succeeds and @holds(x) and box.holds(x) {
      result is some(tight) and tight.holds(x)
    }
  }

  claim if succeeds and result is some(tight) {
    tight.dimension() == @dimension()
      and tight.is_same_or_smaller(self, measure)
      and tight.box is some(kept)
      and kept.is_inside(box)
  }

  claim if succeeds and result is some(tight) and tight.box is some(kept) {
    kept.is_inside(tight.without_bounds().extents())
  }

  narrowed = box.overlap(@extents())
  if narrowed.is_empty() { return none }

  var alone = self
  for i, side in narrowed.sides {
    invariant alone.dimension() == @dimension() and alone.is_same_or_smaller(self, measure)
    invariant not alone.has_bounds()
    invariant every x: Vector {
      if floats_round_correctly() and @holds(x) and narrowed.holds(x) { alone.holds(x) }
    }

    (direction, strip) = (coordinate(i, @dimension()), interval_of(side))
    extent = alone.extent(direction)
    prove every x: Vector {
      if floats_round_correctly() and alone.holds(x) and narrowed.holds(x) {
        not extent.misses(strip)
      }
    } by {
      intervals_meet(extent, strip, x.at(i))
    }

    if extent.misses(strip) { return none }
    alone = alone.bare_cut(direction, strip, measure)
  }

  last = narrowed.overlap(alone.extents())
  if last.is_empty() { return none }
  Ellipsoid { region: alone.region, box: last }
}

// Returns the box of the extents along the coordinates.
fn Ellipsoid.extents(self) -> Box fails Problem {
  claim succeeds or fails :overflow
  claim if succeeds {
    result.dimension() == @dimension() and every side in result.sides { side.is_finite() }
  }

  claim every x: Vector {
    if succeeds and @holds(x) { result.holds(x) }
  }

  var sides = List<Side>()
  for i in 0..@dimension() {
    invariant sides.size == i and every side in sides { side.is_finite() }
    invariant every x: Vector {
      if @holds(x) {
        every j in 0..i { sides[j].holds(x.at(j)) }
      }
    }

    sides.push(side_of(@extent(coordinate(i, @dimension()))))
  }

  Box { sides }
}
