// How a box and an ellipsoid tighten each other. Each method here is called on an ellipsoid alone.
part of ellipsoid

// Narrows the box to this ellipsoid, for a step that has to return a region even if they miss.
fn Ellipsoid.boxed(self, box: Box) -> Ellipsoid fails Problem {
  Ellipsoid { region: @region, box: box.clamped(@extents()) }
}

// Narrows the box to this ellipsoid, cuts the ellipsoid by each side in turn, and narrows the box
// again. Returns none if that shows that they share no point.
fn Ellipsoid.tightened(self, box: Box, measure: Measure) -> Ellipsoid? fails Problem {
  narrowed = box.overlap(@extents())
  if narrowed.is_empty() { return none }

  var alone = self
  for i, side in narrowed.sides {
    (direction, strip) = (coordinate(i, @dimension()), interval_of(side))
    if alone.extent(direction).misses(strip) { return none }
    alone = alone.within(direction, strip, measure)
  }

  last = narrowed.overlap(alone.extents())
  if last.is_empty() { return none }
  Ellipsoid { region: alone.region, box: last }
}

// Returns the box of the extents along the coordinates.
fn Ellipsoid.extents(self) -> Box fails Problem {
  var sides = List<Side>()
  for i in 0..@dimension() { sides.push(side_of(@extent(coordinate(i, @dimension())))) }
  Box { sides }
}

// Returns the direction of one coordinate.
fn coordinate(i: Int, dimension: Size) -> List<F64> {
  List.filled_by(dimension, j => if j == i { 1.0 } else { 0.0 })
}

fn side_of(interval: Interval) -> Side { Side(interval.low, interval.high) }

fn interval_of(side: Side) -> Interval { Interval { low: side.low(), high: side.high() } }
