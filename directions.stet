// The directions that regions are measured and cut along.
part of ellipsoid

// A direction whose largest coordinate is at least this is used as it is.
const shortest_direction = 1e-10

// Returns the direction of one coordinate.
fn coordinate(i: Int, dimension: Size) -> List<F64> {
  require 0 <= i < dimension

  claim is_vector(result, dimension)
  claim every x: Vector {
    if x.size() == dimension { Vector.of(result).dot(x) == x.at(i) }
  } by {
    picks_coordinate(Vector.of(result), i, x)
  }

  List.filled_by(dimension, j => if j == i { 1.0 } else { 0.0 })
}

// A caller's direction, times a factor that lengthens it if it's very short. The squares of a
// region's lengths along it would underflow, and the region would seem to have no width there.
data Lengthened { direction: List<Approx>, factor: F64 } where factor > 0.0 and factor.is_finite()

spec fn Lengthened.exact_for(self, given: [F64]) -> Vector {
  Vector.of(given).scaled(real(@factor))
}

fn Lengthened.new(given: [F64], size: Int) -> Lengthened fails Problem {
  claim succeeds == is_vector(given, size)
  claim if succeeds { hold(result.direction, result.exact_for(given)) }
  claim every x: Vector {
    if succeeds and x.size() == size {
      result.exact_for(given).dot(x) == real(result.factor).times(Vector.of(given).dot(x))
    }
  } by {
    scales_product(Vector.of(given), real(result.factor), x)
  }

  direction = checked_vector(given, size)
  largest = rows.largest_magnitude(given)
  proof scales_by_one(Vector.of(given))
  if not (0.0 < largest < shortest_direction) { return Lengthened { direction, factor: 1.0 } }

  factor = 1.0 / max(largest, 1e-300)
  Lengthened { direction: direction.map(x => x.times(exact(factor))), factor }
}

// Returns the range of this direction's dot product with the region's points.
fn Lengthened.range(self, region: Region) -> Interval {
  require @direction.size == region.dimension()

  claim every x: Vector, h: Vector {
    if floats_round_correctly() and region.holds(x) and hold(@direction, h) {
      result.holds(h.dot(x))
    }
  }

  range = region.along(@direction)
  interval_of(Side(range.lower(), range.upper()))
}

// Takes an interval along the caller's direction to one along this.
fn Lengthened.scaled(self, interval: Interval) -> Interval {
  claim every x: Real {
    if floats_round_correctly() and interval.holds(x) { result.holds(real(@factor).times(x)) }
  }

  interval_of(side_of(interval).times(@factor))
}

fn Lengthened.unscaled(self, interval: Interval) -> Interval {
  claim every x: Real {
    if floats_round_correctly() and interval.holds(real(@factor).times(x)) { result.holds(x) }
  }

  interval_of(side_of(interval).over(@factor))
}
