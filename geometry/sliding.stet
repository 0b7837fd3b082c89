// Adds two margins around a flat region, after sliding what lies along the region into its axes.
//
// No weights can add a wide margin along the region to one across it without multiplying one of the
// two. An overlap would do that at every step, and so would a disturbance that's worked out from
// the region. But a slight stretch of the axes holds whatever lies along them.
part of region

// Sliding stretches the axes by the margin's share of their thickness. So a direction has to be
// this many times as thick as the margin, or else it counts as across the region.
const least_thickness = 16.0

// Sliding isn't worth that unless it leaves less than this share of the margin's width.
const most_left = 0.25

// Does what `enclosing` does, for the sum of two margins. `usual` is from `usual_roundings`.
pub fn Region.enclosing_both(
  center: [Approx],
  generators: Matrix,
  first: Margin,
  second: Margin,
  usual: [F64],
  tilt_share: F64 = 0.0,
) -> Region {
  require generators.height == center.size, usual.size == center.size
  require first.dimension() == center.size, second.dimension() == center.size

  claim result.dimension() == center.size
  claim every parts: Parts, n: Vector {
    if parts.fit(center, generators, first) and second.holds(n) {
      result.holds(parts.with_more(n).point())
    }
  }

  // One step's own rounding is this wide, and costs little to add whichever way it lies.
  one_step = 4.0 * F64(center.size) * F64(center.size)
  if min(first.history(usual).width, second.history(usual).width) <= one_step {
    return Region.enclosing(center, generators, first.sum(second, usual), tilt_share)
  }

  (once, first_left) = slid(generators, first, usual)
  (twice, second_left) = slid(once, second, usual)
  region = Region.enclosing(center, twice, first_left.sum(second_left, usual), tilt_share)
  prove every parts: Parts, n: Vector {
    if parts.fit(center, generators, first) and second.holds(n) {
      region.holds(parts.with_more(n).point())
    }
  } by {
    slides_both(parts, n, center, once, first_left, twice, second_left, region)
  }

  region
}

// Returns generators and a margin that hold the same points, with less in the margin if that helps.
fn slid(generators: Matrix, margin: Margin, usual: [F64]) -> (Matrix, Margin) {
  require margin.dimension() == generators.height, usual.size == generators.height

  claim result.0.height == generators.height and result.1.dimension() == generators.height
  claim every parts: Parts {
    if parts.fit_around(generators, margin) { parts.can_fit(result.0, result.1) }
  }

  (width, least) = (margin.history(usual).width, history.least_unit(usual))
  units = usual.map(one => width * max(one, least))

  // However bad the guess is, m = generators * (inverse * m) + (I - generators * inverse) * m.
  inverse = proposed_inverse(generators, units) else return (copy generators, copy margin)

  left = margin.map(Matrix.identity(generators.height).minus(generators.times(inverse)))
  if not (left.history(usual).width < most_left * width) { return (copy generators, copy margin) }

  stretch = stretch_for(margin.map(inverse).radii())
  stretched = generators.scaled(stretch)
  prove every parts: Parts {
    if parts.fit_around(generators, margin) { parts.can_fit(stretched, left) }
  } by {
    sliding_keeps_point(parts, inverse.real(), stretch)
  }

  (stretched, left)
}

// Bounds the length of any vector in the unit ball, plus any within these radii.
fn stretch_for(radii: [F64]) -> F64 {
  claim every u: Vector, w: Vector {
    if u.size() == radii.size and u.is_in_ball() and bound_each(radii, w) {
      bounds_root(result, u.plus(w).squared())
    }
  }

  moves = approx.widen(List.filled(radii.size, exact(0.0)), radii)
  product = exact(0.0).widened(approx.length_bound(moves))
  square = exact(0.0).widened(1.0).plus(product).plus(product).plus(approx.dot(moves, moves))
  prove every u: Vector, w: Vector {
    if u.size() == radii.size and u.is_in_ball() and bound_each(radii, w) {
      square.holds(u.plus(w).squared())
    }
  } by {
    origin = Vector.filled(radii.size, zero())
    reals_of_constants()
    compare_vectors(origin.plus(w), w)
    prove hold(moves, w)
    dot_is_bounded(approx.length_bound(moves), w, u)
    square_of_move(u, w)
  }

  approx.sqrt_bound(square)
}

// Returns a matrix that takes a vector to the u whose image is nearest to it, in these units.
// Returns none if the generators are thick in every direction, or in none.
fn proposed_inverse(generators: Matrix, units: [F64]) -> Matrix? {
  require units.size == generators.height

  claim if result is some(inverse) {
    inverse.holds_itself() and inverse.height == generators.width and inverse.width == units.size
  }

  (size, count) = (generators.height, generators.width)
  scaled = Matrix.filled_by(count, size, (j, i) => exact(generators.at(i, j).value / units[i]))
  recorded = scaled.beside(Matrix.identity(count)).values()
  basis = rows.orthonormalize(recorded, size, List.filled(count, least_thickness)).basis
  if basis.is_empty() or basis.size == size { return none }

  Matrix.filled_by(
    count,
    size,
    (j, i) => exact(basis.sum(row => row[size + j] * row[i]) / units[i]),
  )
}
