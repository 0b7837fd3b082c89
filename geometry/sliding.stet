// Adds two margins around a flat region, after sliding what lies along the region into its axes.
//
// No weights can add a wide margin along the region to one across it without multiplying one of the
// two. An overlap would do that at every step, and so would a disturbance that's worked out from
// the region. But a slight stretch of the axes holds whatever lies along them.
part of grain

import ../exact/floats { reals_of_constants }
import ../exact/reals { zero }
import ../exact/vectors { compare_vectors }
import ../numeric/approx { bound_each, bounds_root, dot_is_bounded, exact, hold }
import ../numeric/rows
import ./region { Parts }

// Sliding stretches the axes by the margin's share of their thickness. So a direction has to be
// this many times as thick as the margin, or else it counts as across the region.
const least_thickness = 16.0

// Sliding isn't worth that unless it leaves less than this share of the margin's width.
const most_left = 0.25

// Returns generators and one margin that hold all that these do with both margins.
pub fn Grain.sum_around(
  self,
  take generators: Matrix,
  first: Margin,
  second: Margin,
) -> (Matrix, Margin) {
  require generators.height == @dimension()
  require first.dimension() == @dimension(), second.dimension() == @dimension()

  claim result.0.height == @dimension() and result.1.dimension() == @dimension()
  claim every parts: Parts, n: Vector {
    if parts.fit_around(generators, first) and second.holds(n) {
      parts.with_more(n).can_fit(result.0, result.1)
    }
  }

  // One step's own rounding is this wide, and costs little to add whichever way it lies.
  one_step = 4.0 * F64(@dimension()) * F64(@dimension())
  if min(@history(first).width, @history(second).width) <= one_step {
    return (generators, @sum(first, second))
  }

  (once, first_left) = @slid(generators, first)
  (twice, second_left) = @slid(once, second)
  total = @sum(first_left, second_left)
  prove every parts: Parts, n: Vector {
    if parts.fit_around(generators, first) and second.holds(n) {
      parts.with_more(n).can_fit(twice, total)
    }
  } by {
    slides_both(parts, n, once, first_left, twice, second_left, total)
  }

  (twice, total)
}

// Returns generators and a margin that hold the same points, with less in the margin if that helps.
pub fn Grain.slid(self, generators: Matrix, margin: Margin) -> (Matrix, Margin) {
  require margin.dimension() == generators.height, @dimension() == generators.height

  claim result.0.height == generators.height and result.1.dimension() == generators.height
  claim every parts: Parts {
    if parts.fit_around(generators, margin) { parts.can_fit(result.0, result.1) }
  }

  (width, least) = (@history(margin).width, @least_unit())
  units = @usual.map(one => width * max(one, least))

  // However bad the guess is, m = generators * (inverse * m) + (I - generators * inverse) * m.
  inverse = proposed_inverse(generators, units) else return (copy generators, copy margin)

  left = margin.map(Matrix.identity(generators.height).minus(generators.times(inverse)))
  if not (@history(left).width < most_left * width) { return (copy generators, copy margin) }

  stretch = stretch_for(margin.map(inverse).radii())
  stretched = generators.scaled(stretch)
  prove every parts: Parts {
    if parts.fit_around(generators, margin) { parts.can_fit(stretched, left) }
  } by {
    sliding_keeps_point(parts, inverse.real(), stretch)
  }

  (stretched, left)
}

// Bounds the length of any vector in the unit ball, plus any within these radii.
fn stretch_for(radii: [F64]) -> F64 {
  claim every u: Vector, w: Vector {
    if u.size() == radii.size and u.is_in_ball() and bound_each(radii, w) {
      bounds_root(result, u.plus(w).squared())
    }
  }

  moves = approx.widen(List.filled(radii.size, exact(0.0)), radii)
  product = exact(0.0).widened(approx.length_bound(moves))
  square = exact(0.0).widened(1.0).plus(product).plus(product).plus(approx.dot(moves, moves))
  prove every u: Vector, w: Vector {
    if u.size() == radii.size and u.is_in_ball() and bound_each(radii, w) {
      square.holds(u.plus(w).squared())
    }
  } by {
    origin = Vector.filled(radii.size, zero())
    reals_of_constants()
    compare_vectors(origin.plus(w), w)
    prove hold(moves, w)
    dot_is_bounded(approx.length_bound(moves), w, u)
    square_of_move(u, w)
  }

  approx.sqrt_bound(square)
}

// Returns a matrix that takes a vector to the u whose image is nearest to it, in these units.
// Returns none if the generators are thick in every direction, or in none.
fn proposed_inverse(generators: Matrix, units: [F64]) -> Matrix? {
  require units.size == generators.height

  claim if result is some(inverse) {
    inverse.holds_itself() and inverse.height == generators.width and inverse.width == units.size
  }

  (size, count) = (generators.height, generators.width)
  scaled = Matrix.filled_by(count, size, (j, i) => exact(generators.at(i, j).value / units[i]))
  recorded = scaled.beside(Matrix.identity(count)).values()
  basis = rows.orthonormalize(recorded, size, List.filled(count, least_thickness)).basis
  if basis.is_empty() or basis.size == size { return none }

  Matrix.filled_by(
    count,
    size,
    (j, i) => exact(basis.sum(row => row[size + j] * row[i]) / units[i]),
  )
}
