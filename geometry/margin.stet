// The rounding that a region has collected, as a small ellipsoid around the origin that's added to
// the region's own.
//
// It's kept apart because each sum and cut stretches the region's ellipsoid by a weight. Inside
// that one, rounding would grow exponentially across a flat region, where no measurement can shrink
// it. And it isn't a box, since a box grows each time that it's rotated.
part proofs/margins, proofs/covering, proofs/shapes, proofs/written

import ../exact/floats { floats_round_correctly }
import ../exact/forms { is_inside }
import ../exact/matrices { Linear }
import ../exact/reals { zero }
import ../exact/vectors { Vector }
import ../numeric/approx { Approx, bound_each, bounds, exact, hold }
import ../numeric/decimals { Digits }
import ../numeric/matrix { Matrix }
import ./weights { Weights }

// Past this count, a narrow direction may grow by a fixed fraction for each new rounding. A margin
// that nothing shrinks has reached its limit, and started again, well before then.
pub const max_roundings = 1 << 32

pub type Roundings = Int where 0 <= it <= max_roundings

// The margin reaches sqrt(h' * shape * h) along a direction h. The count is of the longest chain of
// roundings that led to it, and only guides the weights.
pub type Margin { shape: Matrix, pub readonly roundings: Roundings }
  where shape.height == shape.width

pub Margin is Equal

// Whether the vector is in the margin.
pub spec fn Margin.holds(self, m: Vector) -> Bool {
  opaque

  claim if result { m.size() == @shape.height }

  encloses(@shape, m) and (@roundings > 0 or m == Vector.filled(m.size(), zero()))
}

spec fn encloses(shape: Matrix, m: Vector) -> Bool {
  opaque

  claim if result { m.size() == shape.height }

  any exact_shape: Linear { shape.holds(exact_shape) and is_inside(m, exact_shape) }
}

pub fn Margin.zero(dimension: Size) -> Margin {
  claim result.holds(Vector.filled(dimension, zero())) by {
    reals_of_constants()
    zero_holds(result, dimension)
  }

  Margin { shape: Matrix.diagonal(List.filled(dimension, exact(0.0))), roundings: 0 }
}

// Returns a margin that holds every vector whose coordinates are within these radii.
pub fn Margin.around_box(radii: [F64]) -> Margin {
  claim every m: Vector {
    if bound_each(radii, m) { result.holds(m) }
  } by {
    box_holds(result, radii, m)
  }

  Margin {
    shape: Matrix.diagonal(radii.map(radius => exact(scaled_square(radius, radii.size)))),
    roundings: 1,
  }
}

pub fn Margin.of_shape(shape: [List<F64>], roundings: Roundings) -> Margin {
  require shape.all(row => row.size == shape.size), roundings > 0

  claim result.dimension() == shape.size
  claim every m: Vector {
    if is_in_shape(m, shape) { result.holds(m) }
  }

  Margin { shape: covering(up_to(shape)), roundings }
}

// Stands for this shape, or for one that only differs in having a smaller diagonal.
fn up_to(shape: [List<F64>]) -> Matrix {
  require shape.all(row => row.size == shape.size)

  claim every m: Vector {
    if is_in_shape(m, shape) { encloses(result, m) }
  } by {
    shape_encloses(shape, result, m)
  }

  Matrix.filled_by(shape.size, shape.size, (i, j) => {
    if i == j { Approx { value: 0.0, error: shape[i][i] } } else { exact(shape[i][j]) }
  })
}

fn scaled_square(radius: F64, count: Size) -> F64 {
  exact(radius).times(exact(radius)).times(exact(F64(count))).upper()
}

// Returns a margin whose shape is at least this symmetric matrix, which needn't be semidefinite.
// Only its lower triangle is read.
pub fn Margin.around_shape(shape: Matrix) -> Margin {
  require shape.height == shape.width

  // If the shape is what a root leaves of a larger one, the margin makes up for the root.
  claim every x: Vector, whole: Linear, root: Linear {
    if floats_round_correctly()
        and is_remainder(shape, whole, root)
        and is_inside(x, whole.mirrored()) {
      result.completes(root, x)
    }
  }

  // Counting the entries off the diagonal as errors leaves a diagonal matrix.
  spread = Matrix.filled_by(shape.height, shape.width, (i, j) => {
    if i == j {
      shape.at(i, j)
    } else {
      exact(0.0).widened(symmetric_entry(shape, i, j).magnitude())
    }
  })

  diagonal = covering(spread)
  radii = List.filled_by(shape.height, i => positive_root(diagonal.at(i, i)))
  margin = Margin.around_box(radii)
  prove every x: Vector, whole: Linear, root: Linear {
    if floats_round_correctly()
        and is_remainder(shape, whole, root)
        and is_inside(x, whole.mirrored()) {
      margin.completes(root, x)
    }
  } by {
    remainder_is_spread(shape, spread, remainder(whole, root))
    prove is_covered(remainder(whole, root).mirrored(), diagonal)
    prove every i in 0..radii.size { identical(radii[i], positive_root(diagonal.entry(i, i))) }
    prove every i in 0..radii.size, j in 0..radii.size {
      i == j or identical(diagonal.entry(i, j), exact(0.0))
    }

    box_completes(margin, radii, diagonal, whole, root, x)
  }

  margin
}

pub spec fn is_remainder(shape: Matrix, whole: Linear, root: Linear) -> Bool {
  shape.holds(remainder(whole, root)) and root.height() == shape.height
}

// Whether x is a point of the root's ellipsoid, plus one of the margin.
pub spec fn Margin.completes(self, root: Linear, x: Vector) -> Bool {
  any u: Vector {
    u.size() == root.width and u.is_in_ball() and @holds(x.minus(root.apply(u)))
  }
}

// This is never 0, so that the proof can divide by it.
fn positive_root(square: Approx) -> F64 { approx.round_up(approx.sqrt_bound(square)) }

pub fn Margin.dimension(self) -> Size { @shape.height }

pub fn Margin.is_finite(self) -> Bool { @shape.is_finite() }

// Bounds the direction's dot product with any vector in the margin.
pub fn Margin.reach(self, direction: [Approx]) -> F64 {
  require direction.size == @dimension()

  claim every m: Vector, h: Vector {
    if @holds(m) and hold(direction, h) { bounds(result, h.dot(m).abs()) }
  } by {
    reach_bounds(self, m, h, result)
  }

  approx.sqrt_bound(approx.dot(direction, @shape.apply(direction)))
}

// Bounds each coordinate of any vector in the margin.
pub fn Margin.radii(self) -> List<F64> {
  claim every m: Vector {
    if @holds(m) { bound_each(result, m) }
  } by {
    radii_bound(self, m, result)
  }

  List.filled_by(@dimension(), i => approx.sqrt_bound(@shape.at(i, i)))
}

// This is only an estimate of one of the radii, since its root isn't rounded up.
pub fn Margin.rough_radius(self, i: Int) -> F64 {
  require 0 <= i < @dimension()

  @shape.at(i, i).magnitude().sqrt()
}

// This is only an estimate, since it leaves out its errors.
pub fn Margin.shape_times(self, direction: [F64]) -> List<F64> {
  require direction.size == @dimension()

  @shape.apply(direction.map(exact)).map(x => x.value)
}

pub fn Margin.map(self, matrix: Matrix) -> Margin {
  require matrix.width == @dimension()

  claim every m: Vector, a: Linear {
    if @holds(m) and matrix.holds(a) { result.holds(a.apply(m)) }
  } by {
    applies_to_zero(a)
  }

  image = matrix.times(@shape).times_transposed(matrix)
  proof image_encloses(@shape, matrix, image)
  Margin { shape: covering(image), roundings: @roundings }
}

// Holds the sum of any vector in this margin and any in the other, whatever the weights are.
// `Grain.sum` chooses them. They aren't asked for if either margin is zero.
pub fn Margin.sum(self, other: Margin, weights: fn() -> Weights) -> Margin {
  require other.dimension() == @dimension()

  claim every m: Vector, n: Vector {
    if @holds(m) and other.holds(n) { result.holds(m.plus(n)) }
  }

  proof adds_nothing(self, other)
  if @roundings == 0 { return other }
  if other.roundings == 0 { return self }

  shape = @shape_of_sum(other, weights())
  Margin { shape, roundings: min(max(@roundings, other.roundings) + 1, max_roundings) }
}

fn Margin.shape_of_sum(self, other: Margin, weights: Weights) -> Matrix {
  require other.dimension() == @dimension()

  claim every m: Vector, n: Vector {
    if @holds(m) and other.holds(n) { encloses(result, m.plus(n)) }
  }

  total = @stretched_shape(weights.first).plus(other.stretched_shape(weights.second))
  proof total_encloses(self, other, weights, total)
  covering(total)
}

// Returns a shape whose numbers have this many digits, and which holds this margin. The entries off
// the diagonal round to the nearest, and the diagonal is raised to make up for that.
pub fn Margin.rounded_shape(self, digits: Digits) -> List<List<F64>> {
  claim every m: Vector {
    if @holds(m) { is_in_shape(m, result) }
  }

  shape = @shape
  radii = List.filled_by(shape.height, i => approx.sqrt_bound(shape.at(i, i)))
  last_digit = F64(10).powi(-digits)
  near = Matrix.filled_by(shape.height, shape.height, (i, j) => {
    entry = shape.at(i, j)
    is_under_last_digit = entry.value.abs() <= last_digit * radii[i] * radii[j]
    value = if i == j or is_under_last_digit { 0.0 } else { decimals.nearest(entry.value, digits) }
    entry.moved_to(value)
  })

  prove every q: Linear {
    if shape.holds(q) { near.holds(q) }
  }

  covered = covering(near)
  rows = List.filled_by(shape.height, i => List.filled_by(shape.height, j => {
    entry = covered.at(i, j)
    if i == j { decimals.at_least(entry.magnitude(), digits) } else { entry.value }
  }))

  prove every q: Linear {
    if covered.holds(q) { is_under(q, rows) }
  } by {
    prove every i in 0..rows.size, j in 0..rows.size { fits(rows[i][j], i == j, q.at(i, j)) } by {
      if i != j { exact_stands_for(rows[i][j], q.at(i, j)) }
    }
  }

  rows
}

fn Margin.stretched_shape(self, weight: F64) -> Matrix {
  @shape.scaled(approx.round_up(weight * weight))
}

// Returns an exact symmetric matrix whose ellipsoid holds that of any symmetric matrix within these
// errors. They're moved to the diagonal, by 2xy <= x²t + y²/t. The t comes from the diagonal's own
// errors. Taken from its values, an entry that has canceled to nothing would inflate all the
// others.
fn covering(shape: Matrix) -> Matrix {
  require shape.height == shape.width

  claim every i in 0..shape.height, j in 0..shape.height {
    i == j or identical(result.entry(i, j), exact(lower_entry(shape, i, j).value))
  }

  claim every q: Linear {
    if shape.holds(q) and q.is_symmetric() { is_covered(q, result) }
  }

  claim every m: Vector {
    if encloses(shape, m) { encloses(result, m) }
  } by {
    cover_encloses(shape, result, m)
  }

  scales = List.filled_by(shape.height, i => error_scale(shape.at(i, i)))
  inverse_scales = scales.map(scale => exact(approx.round_up(1.0 / scale)))
  diagonal = List.filled_by(shape.height, i => raised_entry(shape, i, scales[i], inverse_scales))
  covered = Matrix.filled_by(shape.height, shape.height, (i, j) => {
    exact(if i == j { diagonal[i] } else { symmetric_entry(shape, i, j).value })
  })

  proof covers(shape, scales, inverse_scales, diagonal, covered)
  covered
}

fn error_scale(entry: Approx) -> F64 { approx.sqrt_bound(exact(entry.error)) }

// Returns a diagonal entry, with the errors of its row added to it.
fn raised_entry(shape: Matrix, i: Int, scale: F64, inverse_scales: [Approx]) -> F64 {
  require shape.height == shape.width, inverse_scales.size == shape.height, 0 <= i < shape.height

  claim is_raised(shape, i, scale, inverse_scales, result)

  errors = List.filled_by(shape.height, k => exact(symmetric_entry(shape, i, k).error))
  raised =
    exact(shape.at(i, i).value).plus(approx.dot(errors, inverse_scales).times(exact(scale))).upper()
  proof errors_raise(shape, i, scale, inverse_scales, errors, raised)
  raised
}

fn symmetric_entry(shape: Matrix, i: Int, j: Int) -> Approx { shape.at(max(i, j), min(i, j)) }
