// Square roots of shape matrices, by Cholesky's method with pivoting. This only proposes an
// answer, whose error the caller then bounds.

// A caller's own arithmetic can leave a shape this far from symmetric or semidefinite, as a
// fraction of the entries on its diagonal.
const tolerance = 1e-12

// A smaller square may have underflowed, while the other entries in its row didn't.
const least_square = 1e-300

data Factored { columns: List<List<F64>>, remainder: List<List<F64>> }

// Returns vectors whose outer products add up to about the shape. Returns none unless it's
// symmetric and positive semidefinite.
pub fn columns(given: [List<F64>]) -> List<List<F64>>? {
  require given.all(row => row.size == given.size)

  var shape = copy given
  for i, edit row in shape { row[i] += least_square }

  // The method's rounding, and the caller's bound on it, are within this fraction of the diagonal.
  rounding = 2.0 * F64(shape.size) * (F64(shape.size) + 2.0) * F64.epsilon()
  allowance = tolerance + rounding
  if not is_small(shape, allowance, (i, j) => shape[i][j] - shape[j][i]) { return none }

  found = factor(shape, 0.0, rounding)
  if is_small(shape, allowance, (i, j) => found.remainder[i][j]) {
    // Padding the diagonal makes the rounding fall outward, but would thicken a flat shape.
    is_flat = found.columns.size < shape.size
    return if is_flat { found.columns } else { factor(shape, rounding, 0.0).columns }
  }

  // A small pivot magnifies the caller's errors, so a large remainder doesn't settle it. The shape
  // is within the tolerance if that much padding makes it definite.
  padded = factor(shape, allowance, 0.0).columns
  if padded.size == shape.size { padded } else { none }
}

// Whether every entry is within this fraction of the shape's diagonal. None is if that's negative.
fn is_small(shape: [List<F64>], fraction: F64, entry: fn(Int, Int) -> F64) -> Bool {
  scales = List.filled_by(shape.size, i => shape[i][i].sqrt())
  every i in 0..shape.size, j in 0..shape.size {
    entry(i, j).abs() <= fraction * scales[i] * scales[j]
  }
}

// Enlarges the diagonal by the fraction `padding`, and then takes out columns until no more than
// the fraction `floor` of each diagonal entry remains. It only reads the lower triangle.
fn factor(shape: [List<F64>], padding: F64, floor: F64) -> Factored {
  var columns = List<List<F64>>()
  var remainder =
    List.filled_by(shape.size, i => List.filled_by(shape.size, j => shape[max(i, j)][min(i, j)]))
  for i in 0..shape.size { remainder[i][i] *= 1.0 + padding }

  var waiting = List.filled_by(shape.size, i => i)
  for _ in 0..shape.size {
    at = waiting.find_max_by(i => remainder[i][i] / shape[i][i]) else break
    pivot = waiting[at]
    if not (remainder[pivot][pivot] > floor * shape[pivot][pivot]) { break }

    root = remainder[pivot][pivot].sqrt()
    var column = List.filled(shape.size, 0.0)
    for i in waiting { column[i] = remainder[i][pivot] / root }
    for i in waiting {
      for j in waiting { remainder[i][j] -= column[i] * column[j] }
    }

    _ = waiting.remove(at)
    columns.push(column)
  }

  Factored { columns, remainder }
}
