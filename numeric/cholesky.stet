// Square roots of shape matrices, by Cholesky's method with pivoting. This only proposes an
// answer, whose error the caller then bounds.

// A caller's own arithmetic can leave a shape this far from symmetric or semidefinite, as a
// fraction of the entries on its diagonal.
const tolerance = 1e-12

data Factored { columns: List<List<F64>>, remainder: List<List<F64>> }

// Returns vectors whose outer products add up to about the shape, one for each dimension of its
// range. Returns none unless it's symmetric and positive semidefinite.
pub fn columns(shape: [List<F64>]) -> List<List<F64>>? {
  require shape.all(row => row.size == shape.size)

  // A negative entry gives NaN here, which fails the test below.
  scales = List.filled_by(shape.size, i => shape[i][i].sqrt())

  // The method's rounding, and the caller's bound on it, are within this fraction of the diagonal.
  rounding = 2.0 * F64(shape.size) * (F64(shape.size) + 2.0) * F64.epsilon()

  found = factor(shape, 0.0, rounding)
  for i, row in found.remainder {
    for j, left in row {
      limit = (tolerance + rounding) * scales[i] * scales[j]
      if not (left.abs() <= limit and shape[i][j].is_near(shape[j][i], limit)) { return none }
    }
  }

  // Padding the diagonal makes the rounding fall outward, but would thicken a flat shape.
  is_flat = found.columns.size < scales.count(scale => scale > 0.0)
  if is_flat { found.columns } else { factor(shape, rounding, 0.0).columns }
}

// Enlarges the diagonal by the fraction `padding`, and then takes out columns until no more than
// the fraction `floor` of each diagonal entry remains. It only reads the lower triangle.
fn factor(shape: [List<F64>], padding: F64, floor: F64) -> Factored {
  var columns = List<List<F64>>()
  var remainder =
    List.filled_by(shape.size, i => List.filled_by(shape.size, j => shape[max(i, j)][min(i, j)]))
  for i in 0..shape.size { remainder[i][i] *= 1.0 + padding }

  var waiting = List.filled_by(shape.size, i => i).filter(i => shape[i][i] > 0.0)
  for _ in 0..shape.size {
    at = waiting.find_max_by(i => remainder[i][i] / shape[i][i]) else break
    pivot = waiting[at]
    if remainder[pivot][pivot] <= floor * shape[pivot][pivot] { break }

    root = remainder[pivot][pivot].sqrt()
    var column = List.filled(shape.size, 0.0)
    for i in waiting { column[i] = remainder[i][pivot] / root }
    for i in waiting {
      for j in waiting { remainder[i][j] -= column[i] * column[j] }
    }

    _ = waiting.remove(at)
    columns.push(column)
  }

  Factored { columns, remainder }
}
