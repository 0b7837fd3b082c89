// Square roots of shape matrices, by Cholesky's method with pivoting. This only proposes an
// answer, whose error the caller then bounds.

// A caller's own arithmetic can leave a shape this far from symmetric or semidefinite, as a
// fraction of the entries on its diagonal.
const tolerance = 1e-12

// A smaller square may have underflowed, while the other entries in its row didn't.
const least_square = 1e-300

data Factored { columns: List<List<F64>>, remainder: List<List<F64>> }

// Lists of vectors whose outer products add up to about a shape.
pub data Roots {
  // This is for the shape with its diagonal padded, so that errors fall outward.
  padded: List<List<F64>>,

  // That thickens a singular shape, so it also has a root with fewer vectors.
  flat: List<List<F64>>?,
}

// Returns none unless the shape is symmetric and positive semidefinite.
pub fn roots(given: [List<F64>]) -> Roots? {
  require given.all(row => row.size == given.size)

  var shape = copy given
  for i, edit row in shape { row[i] += least_square }

  // The method's rounding, and the caller's bound on it, are within this fraction of the diagonal.
  rounding = 2.0 * F64(shape.size) * (F64(shape.size) + 2.0) * F64.epsilon()
  allowance = tolerance + rounding
  if not is_small(shape, allowance, (i, j) => shape[i][j] - shape[j][i]) { return none }

  // A small pivot magnifies the caller's errors, so a large remainder doesn't rule a shape out.
  found = factor(shape, 0.0, rounding)
  if not is_small(shape, allowance, (i, j) => found.remainder[i][j]) {
    return Roots { padded: try padded_root(shape, [allowance]), flat: none }
  }

  // The last padding covers a remainder whose entries are all at their limit.
  Roots {
    padded: try padded_root(shape, [rounding, allowance, allowance * F64(shape.size + 1)]),
    flat: if found.columns.size < shape.size { found.columns } else { none },
  }
}

// Uses the first of the paddings that makes the shape definite.
fn padded_root(shape: [List<F64>], paddings: [F64]) -> List<List<F64>>? {
  for padding in paddings {
    found = factor(shape, padding, 0.0)
    if found.columns.size == shape.size { return found.columns }
  }

  none
}

// Whether every entry is within this fraction of the shape's diagonal. None is if that's negative.
fn is_small(shape: [List<F64>], fraction: F64, entry: fn(Int, Int) -> F64) -> Bool {
  scales = List.filled_by(shape.size, i => shape[i][i].sqrt())
  every i in 0..shape.size, j in 0..shape.size {
    entry(i, j).abs() <= fraction * scales[i] * scales[j]
  }
}

// Enlarges the diagonal by the fraction `padding`, and then takes out columns until no more than
// the fraction `floor` of each diagonal entry remains. It only reads the lower triangle.
fn factor(shape: [List<F64>], padding: F64, floor: F64) -> Factored {
  var columns = List<List<F64>>()
  var remainder =
    List.filled_by(shape.size, i => List.filled_by(shape.size, j => shape[max(i, j)][min(i, j)]))
  for i in 0..shape.size { remainder[i][i] *= 1.0 + padding }

  var waiting = List.filled_by(shape.size, i => i)
  for _ in 0..shape.size {
    at = waiting.find_max_by(i => remainder[i][i] / shape[i][i]) else break
    pivot = waiting[at]
    if not (remainder[pivot][pivot] > floor * shape[pivot][pivot]) { break }

    root = remainder[pivot][pivot].sqrt()
    var column = List.filled(shape.size, 0.0)
    for i in waiting { column[i] = remainder[i][pivot] / root }
    for i in waiting {
      for j in waiting { remainder[i][j] -= column[i] * column[j] }
    }

    _ = waiting.remove(at)
    columns.push(column)
  }

  Factored { columns, remainder }
}
