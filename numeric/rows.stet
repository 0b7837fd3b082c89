// Factorizations in plain floats. These only measure sizes, or propose answers whose errors the
// caller then bounds, so an inaccuracy here can loosen a result but can't lose a point.
import math

// Jacobi's method converges quadratically, and seldom needs more than ten sweeps.
const max_sweeps = 40

pub data Orthonormalized {
  basis: List<List<F64>>,

  // For each row of the basis, how far the row that it came from was from the earlier ones' span.
  heights: List<F64>,

  // What's left of each row that the basis already spans, to within that row's noise.
  dependent: List<List<F64>>,
}

// Finds an orthonormal basis for the rows' first `width` columns, by Gram-Schmidt with pivoting.
// Any further columns go through the same steps, and so can record them. A row's remainder is
// ignored if it's no longer than its `noise`, which has to be positive.
pub fn orthonormalize(take rows: List<List<F64>>, width: Size, noise: [F64]) -> Orthonormalized {
  require noise.size == rows.size

  claim result.basis.size + result.dependent.size == rows.size
  claim every size: Size {
    if rows.all(row => row.size == size) { result.dependent.all(row => row.size == size) }
  }

  var rest = take rows, rest_noise = copy noise
  var basis = List<List<F64>>(), heights = List<F64>()
  for _ in 0..width {
    clearness = List.filled_by(rest.size, i => length(rest[i][..width]) / rest_noise[i])
    pivot = clearness.find_max_by(x => x) else break
    if clearness[pivot] <= 1.0 { break }

    var row = rest.remove(pivot)
    _ = rest_noise.remove(pivot)

    // One pass leaves a short remainder far from orthogonal, so this makes a second.
    for unit in basis { remove_component(edit row, unit, width) }
    height = length(row[..width])
    for edit x in row { x /= height }

    for edit other in rest { remove_component(edit other, row, width) }
    basis.push(row)
    heights.push(height)
  }

  Orthonormalized { basis, heights, dependent: rest }
}

// Takes rows that are nearly orthogonal, and returns orthonormal ones, changing the first the
// least.
pub fn orthonormalize_in_order(take rows: List<List<F64>>) -> List<List<F64>> {
  var basis = List<List<F64>>()
  for edit row in rows {
    for unit in basis { remove_component(edit row, unit, row.size) }
    basis.push(scaled(row, 1.0 / length(row)))
  }

  basis
}

// Returns the logarithm of the volume of the parallelepiped that the rows span.
//
// Gram-Schmidt alone would leave rounding from a large column that swamps a small one. So Gaussian
// elimination, which clears the large entries exactly, first makes the rows well conditioned. What
// it leaves of an entry is dropped if that's within its column's `noise`.
pub fn log_volume(take rows: List<List<F64>>, noise: [F64]) -> F64 {
  var rest = take rows, cleared = List<List<F64>>(), log_pivots = 0.0
  while rest.find_max_by(row => largest_magnitude(row)) is some(at) {
    row = rest.remove(at)
    column = row.find_max_by(x => x.abs()) else return -F64.infinity()
    pivot = row[column]
    if pivot == 0.0 { return -F64.infinity() }

    for edit other in rest {
      amount = other[column] / pivot
      for i, x in row { other[i] -= amount * x }
      other[column] = 0.0
      drop_noise(edit other, noise)
    }

    log_pivots += pivot.abs().ln()
    cleared.push(row.map(x => x / pivot))
  }

  floors = List.filled(cleared.size, F64.smallest_normal())
  log_pivots + orthonormalize(cleared, noise.size, floors).heights.sum(x => x.ln())
}

// A row that's all noise is kept, since it's still an axis.
fn drop_noise(edit row: [F64], noise: [F64]) {
  clear = List.filled_by(row.size, i => if row[i].abs() > noise[i] { row[i] } else { 0.0 })
  if largest_magnitude(clear) == 0.0 { return }
  for i, x in clear { row[i] = x }
}

pub fn largest_magnitude(row: [F64]) -> F64 {
  var largest = 0.0
  for x in row {
    if x.abs() > largest { largest = x.abs() }
  }

  largest
}

// The dot products of two vectors x and y.
pub data Products { xx: F64, xy: F64, yy: F64 }

pub fn Products.of(x: [F64], y: [F64]) -> Products {
  Products { xx: math.dot(x, x), xy: math.dot(x, y), yy: math.dot(y, y) }
}

// Rotates pairs of rows until they're all orthogonal, by Jacobi's method. For two rows, `skew`
// gives the products of the parts that should be made orthogonal, or none if they already are.
pub fn rotate_apart(edit rows: [List<F64>], skew: fn([F64], [F64]) -> Products?) {
  for _ in 0..max_sweeps {
    var is_settled = true
    for j in 0..rows.size {
      for i in 0..j {
        products = skew(rows[i], rows[j]) else continue
        rows.edit_two(i, j, (x, y) => rotate(edit x, edit y, products))
        is_settled = false
      }
    }

    if is_settled { return }
  }
}

fn rotate(edit xs: [F64], edit ys: [F64], products: Products) {
  cotangent = (products.yy - products.xx) / (2.0 * products.xy)  // This is of twice the angle.
  tangent = F64(1).copysign(cotangent) / (cotangent.abs() + cotangent.hypot(1.0))
  cosine = 1.0 / tangent.hypot(1.0)
  sine = cosine * tangent
  for i in 0..xs.size {
    (xs[i], ys[i]) = (cosine * xs[i] - sine * ys[i], sine * xs[i] + cosine * ys[i])
  }
}

pub fn length(vector: [F64]) -> F64 { math.dot(vector, vector).sqrt() }

pub fn add(xs: [F64], ys: [F64]) -> List<F64> {
  require xs.size == ys.size

  List.filled_by(xs.size, i => xs[i] + ys[i])
}

pub fn scaled(vector: [F64], factor: F64) -> List<F64> { vector.map(x => x * factor) }

fn remove_component(edit row: [F64], unit: [F64], width: Size) {
  amount = math.dot(row[..width], unit[..width])
  for i, x in unit { row[i] -= amount * x }
}
