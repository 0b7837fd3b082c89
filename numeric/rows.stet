// Factorizations in plain floats. These only propose answers, whose errors the caller then bounds,
// so an inaccuracy here can loosen a result but can't make it wrong.
import math

pub data Orthonormalized {
  basis: List<List<F64>>,

  // What's left of each row that the basis already spans, to within that row's noise.
  dependent: List<List<F64>>,
}

// Finds an orthonormal basis for the rows' first `width` columns, by Gram-Schmidt with pivoting.
// Any further columns go through the same steps, and so can record them. A row's remainder is
// ignored if it's no longer than its `noise`, which has to be positive.
pub fn orthonormalize(take rows: List<List<F64>>, width: Size, noise: [F64]) -> Orthonormalized {
  require noise.size == rows.size

  var rest = take rows, rest_noise = copy noise, basis = List<List<F64>>()
  for _ in 0..width {
    clearness = List.filled_by(rest.size, i => length(rest[i][..width]) / rest_noise[i])
    pivot = clearness.find_max_by(x => x) else break
    if clearness[pivot] <= 1.0 { break }

    var row = rest.remove(pivot)
    _ = rest_noise.remove(pivot)

    // One pass leaves a short remainder far from orthogonal, so this makes a second.
    for unit in basis { remove_component(edit row, unit, width) }
    row_length = length(row[..width])
    for edit x in row { x /= row_length }

    for edit other in rest { remove_component(edit other, row, width) }
    basis.push(row)
  }

  Orthonormalized { basis, dependent: rest }
}

pub fn length(vector: [F64]) -> F64 { math.dot(vector, vector).sqrt() }

pub fn scaled(vector: [F64], factor: F64) -> List<F64> { vector.map(x => x * factor) }

fn remove_component(edit row: [F64], unit: [F64], width: Size) {
  amount = math.dot(row[..width], unit[..width])
  for i, x in unit { row[i] -= amount * x }
}
