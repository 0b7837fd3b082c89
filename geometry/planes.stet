// Keeps a flat region in the plane that it was in before, for as long as only rounding moves it
// out.
//
// A conserved quantity, such as a total mass, keeps a region in one plane for a whole run. Rounding
// tilts the axes a little at each step, and the weights of later sums and cuts would magnify that
// tilt exponentially. This works in plain floats, and only proposes answers.
import math
import ../numeric/matrix { Matrix }
import ../numeric/rows
import ./noise { Noise }

// Adds to the known normals, until there's one for each dimension that the axes leave out. The
// known ones stay as they are, since finding them again would take on the axes' tilt.
pub fn completed(take known: List<List<F64>>, axes: Matrix, noise: Noise) -> List<List<F64>> {
  require noise.fresh.size == axes.height, known.size <= axes.height
  require known.all(normal => normal.size == axes.height)

  claim result.size <= axes.height and every normal in result { normal.size == axes.height }

  missing = axes.height - axes.width - known.size
  if missing <= 0 { return known }

  // A new plane is independent of the known ones if it holds a direction that crosses each of them.
  total = noise.total()
  crossings = Matrix.of_rows(known.map(normal => crossing(normal, total)), axes.height)
  span = noise.span(axes.beside(crossings.transposed()))
  recorded = span.beside(Matrix.identity(axes.height)).values()
  found = rows.orthonormalize(recorded, span.width, total).dependent
  known + found.first_items(missing).map(row => row[span.width..])
}

// Returns the normals that the axes are perpendicular to, apart from this step's rounding or a
// slight tilt that the margin explains.
pub fn still_normal(known: [List<F64>], axes: Matrix, noise: Noise) -> List<List<F64>> {
  (columns, total) = (axes.transposed().values(), noise.total())
  span = noise.span(axes).transposed().values()
  known.filter(normal => {
    is_normal(normal, columns, noise.fresh)
      or (is_normal(normal, columns, total) and is_normal(normal, span, total))
  })
}

// Whether the axes are perpendicular to the normal, to within each coordinate's noise.
fn is_normal(normal: [F64], axes: [List<F64>], noise: [F64]) -> Bool {
  tilt = rows.length(axes.map(axis => math.dot(normal, axis)))
  tilt <= math.dot(normal.map(x => x.abs()), noise)
}

// Moves an axis into the planes, mostly by changing its noisiest coordinates.
pub fn flatten(edit axis: List<F64>, normals: [List<F64>], noise: [F64]) {
  for normal in normals {
    way = crossing(normal, noise)
    tilt = math.dot(normal, axis) / math.dot(normal, way)
    for i, x in way { axis[i] -= tilt * x }
  }
}

// Returns the direction that's perpendicular to a plane, and of length 1, in units of the noise.
fn crossing(normal: [F64], noise: [F64]) -> List<F64> {
  shares = List.filled_by(noise.size, i => normal[i] * noise[i])
  total = rows.length(shares)
  List.filled_by(noise.size, i => shares[i] / total * noise[i])
}
