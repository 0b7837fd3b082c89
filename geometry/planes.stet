// Keeps a flat region in the plane that it was in before, for as long as only rounding moves it
// out.
//
// A conserved quantity, such as a total mass, keeps a region in one plane for a whole run. Rounding
// tilts the axes a little at each step, and the weights of later sums and cuts would magnify that
// tilt exponentially. This works in plain floats, and only proposes answers.
import math
import ../numeric/matrix { Matrix }
import ../numeric/rows
import ./noise { Noise }

// Returns a normal for each dimension that the axes leave out.
pub fn normals(axes: Matrix, noise: Noise) -> List<List<F64>> {
  require noise.fresh.size == axes.height

  claim result.size <= axes.height and every normal in result { normal.size == axes.height }

  span = noise.span(axes)
  recorded = span.beside(Matrix.identity(axes.height)).values()
  rows.orthonormalize(recorded, span.width, noise.total()).dependent.map(row => row[span.width..])
}

// Returns the normals that the axes are perpendicular to, apart from this step's rounding or a
// slight tilt that the margin explains.
pub fn still_normal(known: [List<F64>], axes: Matrix, noise: Noise) -> List<List<F64>> {
  (columns, total) = (axes.transposed().values(), noise.total())
  span = noise.span(axes).transposed().values()
  known.filter(normal => {
    is_normal(normal, columns, noise.fresh)
      or (is_normal(normal, columns, total) and is_normal(normal, span, total))
  })
}

// Whether the axes are perpendicular to the normal, to within each coordinate's noise.
fn is_normal(normal: [F64], axes: [List<F64>], noise: [F64]) -> Bool {
  tilt = rows.length(axes.map(axis => math.dot(normal, axis)))
  tilt <= math.dot(normal.map(x => x.abs()), noise)
}

// Moves an axis into the planes, mostly by changing its noisiest coordinates.
pub fn flatten(edit axis: List<F64>, normals: [List<F64>], noise: [F64]) {
  for normal in normals {
    shares = List.filled_by(noise.size, i => normal[i] * noise[i])
    total = rows.length(shares)
    tilt = math.dot(normal, axis) / total
    for i, share in shares { axis[i] -= tilt * (share / total) * noise[i] }
  }
}
