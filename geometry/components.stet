// Coordinates in which two ellipsoids both have their axes along the coordinates. There, the size
// of any weighted combination of the two takes one term for each coordinate, so searching is cheap.
//
// This is a generalized singular value decomposition, in plain floats. It only proposes answers.
import math
import ../numeric/matrix { Matrix }
import ../numeric/rows { Products }

// One of those coordinates, which is a point's dot product with `direction`.
pub data Component {
  direction: List<F64>,

  // The coordinate of each of the two ellipsoids' axes, and the sums of their squares.
  first: List<F64>,
  second: List<F64>,
  first_square: F64,
  second_square: F64,

  // How much of the coordinate rounding alone could explain.
  noise: F64,
}

// Takes two matrices of axes, and the noise in each of their rows. Different components' `first`
// are orthogonal, and so are their `second`, apart from components in which both are flat.
pub fn decompose(first: Matrix, second: Matrix, noise: [F64]) -> List<Component> {
  require second.height == first.height, noise.size == first.height

  split = first.width
  width = first.width + second.width
  recorded = first.beside(second).beside(Matrix.identity(first.height)).values()
  var found = rows.orthonormalize(recorded, width, noise)
  rows.rotate_apart(edit found.basis, (x, y) => skew(x[..width], y[..width], split))

  (found.basis + found.dependent).map(row => Component {
    direction: row[width..],
    first: row[..split],
    second: row[split..width],
    first_square: math.dot(row[..split], row[..split]),
    second_square: math.dot(row[split..width], row[split..width]),
    noise: math.dot(row[width..].map(x => x.abs()), noise),
  })
}

// Returns the square of the two ellipsoids' joint radius, for the squares of their weights.
pub fn Component.spread(self, first_scale: F64, second_scale: F64) -> F64 {
  first_scale * @first_square + second_scale * @second_square
}

pub fn Component.is_flat(self) -> Bool { @spread(1.0, 1.0) <= @noise * @noise }

// Sets the thinner ellipsoid's side to 0, if it's no more than noise. The second has noise of its
// own, since the first's margin can't explain its width.
pub fn Component.without_noise(take self, second_noise: [F64]) -> Component {
  if @first_square < @second_square {
    if @first_square > @noise * @noise { return self }
    Component { ..self, first: List.filled(@first.size, 0.0), first_square: 0.0 }
  } else {
    noise = math.dot(@direction.map(x => x.abs()), second_noise)
    if @second_square > noise * noise { return self }
    Component { ..self, second: List.filled(@second.size, 0.0), second_square: 0.0 }
  }
}

// The two rows are orthonormal, so a rotation that makes their first parts orthogonal does the same
// for their second parts. The shorter parts give the more accurate angle.
fn skew(x: [F64], y: [F64], split: Size) -> Products? {
  first = Products.of(x[..split], y[..split])
  second = Products.of(x[split..], y[split..])
  shorter = if first.xx + first.yy < second.xx + second.yy { first } else { second }
  if shorter.xy.abs() <= F64.epsilon() * (shorter.xx + shorter.yy).sqrt() { return none }
  shorter
}
