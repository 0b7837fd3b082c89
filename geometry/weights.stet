// The family of enclosing ellipsoids that every operation chooses from.
//
// If u and v are in unit balls, and 1/a² + 1/b² <= 1, then the vector that joins u/a and v/b is in
// a unit ball too. So two ellipsoids, stretched by a and b, can be treated as one. Every such pair
// of weights gives a true enclosure, and the choice only decides how tight it is.
import ../numeric/approx { exact }
import ../numeric/matrix { Matrix }

pub type Weights { pub readonly first: F64, pub readonly second: F64 }

// Returns the weights for which a² = 1 + ratio and b² = 1 + 1/ratio. The ratio has to be positive.
pub fn Weights.of_ratio(ratio: F64) -> Weights {
  Weights {
    first: approx.sqrt_bound(exact(1.0).plus(exact(ratio))),
    second: approx.sqrt_bound(exact(1.0).plus(exact(approx.round_up(1.0 / ratio)))),
  }
}

// Returns the weighted columns of both matrices, side by side.
pub fn Weights.join(self, first: Matrix, second: Matrix) -> Matrix {
  require first.height == second.height

  first.scaled(@first).beside(second.scaled(@second))
}
