// The family of enclosing ellipsoids that every operation chooses from.
//
// If u and v are in unit balls, and 1/a² + 1/b² <= 1, then the vector that joins u/a and v/b is in
// a unit ball too. So two ellipsoids, stretched by a and b, can be treated as one. Every such pair
// of weights gives a true enclosure, and the choice only decides how tight it is.
import ../numeric/approx { exact }
import ../numeric/matrix { Matrix }

pub type Weights { pub readonly first: F64, pub readonly second: F64 }

// Returns the weights for which a² = 1 + ratio and b² = 1 + 1/ratio. The ratio has to be positive.
pub fn Weights.of_ratio(ratio: F64) -> Weights {
  Weights {
    first: approx.sqrt_bound(exact(1.0).plus(exact(ratio))),
    second: approx.sqrt_bound(exact(1.0).plus(exact(approx.round_up(1.0 / ratio)))),
  }
}

// Returns the weights for which `join` has the least sum of squares.
pub fn Weights.for_least_trace(first: Matrix, second: Matrix) -> Weights {
  Weights.of_ratio(size_bound(second) / size_bound(first))
}

// This is never 0, so that the ratio of two is a number.
fn size_bound(matrix: Matrix) -> F64 { approx.sqrt_bound(exact(matrix.sum_of_squares())) }

// Returns the weighted columns of both matrices, side by side.
pub fn Weights.join(self, first: Matrix, second: Matrix) -> Matrix {
  require first.height == second.height

  first.scaled(@first).beside(second.scaled(@second))
}
