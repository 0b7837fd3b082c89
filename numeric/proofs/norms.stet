// Why a Matrix's bounds on lengths hold.
part of matrix

import ../../exact/floats { is_number, reals_keep_order }
import ../../exact/forms { stretch_within }
import ../../exact/order { product_within, square_sign }
import ../../exact/lengths { dot_order, length_within }
import ../../exact/reals { compare }
import ../approx { dot_is_bounded }

proof fn rows_bound(a: Linear, u: Vector, limits: [F64]) {
  require u.size() == a.width, u.is_in_ball(), limits.size == a.height()
  require every i in 0..limits.size { bounds_root(limits[i], a.row(i).dot(a.row(i))) }
  claim bound_each(limits, a.apply(u))

  prove every i in 0..limits.size { approx.bounds(limits[i], a.apply(u).at(i).abs()) } by {
    dot_is_bounded(limits[i], a.row(i), u)
  }
}

proof fn errors_cover(matrix: Matrix, a: Linear, i: Int, limit: F64) {
  spec off = matrix.rounding(a).row(i)
  spec errors = Vector.filled_by(matrix.width, j => real_or(matrix.entry(i, j).error, off.at(j)))

  require matrix.holds(a), 0 <= i < matrix.height, bounds_root(limit, errors.squared())

  claim bounds_root(limit, off.squared())

  prove every j in 0..matrix.width { off.at(j).abs().is_at_most(errors.at(j).abs()) } by {
    compare(off.at(j).abs(), errors.at(j).abs())
  }

  length_within(off, errors)
}

proof fn magnitudes_cover(matrix: Matrix, a: Linear, i: Int, limit: F64) {
  spec (sizes, ones) = (a.abs().row(i), Vector.filled(matrix.width, one()))
  spec magnitudes =
    Vector.filled_by(matrix.width, j => real_or(matrix.entry(i, j).magnitude(), sizes.at(j)))

  require matrix.holds(a), 0 <= i < matrix.height, bounds_root(limit, magnitudes.dot(ones))

  claim bounds_root(limit, sizes.dot(ones))

  prove every j in 0..matrix.width {
    sizes.at(j).times(ones.at(j)).is_at_most(magnitudes.at(j).times(ones.at(j)))
  } by {
    compare(sizes.at(j).times(one()), magnitudes.at(j).times(one()))
  }

  dot_order(sizes, ones, magnitudes, ones)
}

proof fn largest_bounds_stretch(matrix: Matrix, roots: [F64], largest: F64) {
  spec ones = Vector.filled(matrix.height, one())

  require roots.size == matrix.height, not (largest < 0.0)
  require if largest.is_finite() {
    every root in roots { 0.0 <= root <= largest }
  }

  require every a: Linear {
    if matrix.holds(a) {
      every i in 0..roots.size {
        bounds_root(roots[i], a.times_transposed(a).abs().row(i).dot(ones))
      }
    }
  }

  claim every a: Linear, u: Vector {
    if matrix.holds(a) and u.size() == matrix.width and u.is_in_ball() {
      bounds_root(largest, a.apply(u).squared())
    }
  } by {
    if is_number(largest) {
      prove every i in 0..roots.size {
        a.times_transposed(a).abs().row(i).dot(ones).is_at_most(real(largest).squared())
      } by {
        larger_bounds_root(roots[i], largest, a.times_transposed(a).abs().row(i).dot(ones))
      }

      reals_of_constants()
      reals_keep_order(0.0, largest)
      square_sign(real(largest))
      stretch_within(a, u, real(largest).squared())
    }
  }
}

proof fn larger_bounds_root(root: F64, larger: F64, square: Real) {
  require bounds_root(root, square), is_number(larger), 0.0 <= root <= larger
  claim square.is_at_most(real(larger).squared())

  reals_keep_order(root, larger)
  product_within(real(root), real(root), real(larger), real(larger))
  compare(square, real(larger).squared())
}
