// Why a Matrix's bounds on lengths hold.
part of matrix

import ../../exact/floats { is_number, real }
import ../../exact/lengths { length_within }
import ../../exact/reals { compare }
import ../approx { dot_is_bounded, is_near_value }

proof fn rows_bound(a: Linear, u: Vector, limits: [F64]) {
  require u.size() == a.width, u.is_in_ball(), limits.size == a.height()
  require every i in 0..limits.size { bounds_root(limits[i], a.row(i).dot(a.row(i))) }
  claim bound_each(limits, a.apply(u))

  prove every i in 0..limits.size { approx.bounds(limits[i], a.apply(u).at(i).abs()) } by {
    dot_is_bounded(limits[i], a.row(i), u)
  }
}

proof fn errors_cover(matrix: Matrix, a: Linear, i: Int, limit: F64) {
  spec off = matrix.rounding(a).row(i)
  spec errors = Vector.filled_by(matrix.width, j => real_or(matrix.entry(i, j).error, off.at(j)))

  require matrix.holds(a), 0 <= i < matrix.height, bounds_root(limit, errors.squared())

  claim bounds_root(limit, off.squared())

  prove every j in 0..matrix.width { off.at(j).abs().is_at_most(errors.at(j).abs()) } by {
    unfold matrix.holds(a)
    is_near_value(matrix.entry(i, j), a.at(i, j))
    compare(off.at(j).abs(), errors.at(j).abs())
  }

  length_within(off, errors)
  compare(off.squared(), real(limit).squared())
}
