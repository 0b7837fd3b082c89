// What a margin's shape stands for once it's written as plain floats.
part of margin

import ../../exact/floats { equal_floats }

// Whether the vector is in a margin with this shape, or with one whose diagonal is smaller.
pub spec fn is_in_shape(m: Vector, shape: [List<F64>]) -> Bool {
  opaque

  claim if result { m.size() == shape.size }

  any q: Linear { is_under(q, shape) and is_inside(m, q) }
}

spec fn is_under(q: Linear, shape: [List<F64>]) -> Bool {
  q.height() == shape.size
    and q.width == shape.size
    and every i in 0..shape.size, j in 0..shape.size {
      j < shape[i].size and fits(shape[i][j], i == j, q.at(i, j))
    }
}

spec fn fits(float: F64, is_diagonal: Bool, x: Real) -> Bool {
  if is_diagonal { bounds(float, x.abs()) } else { stands_for(float, x) }
}

proof fn exact_stands_for(float: F64, x: Real) {
  require exact(float).holds(x)
  claim stands_for(float, x)

  reals_of_constants()
  compare(x, real(float))
}

proof fn shape_encloses(shape: [List<F64>], matrix: Matrix, m: Vector) {
  spec n = shape.size

  require matrix.height == n, matrix.width == n, every row in shape { row.size == n }
  require every i in 0..n, j in 0..n {
    identical(
      matrix.entry(i, j),
      if i == j { Approx { value: 0.0, error: shape[i][i] } } else { exact(shape[i][j]) },
    )
  }

  require is_in_shape(m, shape)

  claim encloses(matrix, m)

  reals_of_constants()
  prove every q: Linear {
    if is_under(q, shape) { matrix.holds(q) }
  } by {
    prove every i in 0..n, j in 0..n { matrix.entry(i, j).holds(q.at(i, j)) } by {
      compare(q.at(i, j).minus(zero()), q.at(i, j))
    }
  }
}

// `==` takes -0.0 for 0.0, and so do the numbers that they stand for.
pub proof fn equal_shapes_hold(first: [List<F64>], second: [List<F64>], m: Vector) {
  require first == second, is_in_shape(m, first)
  claim is_in_shape(m, second)

  prove every q: Linear {
    if is_under(q, first) { is_under(q, second) }
  } by {
    prove every i in 0..first.size, j in 0..first.size {
      j < second[i].size and fits(second[i][j], i == j, q.at(i, j))
    } by {
      equal_floats(first[i][j], second[i][j])
    }
  }
}
