// Matrices of Reals, and how each way of combining them acts on a vector.
import ./reals { Real, one, times_commutes, zero }
import ./vectors {
  Vector, dot_along, dot_commutes, dot_of_difference, dot_of_joined, dot_of_scaled, dot_of_sum,
  dot_of_zero, negation_scales, partial_dot, vectors_equal,
}

pub spec type Linear { rows: List<Vector>, pub readonly width: Int } where width >= 0

pub spec fn Linear.height(self) -> Int { @rows.size }

pub spec fn Linear.at(self, i: Int, j: Int) -> Real {
  opaque

  if 0 <= i < @rows.size { @rows[i].at(j) } else { zero() }
}

pub spec fn Linear.filled_by(height: Int, width: Int, entry: fn(Int, Int) -> Real) -> Linear {
  require height >= 0, width >= 0
  claim result.height() == height and result.width == width
  claim every i in 0..height, j in 0..width { result.at(i, j) == entry(i, j) }

  Linear { rows: range_list(0, height).map(i => Vector.filled_by(width, j => entry(i, j))), width }
}

pub spec fn Linear.of(rows: [List<F64>], width: Size) -> Linear {
  opaque

  claim result.height() == rows.size and result.width == width
  claim every i in 0..rows.size, j in 0..width { result.at(i, j) == Vector.of(rows[i]).at(j) }

  Linear { rows: rows.map(row => Vector.of(row)), width }
}

pub spec fn Linear.diagonal(entries: Vector) -> Linear {
  opaque

  claim result.height() == entries.size() and result.width == entries.size()
  claim every i in 0..entries.size(), j in 0..entries.size() {
    result.at(i, j) == if i == j { entries.at(i) } else { zero() }
  }

  Linear.filled_by(entries.size(), entries.size(), (i, j) => if i == j {
    entries.at(i)
  } else {
    zero()
  })
}

pub spec fn Linear.identity(size: Int) -> Linear { Linear.diagonal(Vector.filled(size, one())) }

pub spec fn Linear.row(self, i: Int) -> Vector {
  opaque

  claim result.size() == @width and every j in 0..@width { result.at(j) == @at(i, j) }

  Vector.filled_by(@width, j => @at(i, j))
}

pub spec fn Linear.transposed(self) -> Linear {
  opaque

  claim result.height() == @width and result.width == @height()
  claim every i in 0..@width, j in 0..@height() { result.at(i, j) == @at(j, i) }

  Linear.filled_by(@width, @height(), (i, j) => @at(j, i))
}

pub spec fn Linear.plus(self, other: Linear) -> Linear {
  opaque

  claim result.height() == @height() and result.width == @width
  claim every i in 0..@height(), j in 0..@width {
    result.at(i, j) == @at(i, j).plus(other.at(i, j))
  }

  Linear.filled_by(@height(), @width, (i, j) => @at(i, j).plus(other.at(i, j)))
}

pub spec fn Linear.minus(self, other: Linear) -> Linear {
  opaque

  claim result.height() == @height() and result.width == @width
  claim every i in 0..@height(), j in 0..@width {
    result.at(i, j) == @at(i, j).minus(other.at(i, j))
  }

  Linear.filled_by(@height(), @width, (i, j) => @at(i, j).minus(other.at(i, j)))
}

pub spec fn Linear.scaled(self, factor: Real) -> Linear {
  opaque

  claim result.height() == @height() and result.width == @width
  claim every i in 0..@height(), j in 0..@width { result.at(i, j) == @at(i, j).times(factor) }

  Linear.filled_by(@height(), @width, (i, j) => @at(i, j).times(factor))
}

pub spec fn Linear.beside(self, other: Linear) -> Linear {
  opaque

  claim result.height() == @height() and result.width == @width + other.width
  claim every i in 0..@height(), j in 0..result.width {
    result.at(i, j) == if j < @width { @at(i, j) } else { other.at(i, j - @width) }
  }

  Linear.filled_by(@height(), @width + other.width, (i, j) => if j < @width {
    @at(i, j)
  } else {
    other.at(i, j - @width)
  })
}

pub spec fn Linear.times_transposed(self, other: Linear) -> Linear {
  opaque

  claim result.height() == @height() and result.width == other.height()
  claim every i in 0..@height(), j in 0..other.height() {
    result.at(i, j) == @row(i).dot(other.row(j))
  }

  Linear.filled_by(@height(), other.height(), (i, j) => @row(i).dot(other.row(j)))
}

pub spec fn Linear.times(self, other: Linear) -> Linear { @times_transposed(other.transposed()) }

pub spec fn Linear.apply(self, x: Vector) -> Vector {
  opaque

  claim result.size() == @height() and every i in 0..@height() { result.at(i) == @row(i).dot(x) }

  Vector.filled_by(@height(), i => @row(i).dot(x))
}

pub spec fn Linear.is_symmetric(self) -> Bool {
  @height() == @width and every i in 0..@width, j in 0..@width { @at(i, j) == @at(j, i) }
}

// The symmetric matrix with the same lower triangle.
pub spec fn Linear.mirrored(self) -> Linear {
  opaque

  claim result.height() == @height() and result.width == @height()
  claim every i in 0..@height(), j in 0..@height() { result.at(i, j) == @at(max(i, j), min(i, j)) }

  Linear.filled_by(@height(), @height(), (i, j) => @at(max(i, j), min(i, j)))
}

pub spec fn Linear.form(self, h: Vector) -> Real { h.dot(@apply(h)) }

pub spec fn Linear.abs(self) -> Linear {
  opaque

  claim result.height() == @height() and result.width == @width
  claim every i in 0..@height(), j in 0..@width { result.at(i, j) == @at(i, j).abs() }

  Linear.filled_by(@height(), @width, (i, j) => @at(i, j).abs())
}

// A matrix acts linearly

pub proof fn applies_to_sum(matrix: Linear, x: Vector, y: Vector) {
  require x.size() == matrix.width
  claim matrix.apply(x.plus(y)) == matrix.apply(x).plus(matrix.apply(y))

  prove every i in 0..matrix.height() {
    matrix.apply(x.plus(y)).at(i) == matrix.apply(x).plus(matrix.apply(y)).at(i)
  } by {
    dot_of_sum(matrix.row(i), x, y)
  }
}

pub proof fn applies_to_difference(matrix: Linear, x: Vector, y: Vector) {
  require x.size() == matrix.width
  claim matrix.apply(x.minus(y)) == matrix.apply(x).minus(matrix.apply(y))

  prove every i in 0..matrix.height() {
    matrix.apply(x.minus(y)).at(i) == matrix.apply(x).minus(matrix.apply(y)).at(i)
  } by {
    dot_of_difference(matrix.row(i), x, y)
  }
}

pub proof fn applies_to_zero(matrix: Linear) {
  spec image = matrix.apply(Vector.filled(matrix.width, zero()))
  claim image == Vector.filled(matrix.height(), zero())

  prove every i in 0..matrix.height() { image.at(i) == zero() } by { dot_of_zero(matrix.row(i)) }
}

// A matrix moves to the other side of a dot product as its transpose.
pub proof fn moves_across(matrix: Linear, h: Vector, x: Vector) {
  require h.size() == matrix.height(), x.size() == matrix.width
  claim h.dot(matrix.apply(x)) == matrix.transposed().apply(h).dot(x)

  first_rows_move(matrix, h, x, h.size())

  vectors_equal(combination(matrix, h, h.size()), matrix.transposed().apply(h))
  dot_commutes(x, matrix.transposed().apply(h))
}

// The sum of the first n rows, each times its weight.
spec fn combination(matrix: Linear, weights: Vector, n: Int) -> Vector {
  opaque

  claim result.size() == matrix.width
  claim every j in 0..matrix.width {
    result.at(j) == partial_dot(matrix.transposed().row(j), weights, n)
  }

  Vector.filled_by(matrix.width, j => partial_dot(matrix.transposed().row(j), weights, n))
}

proof fn first_rows_move(matrix: Linear, h: Vector, x: Vector, n: Int) {
  require x.size() == matrix.width, 0 <= n <= matrix.height()
  claim partial_dot(h, matrix.apply(x), n) == x.dot(combination(matrix, h, n))

  if n == 0 {
    vectors_equal(combination(matrix, h, 0), Vector.filled(x.size(), zero()))
    dot_of_zero(x)
  } else {
    (earlier, row, weight) = (combination(matrix, h, n - 1), matrix.row(n - 1), h.at(n - 1))
    first_rows_move(matrix, h, x, n - 1)
    vectors_equal(combination(matrix, h, n), earlier.plus(row.scaled(weight)))
    dot_of_sum(x, earlier, row.scaled(weight))
    dot_of_scaled(x, row, weight)
    dot_commutes(x, row)
    times_commutes(weight, row.dot(x))
  }
}

// How combined matrices act

pub proof fn acts_alike(first: Linear, second: Linear, x: Vector) {
  require first.height() == second.height(), first.width == second.width
  require every i in 0..first.height(), j in 0..first.width { first.at(i, j) == second.at(i, j) }
  claim first.apply(x) == second.apply(x)

  prove every i in 0..first.height() { first.apply(x).at(i) == second.apply(x).at(i) } by {
    vectors_equal(first.row(i), second.row(i))
  }
}

pub proof fn transposed_product_acts(first: Linear, second: Linear, x: Vector) {
  spec product = first.times_transposed(second)

  require first.width == second.width, x.size() == second.height()

  claim product.apply(x) == first.apply(second.transposed().apply(x))

  inner = second.transposed().apply(x)
  prove every i in 0..first.height() { product.apply(x).at(i) == first.apply(inner).at(i) } by {
    row = first.row(i)
    prove every j in 0..x.size() { product.row(i).at(j) == second.apply(row).at(j) } by {
      dot_commutes(row, second.row(j))
    }

    moves_across(second, x, row)
  }
}

pub proof fn product_acts(first: Linear, second: Linear, x: Vector) {
  require first.width == second.height(), x.size() == second.width
  claim first.times(second).apply(x) == first.apply(second.apply(x))

  transposed_product_acts(first, second.transposed(), x)
  acts_alike(second.transposed().transposed(), second, x)
}

pub proof fn sum_acts(first: Linear, second: Linear, x: Vector) {
  require second.height() == first.height(), second.width == first.width, x.size() == first.width
  claim first.plus(second).apply(x) == first.apply(x).plus(second.apply(x))

  prove every i in 0..first.height() {
    first.plus(second).apply(x).at(i) == first.apply(x).plus(second.apply(x)).at(i)
  } by {
    vectors_equal(first.plus(second).row(i), first.row(i).plus(second.row(i)))
    dot_of_sum(x, first.row(i), second.row(i))
    dot_commutes(x, first.plus(second).row(i))
  }
}

pub proof fn difference_acts(first: Linear, second: Linear, x: Vector) {
  require second.height() == first.height(), second.width == first.width, x.size() == first.width
  claim first.minus(second).apply(x) == first.apply(x).minus(second.apply(x))

  prove every i in 0..first.height() {
    first.minus(second).apply(x).at(i) == first.apply(x).minus(second.apply(x)).at(i)
  } by {
    vectors_equal(first.minus(second).row(i), first.row(i).minus(second.row(i)))
    dot_of_difference(x, first.row(i), second.row(i))
    dot_commutes(x, first.minus(second).row(i))
  }
}

pub proof fn scaled_acts(matrix: Linear, factor: Real, x: Vector) {
  spec image = matrix.scaled(factor).apply(x)

  require x.size() == matrix.width

  claim image == matrix.apply(x).scaled(factor) and image == matrix.apply(x.scaled(factor))

  prove every i in 0..matrix.height() {
    image.at(i) == matrix.apply(x).at(i).times(factor)
      and image.at(i) == matrix.apply(x.scaled(factor)).at(i)
  } by {
    vectors_equal(matrix.scaled(factor).row(i), matrix.row(i).scaled(factor))
    dot_of_scaled(x, matrix.row(i), factor)
    dot_of_scaled(matrix.row(i), x, factor)
  }
}

pub proof fn applies_to_negation(matrix: Linear, x: Vector) {
  require x.size() == matrix.width
  claim matrix.apply(x.negated()) == matrix.apply(x).negated()

  negation_scales(x)
  scaled_acts(matrix, one().negated(), x)
}

pub proof fn beside_acts(left: Linear, right: Linear, x: Vector, y: Vector) {
  spec image = left.beside(right).apply(x.joined(y))

  require left.height() == right.height(), x.size() == left.width, y.size() == right.width

  claim image == left.apply(x).plus(right.apply(y))

  prove every i in 0..left.height() { image.at(i) == left.apply(x).plus(right.apply(y)).at(i) } by {
    vectors_equal(left.beside(right).row(i), left.row(i).joined(right.row(i)))
    dot_of_joined(left.row(i), right.row(i), x, y)
  }
}

pub proof fn diagonal_acts(entries: Vector, x: Vector) {
  require x.size() == entries.size()
  claim every i in 0..x.size() {
    Linear.diagonal(entries).apply(x).at(i) == x.at(i).times(entries.at(i))
  } by {
    vectors_equal(Linear.diagonal(entries).row(i), Vector.along(x.size(), i, entries.at(i)))
    dot_along(x, i, entries.at(i))
  }
}

pub proof fn identity_acts(x: Vector) {
  claim Linear.identity(x.size()).apply(x) == x

  diagonal_acts(Vector.filled(x.size(), one()), x)
  prove every i in 0..x.size() { Linear.identity(x.size()).apply(x).at(i) == x.at(i) }
}
