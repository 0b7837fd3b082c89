// Splits a point of the ellipsoid with shape R R' + D, for a positive diagonal D, into a point of
// R's ellipsoid and a point of D's. That takes the solution y of (R R' + D) y = x, which is found
// by adding one column of R at a time, as in the Sherman-Morrison formula.
import ./forms { forms_add, gram_form }
import ./lengths { divides, dot_order, length_sign }
import ./matrices {
  Linear, acts_alike, applies_to_difference, diagonal_acts, scaled_acts, sum_acts,
  transposed_product_acts,
}
import ./order { cancel_order, scale_order, square_sign }
import ./reals { Real, compare, one, product_sign, times_associates, times_commutes, zero }
import ./vectors {
  Vector, compare_vectors, dot_along, dot_commutes, dot_of_difference, dot_of_scaled, dot_of_sum,
  dot_of_zero, partial_dot, vectors_equal,
}

pub spec data Shape { root: Linear, diagonal: Vector }
  where diagonal.size() == root.height()
    and every i in 0..diagonal.size() { diagonal.at(i).is_positive() }

pub spec fn Shape.form(self, h: Vector) -> Real {
  @root.transposed().apply(h).squared().plus(Linear.diagonal(@diagonal).form(h))
}

// The u for which x - R u is in D's ellipsoid.
pub spec fn Shape.share_of(self, x: Vector) -> Vector {
  @root.transposed().apply(@solution(@root.width, x))
}

// D, plus the outer products of R's first n columns.
spec fn Shape.up_to(self, n: Int) -> Linear {
  opaque

  claim result.height() == @diagonal.size() and result.width == @diagonal.size()
  claim every i in 0..@diagonal.size(), j in 0..@diagonal.size() {
    result.at(i, j)
      == Linear.diagonal(@diagonal).at(i, j).plus(partial_dot(@root.row(i), @root.row(j), n))
  }

  Linear.filled_by(
    @diagonal.size(),
    @diagonal.size(),
    (i, j) => Linear.diagonal(@diagonal).at(i, j).plus(partial_dot(@root.row(i), @root.row(j), n)),
  )
}

spec fn Shape.column(self, n: Int) -> Vector { @root.transposed().row(n) }

spec fn Shape.solution(self, n: Int, x: Vector) -> Vector {
  opaque

  decreases n
  claim result.size() == @diagonal.size()

  if n <= 0 {
    return Vector.filled_by(@diagonal.size(), i => x.at(i).times(@diagonal.at(i).inverse()))
  }

  column = @column(n - 1)
  (p, q) = (@solution(n - 1, x), @solution(n - 1, column))
  p.minus(q.scaled(column.dot(p).times(one().plus(column.dot(q)).inverse())))
}

proof fn starts_diagonal(shape: Shape, y: Vector) {
  claim shape.up_to(0).apply(y) == Linear.diagonal(shape.diagonal).apply(y)

  (n, diagonal) = (shape.diagonal.size(), Linear.diagonal(shape.diagonal))
  prove every i in 0..n, j in 0..n { shape.up_to(0).at(i, j) == diagonal.at(i, j) } by {
    compare(shape.up_to(0).at(i, j), diagonal.at(i, j))
  }

  acts_alike(shape.up_to(0), diagonal, y)
}

proof fn adds_column(shape: Shape, n: Int, y: Vector) {
  spec column = shape.column(n)
  spec expected = shape.up_to(n).apply(y).plus(column.scaled(column.dot(y)))

  require 0 <= n < shape.root.width, y.size() == shape.diagonal.size()

  claim shape.up_to(n + 1).apply(y) == expected

  prove every i in 0..y.size() { shape.up_to(n + 1).apply(y).at(i) == expected.at(i) } by {
    (row, earlier) = (shape.up_to(n + 1).row(i), shape.up_to(n).row(i))
    prove row == earlier.plus(column.scaled(column.at(i))) by {
      compare_vectors(row, earlier.plus(column.scaled(column.at(i))))
    }

    dot_of_sum(y, earlier, column.scaled(column.at(i)))
    dot_of_scaled(y, column, column.at(i))
    dot_commutes(y, row)
    dot_commutes(y, earlier)
    dot_commutes(y, column)
    times_commutes(column.dot(y), column.at(i))
  }

  vectors_equal(shape.up_to(n + 1).apply(y), expected)
}

// The diagonal's form is at least that of any part of y.
proof fn diagonal_outweighs(shape: Shape, y: Vector, part: Vector) {
  spec image = Linear.diagonal(shape.diagonal).apply(y)

  require y.size() == shape.diagonal.size(),
    every i in 0..y.size() { part.at(i) == zero() or part.at(i) == image.at(i) }

  claim y.dot(part).is_at_most(y.dot(image))

  diagonal_acts(shape.diagonal, y)
  prove every i in 0..y.size() {
    y.at(i).times(part.at(i)).is_at_most(y.at(i).times(image.at(i)))
  } by {
    square_sign(y.at(i))
    prove zero().is_at_most(shape.diagonal.at(i)) by { compare(zero(), shape.diagonal.at(i)) }
    product_sign(y.at(i).squared(), shape.diagonal.at(i))
    times_associates(y.at(i), y.at(i), shape.diagonal.at(i))
  }

  dot_order(y, part, y, image)
}

proof fn form_sign(shape: Shape, n: Int, y: Vector) {
  require 0 <= n <= shape.root.width, y.size() == shape.diagonal.size()
  claim zero().is_at_most(shape.up_to(n).form(y))

  if n == 0 {
    starts_diagonal(shape, y)
    diagonal_outweighs(shape, y, Vector.filled(y.size(), zero()))
    dot_of_zero(y)
  } else {
    column = shape.column(n - 1)
    form_sign(shape, n - 1, y)
    adds_column(shape, n - 1, y)
    dot_of_sum(y, shape.up_to(n - 1).apply(y), column.scaled(column.dot(y)))
    dot_of_scaled(y, column, column.dot(y))
    dot_commutes(y, column)
    square_sign(column.dot(y))
    compare(zero(), shape.up_to(n).form(y))
  }
}

proof fn solves(shape: Shape, n: Int, x: Vector) {
  spec y = shape.solution(n, x)

  require 0 <= n <= shape.root.width, x.size() == shape.diagonal.size()
  decreases n

  claim shape.up_to(n).apply(y) == x

  if n == 0 {
    starts_diagonal(shape, y)
    diagonal_acts(shape.diagonal, y)
    prove every i in 0..x.size() { y.at(i).times(shape.diagonal.at(i)) == x.at(i) } by {
      divides(x.at(i), shape.diagonal.at(i))
    }

    vectors_equal(shape.up_to(0).apply(y), x)
  } else {
    (column, earlier) = (shape.column(n - 1), shape.up_to(n - 1))
    (p, q) = (shape.solution(n - 1, x), shape.solution(n - 1, column))
    share = column.dot(p).times(one().plus(column.dot(q)).inverse())
    solves(shape, n - 1, x)
    solves(shape, n - 1, column)
    form_sign(shape, n - 1, q)
    dot_commutes(q, column)
    dot_of_difference(column, p, q.scaled(share))
    dot_of_scaled(column, q, share)
    prove column.dot(y) == share by { compare(column.dot(y), share) }
    adds_column(shape, n - 1, y)
    applies_to_difference(earlier, p, q.scaled(share))
    scaled_acts(earlier, share, q)
    compare_vectors(shape.up_to(n).apply(y), x)
  }
}

proof fn solves_whole(shape: Shape, x: Vector) {
  spec y = shape.solution(shape.root.width, x)

  require x.size() == shape.diagonal.size()

  claim Linear.diagonal(shape.diagonal).apply(y).plus(shape.root.apply(shape.share_of(x))) == x
  claim y.dot(x) == shape.form(y)

  (diagonal, gram, whole) = (
    Linear.diagonal(shape.diagonal),
    shape.root.times_transposed(shape.root),
    shape.up_to(shape.root.width),
  )
  solves(shape, shape.root.width, x)
  prove every i in 0..x.size(), j in 0..x.size() {
    whole.at(i, j) == diagonal.at(i, j).plus(gram.at(i, j))
  }

  acts_alike(whole, diagonal.plus(gram), y)
  sum_acts(diagonal, gram, y)
  transposed_product_acts(shape.root, shape.root, y)
  forms_add(whole, diagonal, gram, y)
  gram_form(shape.root, y)
}

pub proof fn splits(shape: Shape, x: Vector) {
  spec rest = x.minus(shape.root.apply(shape.share_of(x)))

  require x.size() == shape.diagonal.size()
  require every h: Vector {
    if h.size() == x.size() { h.dot(x).squared().is_at_most(shape.form(h)) }
  }

  claim shape.share_of(x).is_in_ball()
  claim every i in 0..x.size() { rest.at(i).squared().is_at_most(shape.diagonal.at(i)) }

  (y, u) = (shape.solution(shape.root.width, x), shape.share_of(x))
  (total, image) = (y.dot(x), Linear.diagonal(shape.diagonal).apply(y))
  solves_whole(shape, x)
  prove rest == image by { compare_vectors(rest, image) }
  prove total.is_at_most(one()) by {
    if total.is_positive() { cancel_order(total, total, one()) }
  }

  diagonal_outweighs(shape, y, Vector.filled(y.size(), zero()))
  dot_of_zero(y)
  prove u.is_in_ball() by { compare(u.squared(), one()) }
  length_sign(u)
  diagonal_acts(shape.diagonal, y)
  prove every i in 0..x.size() { image.at(i).squared().is_at_most(shape.diagonal.at(i)) } by {
    (term, entry) = (y.at(i).times(image.at(i)), shape.diagonal.at(i))
    diagonal_outweighs(shape, y, Vector.along(y.size(), i, image.at(i)))
    dot_along(y, i, image.at(i))
    prove term.is_at_most(one()) by { compare(term, one()) }
    scale_order(entry, term, one())
    times_associates(entry, y.at(i), image.at(i))
  }
}
