// Symmetric matrices as quadratic forms, and Gershgorin's bound on one.
import ./lengths { divides, dot_order, dot_with_ball }
import ./matrices {
  Linear, acts_alike, diagonal_acts, moves_across, product_acts, scaled_acts, sum_acts,
  transposed_product_acts,
}
import ./order { cancel_order, product_within, scale_order, square_sign }
import ./reals { Real, compare, one, product_sign, times_associates, zero }
import ./vectors { Vector, dot_commutes, dot_of_scaled, dot_of_sum, terms_add, vectors_equal }

// Whether m reaches no further than the shape's ellipsoid in any direction.
pub spec fn is_inside(m: Vector, shape: Linear) -> Bool {
  opaque

  claim if result { m.size() == shape.width and shape.height() == shape.width }

  shape.is_symmetric() and m.size() == shape.width and every h: Vector {
    if h.size() == m.size() { h.dot(m).squared().is_at_most(shape.form(h)) }
  }
}

pub proof fn symmetric_swaps(matrix: Linear, x: Vector, y: Vector) {
  require matrix.is_symmetric(), x.size() == matrix.width, y.size() == matrix.width
  claim x.dot(matrix.apply(y)) == matrix.apply(x).dot(y)
    and x.dot(matrix.apply(y)) == y.dot(matrix.apply(x))

  moves_across(matrix, x, y)
  acts_alike(matrix.transposed(), matrix, x)
  dot_commutes(matrix.apply(x), y)
}

pub proof fn gram_form(matrix: Linear, h: Vector) {
  require h.size() == matrix.height()
  claim matrix.times_transposed(matrix).form(h) == matrix.transposed().apply(h).squared()

  transposed_product_acts(matrix, matrix, h)
  moves_across(matrix, h, matrix.transposed().apply(h))
}

pub proof fn forms_add(total: Linear, first: Linear, second: Linear, h: Vector) {
  spec n = h.size()

  require total.height() == n,
    total.width == n,
    first.height() == n,
    first.width == n,
    second.height() == n,
    second.width == n
  require every i in 0..n, j in 0..n { total.at(i, j) == first.at(i, j).plus(second.at(i, j)) }

  claim total.form(h) == first.form(h).plus(second.form(h))

  acts_alike(total, first.plus(second), h)
  sum_acts(first, second, h)
  dot_of_sum(h, first.apply(h), second.apply(h))
}

pub proof fn form_scales(matrix: Linear, factor: Real, h: Vector) {
  require matrix.height() == h.size(), matrix.width == h.size()
  claim matrix.scaled(factor).form(h) == matrix.form(h).times(factor)

  scaled_acts(matrix, factor, h)
  dot_of_scaled(h, matrix.apply(h), factor)
}

pub proof fn image_is_symmetric(map: Linear, shape: Linear) {
  spec image = map.times(shape).times_transposed(map)

  require shape.is_symmetric(), map.width == shape.width

  claim image.is_symmetric()

  prove every i in 0..map.height() { map.times(shape).row(i) == shape.apply(map.row(i)) } by {
    prove every k in 0..shape.width {
      map.times(shape).row(i).at(k) == shape.apply(map.row(i)).at(k)
    } by {
      vectors_equal(shape.transposed().row(k), shape.row(k))
      dot_commutes(map.row(i), shape.row(k))
    }
  }

  prove every i in 0..image.width, j in 0..image.width { image.at(i, j) == image.at(j, i) } by {
    symmetric_swaps(shape, map.row(i), map.row(j))
  }
}

pub proof fn image_form(map: Linear, shape: Linear, h: Vector) {
  spec back = map.transposed().apply(h)

  require shape.height() == map.width, shape.width == map.width, h.size() == map.height()

  claim map.times(shape).times_transposed(map).form(h) == shape.form(back)

  transposed_product_acts(map.times(shape), map, h)
  product_acts(map, shape, back)
  moves_across(map, h, shape.apply(back))
}

// A symmetric matrix is at most a diagonal one whose entries outweigh its rows, for any positive
// weights on the columns.
pub proof fn diagonal_dominates(matrix: Linear, diagonal: Vector, weights: Vector, h: Vector) {
  spec n = matrix.width

  require matrix.is_symmetric(), diagonal.size() == n, weights.size() == n, h.size() == n
  require every i in 0..n { weights.at(i).is_positive() }
  require every i in 0..n {
    matrix.abs().row(i).dot(weights).is_at_most(weights.at(i).times(diagonal.at(i)))
  }

  claim matrix.form(h).is_at_most(Linear.diagonal(diagonal).form(h))

  shares = Vector.filled_by(n, i => share(h.at(i), weights.at(i)))
  (image, weighted, shared) =
    (matrix.apply(h), matrix.abs().apply(weights), matrix.abs().apply(shares))
  totals = Vector.filled_by(
    n,
    i => shares.at(i).times(weighted.at(i)).plus(weights.at(i).times(shared.at(i))),
  )
  ones = Vector.filled(n, one())

  // Twice the form is at most shares · weighted + weights · shared, and those two are equal.
  prove every i in 0..n {
    h.at(i).times(image.plus(image).at(i)).is_at_most(totals.at(i).times(ones.at(i)))
  } by {
    row_within(matrix, weights, shares, h, i)
    compare(h.at(i).times(image.at(i).plus(image.at(i))), totals.at(i).times(one()))
  }

  dot_order(h, image.plus(image), totals, ones)
  dot_of_sum(h, image, image)
  prove every i in 0..n { totals.at(i).times(ones.at(i)) == totals.at(i) } by {
    compare(totals.at(i).times(one()), zero())
  }

  terms_add(totals, ones, shares, weighted, weights, shared, n)
  symmetric_swaps(matrix.abs(), weights, shares)

  diagonal_acts(diagonal, h)
  prove every i in 0..n {
    shares.at(i)
      .times(weighted.at(i))
      .is_at_most(h.at(i).times(Linear.diagonal(diagonal).apply(h).at(i)))
  } by {
    share_within(h.at(i), weights.at(i), weighted.at(i), diagonal.at(i))
  }

  dot_order(shares, weighted, h, Linear.diagonal(diagonal).apply(h))
  compare(matrix.form(h), Linear.diagonal(diagonal).form(h))
}

// This is x² / weight.
spec fn share(x: Real, weight: Real) -> Real {
  opaque

  x.times(weight.inverse()).squared().times(weight)
}

proof fn row_within(matrix: Linear, weights: Vector, shares: Vector, h: Vector, i: Int) {
  spec n = matrix.width
  spec (sizes, once) = (matrix.abs().row(i), h.at(i).times(matrix.row(i).dot(h)))
  spec total = shares.at(i).times(sizes.dot(weights)).plus(weights.at(i).times(sizes.dot(shares)))

  require matrix.height() == n, weights.size() == n, shares.size() == n, h.size() == n, 0 <= i < n
  require every k in 0..n {
    weights.at(k).is_positive() and shares.at(k) == share(h.at(k), weights.at(k))
  }

  claim once.plus(once).is_at_most(total)

  (products, first, second) =
    (h.scaled(h.at(i)), weights.scaled(shares.at(i)), shares.scaled(weights.at(i)))
  prove every k in 0..n {
    matrix.row(i)
      .at(k)
      .times(products.plus(products).at(k))
      .is_at_most(sizes.at(k).times(first.plus(second).at(k)))
  } by {
    pair_within(matrix.at(i, k), h.at(k), weights.at(k), h.at(i), weights.at(i))
  }

  dot_order(matrix.row(i), products.plus(products), sizes, first.plus(second))
  dot_of_sum(matrix.row(i), products, products)
  dot_of_scaled(matrix.row(i), h, h.at(i))
  dot_of_sum(sizes, first, second)
  dot_of_scaled(sizes, weights, shares.at(i))
  dot_of_scaled(sizes, shares, weights.at(i))
}

// This is 2xy <= x²t + y²/t, where t is the ratio of the weights.
proof fn pair_within(entry: Real, x: Real, x_weight: Real, y: Real, y_weight: Real) {
  spec twice = x.times(y).plus(x.times(y))
  spec total = x_weight.times(share(y, y_weight)).plus(share(x, x_weight).times(y_weight))

  require x_weight.is_positive(), y_weight.is_positive()

  claim entry.times(twice).is_at_most(entry.abs().times(total))

  (p, q, both) =
    (x.times(x_weight.inverse()), y.times(y_weight.inverse()), x_weight.times(y_weight))
  divides(x, x_weight)
  regroups(p, x_weight, q, y_weight)

  prove x_weight.times(share(y, y_weight)) == q.squared().times(both) by {
    times_associates(q.squared(), y_weight, x_weight)
  }

  product_sign(x_weight, y_weight)
  twice_within(p, q, both)
  product_within(entry, twice, entry.abs(), total)
  compare(entry.times(twice), entry.abs().times(total))
}

proof fn twice_within(p: Real, q: Real, factor: Real) {
  spec once = p.times(q).times(factor)
  spec total = p.squared().times(factor).plus(q.squared().times(factor))

  require factor.is_positive()

  claim once.plus(once).abs().is_at_most(total)

  (twice, squares) = (p.times(q).plus(p.times(q)), p.squared().plus(q.squared()))
  prove twice.abs().is_at_most(squares) by {
    square_sign(p.plus(q))
    square_sign(p.minus(q))
    compare(twice.abs(), squares)
  }

  product_within(twice, factor, squares, factor)
}

proof fn share_within(x: Real, weight: Real, weighted: Real, limit: Real) {
  require weight.is_positive(), weighted.is_at_most(weight.times(limit))
  claim share(x, weight).times(weighted).is_at_most(x.times(x.times(limit)))

  p = x.times(weight.inverse())
  divides(x, weight)
  square_sign(p)
  product_sign(p.squared(), weight)
  scale_order(share(x, weight), weighted, weight.times(limit))
  times_associates(share(x, weight), weight, limit)
  times_associates(p.squared(), weight, weight)
  regroups(p, weight, p, weight)
}

pub proof fn regroups(a: Real, b: Real, c: Real, d: Real) {
  claim a.times(b).times(c.times(d)) == a.times(c).times(b.times(d))

  times_associates(b, c, d)
  times_associates(c, b, d)
}

// No vector in the unit ball gets longer than the root of the Gram matrix's largest row sum.
pub proof fn stretch_within(matrix: Linear, u: Vector, limit: Real) {
  spec gram = matrix.times_transposed(matrix)
  spec ones = Vector.filled(matrix.height(), one())

  require u.size() == matrix.width, u.is_in_ball(), zero().is_at_most(limit)
  require every i in 0..matrix.height() { gram.abs().row(i).dot(ones).is_at_most(limit) }

  claim matrix.apply(u).squared().is_at_most(limit)

  (y, limits) = (matrix.apply(u), Vector.filled(matrix.height(), limit))
  diagonal_dominates(gram, limits, ones, y)
  gram_form(matrix, y)
  diagonal_acts(limits, y)
  vectors_equal(Linear.diagonal(limits).apply(y), y.scaled(limit))
  dot_of_scaled(y, y, limit)

  moves_across(matrix, y, u)
  dot_with_ball(matrix.transposed().apply(y), u)
  prove y.squared().squared().is_at_most(y.squared().times(limit)) by {
    compare(y.squared().squared(), y.squared().times(limit))
  }

  if y.squared().is_positive() { cancel_order(y.squared(), y.squared(), limit) }
}
