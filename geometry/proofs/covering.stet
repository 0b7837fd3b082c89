// Why a margin's shape, once it's mapped, added to or rounded, still holds its vectors.
part of margin

import ../../exact/floats { reals_keep_order }
import ../../exact/forms {
  diagonal_dominates, form_scales, forms_add, image_form, image_is_symmetric,
}
import ../../exact/lengths { divides }
import ../../exact/matrices { applies_to_zero, moves_across }
import ../../exact/order { cancel_order, product_within }
import ../../exact/reals { inverts, product_sign, times_commutes }
import ../../exact/vectors { dot_of_sum, dot_of_zero }
import ../../numeric/approx { inverse_rounds_up, is_near_value, round_up_raises, square_rounds_up }
import ../weights { square_of_sum }

// Mapping

proof fn image_encloses(shape: Matrix, map: Matrix, image: Matrix) {
  require map.width == shape.height
  require every a: Linear, q: Linear {
    if map.holds(a) and shape.holds(q) { image.holds(a.times(q).times_transposed(a)) }
  }

  claim every m: Vector, a: Linear {
    if encloses(shape, m) and map.holds(a) { encloses(image, a.apply(m)) }
  } by {
    prove every q: Linear {
      if shape.holds(q) and is_inside(m, q) { encloses(image, a.apply(m)) }
    } by {
      image_is_inside(m, q, a)
    }
  }
}

proof fn image_is_inside(m: Vector, shape: Linear, map: Linear) {
  spec image = map.times(shape).times_transposed(map)

  require is_inside(m, shape), map.width == m.size()

  claim is_inside(map.apply(m), image)

  image_is_symmetric(map, shape)
  prove every h: Vector {
    if h.size() == map.height() { h.dot(map.apply(m)).squared().is_at_most(image.form(h)) }
  } by {
    moves_across(map, h, m)
    image_form(map, shape, h)
  }
}

// Adding

proof fn adds_nothing(first: Margin, second: Margin) {
  require first.shape.height == second.shape.height
  claim every m: Vector, n: Vector {
    if first.holds(m) and second.holds(n) {
      (first.roundings > 0 or m.plus(n) == n) and (second.roundings > 0 or m.plus(n) == m)
    }
  } by {
    if first.roundings == 0 { zero_adds(m, n) }
  }
}

proof fn zero_adds(origin: Vector, x: Vector) {
  require origin == Vector.filled(x.size(), zero())
  claim origin.plus(x) == x and x.plus(origin) == x

  prove every i in 0..x.size() { origin.plus(x).at(i) == x.at(i) }
}

// The exact factor by which `stretched_shape` scales a shape.
spec fn stretch(weight: F64, exact_weight: Real) -> Real {
  opaque

  claim stands_for(approx.round_up(weight * weight), result)

  real_or(approx.round_up(weight * weight), exact_weight.squared())
}

spec fn stretched_sum(first: Linear, second: Linear, weights: Weights) -> Linear {
  first.scaled(stretch(weights.first, weights.exact_first()))
    .plus(second.scaled(stretch(weights.second, weights.exact_second())))
}

proof fn total_encloses(first: Margin, second: Margin, weights: Weights, total: Matrix) {
  require first.shape.height == second.shape.height
  require every p: Linear, q: Linear {
    if first.shape.holds(p) and second.shape.holds(q) { total.holds(stretched_sum(p, q, weights)) }
  }

  claim every m: Vector, n: Vector {
    if first.holds(m) and second.holds(n) { encloses(total, m.plus(n)) }
  } by {
    prove every p: Linear, q: Linear {
      if first.shape.holds(p) and is_inside(m, p) and second.shape.holds(q) and is_inside(n, q) {
        encloses(total, m.plus(n))
      }
    } by {
      sum_is_inside(m, p, n, q, weights)
    }
  }
}

proof fn sum_is_inside(m: Vector, p: Linear, n: Vector, q: Linear, weights: Weights) {
  spec total = stretched_sum(p, q, weights)

  require is_inside(m, p), is_inside(n, q), m.size() == n.size()

  claim is_inside(m.plus(n), total)

  (a, b) =
    (stretch(weights.first, weights.exact_first()), stretch(weights.second, weights.exact_second()))
  inside_along(m, p, m)
  inside_along(n, q, m)
  prove total.is_symmetric()
  prove every h: Vector {
    if h.size() == m.size() { h.dot(m.plus(n)).squared().is_at_most(total.form(h)) }
  } by {
    dot_of_sum(h, m, n)
    forms_add(total, p.scaled(a), q.scaled(b), h)
    square_of_sum(weights, h.dot(m), h.dot(n))
    stretches(m, p, h, weights.first, weights.exact_first())
    stretches(n, q, h, weights.second, weights.exact_second())
    compare(h.dot(m.plus(n)).squared(), total.form(h))
  }
}

proof fn stretches(m: Vector, shape: Linear, h: Vector, weight: F64, a: Real) {
  spec factor = stretch(weight, a)

  require is_inside(m, shape), h.size() == m.size(), stands_for(weight, a)

  claim h.dot(m).squared().times(a.squared()).is_at_most(shape.scaled(factor).form(h))

  form_scales(shape, factor, h)
  square_rounds_up(weight)
  square_sign(a)
  square_sign(h.dot(m))

  product_within(h.dot(m).squared(), a.squared(), shape.form(h), factor)
  compare(h.dot(m).squared().times(a.squared()), shape.form(h).times(factor))
}

// Rounding

spec fn lower_entry(shape: Matrix, i: Int, j: Int) -> Approx { shape.entry(max(i, j), min(i, j)) }

// Returns the values of the lower triangle, mirrored, given a matrix that the shape holds.
spec fn values_of(shape: Matrix, q: Linear) -> Linear {
  opaque

  claim result.height() == shape.height and result.width == shape.height
  claim every i in 0..shape.height, j in 0..shape.height {
    result.at(i, j) == real_or(lower_entry(shape, i, j).value, q.at(i, j))
  }

  Linear.filled_by(
    shape.height,
    shape.height,
    (i, j) => real_or(lower_entry(shape, i, j).value, q.at(i, j)),
  )
}

// How large a diagonal entry has to be, for these weights on the columns.
spec fn needed(shape: Matrix, q: Linear, i: Int, weights: Vector) -> Real {
  errors = q.minus(values_of(shape, q)).abs().row(i)
  values_of(shape, q).at(i, i).plus(errors.dot(weights).times(weights.at(i).inverse()))
}

spec fn are_positive(weights: Vector) -> Bool {
  every k in 0..weights.size() { weights.at(k).is_positive() }
}

spec fn is_raised(
  shape: Matrix,
  i: Int,
  scale: F64,
  inverse_scales: [Approx],
  raised: F64,
) -> Bool {
  opaque

  every q: Linear, weights: Vector {
    if shape.holds(q)
        and q.is_symmetric()
        and hold(inverse_scales, weights)
        and are_positive(weights)
        and bounds(scale, weights.at(i).inverse()) {
      bounds(raised, needed(shape, q, i, weights))
    }
  }
}

proof fn errors_raise(
  shape: Matrix,
  i: Int,
  scale: F64,
  inverse_scales: [Approx],
  errors: [Approx],
  raised: F64,
) {
  spec n = shape.height

  require shape.width == n, errors.size == n, inverse_scales.size == n, 0 <= i < n
  require every k in 0..n { identical(errors[k], exact(lower_entry(shape, i, k).error)) }
  require every value: Real, x: Vector, y: Vector, s: Real {
    if stands_for(shape.entry(i, i).value, value)
        and hold(errors, x)
        and hold(inverse_scales, y)
        and stands_for(scale, s) {
      bounds(raised, value.plus(x.dot(y).times(s)))
    }
  }

  claim is_raised(shape, i, scale, inverse_scales, raised)

  prove every q: Linear, weights: Vector {
    if shape.holds(q)
        and q.is_symmetric()
        and hold(inverse_scales, weights)
        and are_positive(weights)
        and bounds(scale, weights.at(i).inverse()) {
      bounds(raised, needed(shape, q, i, weights))
    }
  } by {
    (sizes, inverse) = (q.minus(values_of(shape, q)).abs().row(i), weights.at(i).inverse())
    limits = Vector.filled_by(n, k => real_or(lower_entry(shape, i, k).error, sizes.at(k)))
    s = real_or(scale, inverse)
    prove hold(errors, limits)
    prove bounds(raised, values_of(shape, q).at(i, i).plus(limits.dot(weights).times(s)))
    prove every k in 0..n {
      zero().is_at_most(sizes.at(k)) and sizes.at(k).is_at_most(limits.at(k))
    } by {
      is_near_value(lower_entry(shape, i, k), q.at(i, k))
      compare(zero(), sizes.at(k))
    }

    weighted_order(Vector.filled(n, zero()), sizes, weights)
    weighted_order(sizes, limits, weights)
    dot_of_zero(weights)
    dot_commutes(weights, Vector.filled(n, zero()))
    inverts(weights.at(i))

    product_within(sizes.dot(weights), inverse, limits.dot(weights), s)
    compare(needed(shape, q, i, weights), real(raised))
  }
}

proof fn weighted_order(x: Vector, y: Vector, weights: Vector) {
  require x.size() == weights.size(), y.size() == weights.size(), are_positive(weights)
  require every k in 0..x.size() { x.at(k).is_at_most(y.at(k)) }
  claim x.dot(weights).is_at_most(y.dot(weights))

  prove every k in 0..x.size() {
    x.at(k).times(weights.at(k)).is_at_most(y.at(k).times(weights.at(k)))
  } by {
    scale_order(weights.at(k), x.at(k), y.at(k))
  }

  dot_order(x, weights, y, weights)
}

// The exact weight of a column, which is at least the inverse of its scale.
spec fn weight_for(scale: F64) -> Real {
  opaque

  real_or(approx.round_up(1.0 / scale), real_or(scale, one()).inverse())
}

proof fn weight_fits(entry: Approx, x: Real) {
  spec scale = error_scale(entry)
  spec weight = weight_for(scale)

  require entry.holds(x)

  claim stands_for(approx.round_up(1.0 / scale), weight)
  claim weight.is_positive() and bounds(scale, weight.inverse())

  (inverse, s) = (approx.round_up(1.0 / scale), real_or(scale, one()))
  unfold weight_for(scale)
  is_near_value(entry, x)
  reals_of_constants()
  round_up_raises(entry.error + 0.0)
  round_up_raises(exact(entry.error).upper().sqrt())
  prove if is_number(scale) { scale > 0.0 }
  reals_keep_order(scale, 0.0)
  prove s.is_positive() by { compare(one(), zero()) }
  inverts(s)
  if is_number(inverse) {
    inverse_rounds_up(scale)
    reals_keep_order(inverse, 0.0)
  }

  prove weight.is_positive()
  if is_number(scale) {
    prove one().is_at_most(s.times(weight)) by { compare(one(), s.times(weight)) }
    inverts(weight)
    times_commutes(s, weight)
    cancel_order(weight, weight.inverse(), s)
  }
}

spec fn is_wider(cover: Linear, q: Linear) -> Bool {
  cover.is_symmetric() and cover.width == q.width and every h: Vector {
    if h.size() == q.width { q.form(h).is_at_most(cover.form(h)) }
  }
}

spec fn is_covered(q: Linear, covered: Matrix) -> Bool {
  opaque

  any cover: Linear { covered.holds(cover) and is_wider(cover, q) }
}

proof fn cover_encloses(shape: Matrix, covered: Matrix, m: Vector) {
  require every q: Linear {
    if shape.holds(q) and q.is_symmetric() { is_covered(q, covered) }
  }

  require encloses(shape, m)
  claim encloses(covered, m)

  prove every q: Linear {
    if shape.holds(q) and is_inside(m, q) { encloses(covered, m) }
  } by {
    prove every cover: Linear {
      if covered.holds(cover) and is_wider(cover, q) { encloses(covered, m) }
    } by {
      prove every h: Vector {
        if h.size() == m.size() { h.dot(m).squared().is_at_most(cover.form(h)) }
      } by {
        inside_along(m, q, h)
      }
    }
  }
}

proof fn covers(
  shape: Matrix,
  scales: [F64],
  inverse_scales: [Approx],
  diagonal: [F64],
  covered: Matrix,
) {
  spec n = shape.height

  require shape.width == n, covered.height == n, covered.width == n
  require scales.size == n, inverse_scales.size == n, diagonal.size == n
  require every i in 0..n { identical(scales[i], error_scale(shape.entry(i, i))) }
  require every i in 0..n {
    identical(inverse_scales[i], exact(approx.round_up(1.0 / scales[i])))
  }

  require every i in 0..n { is_raised(shape, i, scales[i], inverse_scales, diagonal[i]) }
  require every i in 0..n, j in 0..n {
    identical(
      covered.entry(i, j),
      exact(if i == j { diagonal[i] } else { lower_entry(shape, i, j).value }),
    )
  }

  claim every q: Linear {
    if shape.holds(q) and q.is_symmetric() { is_covered(q, covered) }
  } by {
    weights = Vector.filled_by(n, k => weight_for(scales.get(k) else 0.0))
    prove every k in 0..n {
      inverse_scales[k].holds(weights.at(k))
        and weights.at(k).is_positive()
        and bounds(scales[k], weights.at(k).inverse())
    } by {
      weight_fits(shape.entry(k, k), q.at(k, k))
    }

    raised =
      Vector.filled_by(n, i => real_or(diagonal.get(i) else 0.0, needed(shape, q, i, weights)))
    prove every i in 0..n { needed(shape, q, i, weights).is_at_most(raised.at(i)) } by {
      unfold is_raised(shape, i, scales[i], inverse_scales, diagonal[i])
    }

    cover = Linear.filled_by(n, n, (i, j) => if i == j {
      raised.at(i)
    } else {
      values_of(shape, q).at(i, j)
    })

    prove covered.holds(cover)
    cover_is_wider(shape, q, weights, cover)
  }
}

proof fn cover_is_wider(shape: Matrix, q: Linear, weights: Vector, cover: Linear) {
  spec (n, values) = (shape.height, values_of(shape, q))

  require q.is_symmetric(), q.width == n, weights.size() == n, are_positive(weights)
  require cover.height() == n, cover.width == n
  require every i in 0..n, j in 0..n { i == j or cover.at(i, j) == values.at(i, j) }
  require every i in 0..n { needed(shape, q, i, weights).is_at_most(cover.at(i, i)) }

  claim is_wider(cover, q)

  (off, extra) = (q.minus(values), Vector.filled_by(n, i => cover.at(i, i).minus(values.at(i, i))))
  prove values.is_symmetric()
  prove off.is_symmetric()
  prove cover.is_symmetric()
  prove every i in 0..n {
    off.abs().row(i).dot(weights).is_at_most(weights.at(i).times(extra.at(i)))
  } by {
    share = off.abs().row(i).dot(weights).times(weights.at(i).inverse())
    divides(off.abs().row(i).dot(weights), weights.at(i))
    prove share.is_at_most(extra.at(i)) by { compare(share, extra.at(i)) }
    scale_order(weights.at(i), share, extra.at(i))
  }

  prove every i in 0..n, j in 0..n { q.at(i, j) == values.at(i, j).plus(off.at(i, j)) } by {
    compare(q.at(i, j), values.at(i, j).plus(off.at(i, j)))
  }

  prove every i in 0..n, j in 0..n {
    cover.at(i, j) == values.at(i, j).plus(Linear.diagonal(extra).at(i, j))
  } by {
    compare(cover.at(i, j), values.at(i, j).plus(Linear.diagonal(extra).at(i, j)))
  }

  prove every h: Vector {
    if h.size() == n { q.form(h).is_at_most(cover.form(h)) }
  } by {
    forms_add(q, values, off, h)
    forms_add(cover, values, Linear.diagonal(extra), h)
    diagonal_dominates(off, extra, weights, h)
    compare(q.form(h), cover.form(h))
  }
}
