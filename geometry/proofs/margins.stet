// Why a margin holds the box that it's made around, and why its bounds hold its vectors.
part of margin

import ../../exact/floats { count_converts, is_number, real, reals_of_constants, scale }
import ../../exact/forms { regroups }
import ../../exact/lengths { dot_order, dot_within_lengths }
import ../../exact/matrices { diagonal_acts }
import ../../exact/order { scale_order, square_sign, squares_order }
import ../../exact/reals { Real, compare, one, ratio, ratios_equal, times_associates }
import ../../exact/vectors { dot_along, dot_commutes, dot_of_scaled, ones_count, terms_equal }
import ../../numeric/approx { bounds_root, real_or, root_is_bounded, stands_for }

proof fn inside_along(m: Vector, shape: Linear, h: Vector) {
  require is_inside(m, shape), h.size() == m.size()
  claim shape.is_symmetric() and h.dot(m).squared().is_at_most(shape.form(h))
}

// A vector is inside a diagonal shape whose entries are n times its squares, or more.
proof fn inside_diagonal(m: Vector, diagonal: Vector) {
  spec n = m.size()

  require diagonal.size() == n
  require every i in 0..n {
    m.at(i).squared().times(ratio(n, 1)).is_at_most(diagonal.at(i))
  }

  claim is_inside(m, Linear.diagonal(diagonal))

  prove every h: Vector {
    if h.size() == n {
      h.dot(m).squared().is_at_most(Linear.diagonal(diagonal).form(h))
    }
  } by {
    (terms, ones) = (Vector.filled_by(n, i => h.at(i).times(m.at(i))), Vector.filled(n, one()))
    prove every i in 0..n { terms.at(i).times(ones.at(i)) == h.at(i).times(m.at(i)) } by {
      compare(terms.at(i).times(one()), zero())
    }

    terms_equal(terms, ones, h, m, n)
    dot_within_lengths(terms, ones)
    ones_count(n)
    dot_of_scaled(terms, terms, ratio(n, 1))

    image = Linear.diagonal(diagonal).apply(h)
    diagonal_acts(diagonal, h)
    prove every i in 0..n {
      terms.at(i).times(terms.scaled(ratio(n, 1)).at(i)).is_at_most(h.at(i).times(image.at(i)))
    } by {
      term_within(h.at(i), m.at(i), ratio(n, 1), diagonal.at(i))
    }

    dot_order(terms, terms.scaled(ratio(n, 1)), h, image)
    compare(h.dot(m).squared(), h.dot(image))
  }
}

proof fn term_within(h: Real, m: Real, count: Real, limit: Real) {
  require m.squared().times(count).is_at_most(limit)
  claim h.times(m).times(h.times(m).times(count)).is_at_most(h.times(h.times(limit)))

  scale_order(h.squared(), m.squared().times(count), limit)
  times_associates(h.squared(), m.squared(), count)
  regroups(h, m, h, m)
}

proof fn zero_holds(margin: Margin, n: Int) {
  spec origin = Vector.filled(n, zero())

  require margin.shape.holds(Linear.diagonal(origin))

  claim margin.holds(origin)

  inside_diagonal(origin, origin)
}

proof fn scaled_square_bounds(radius: F64, count: Size, x: Real) {
  require bounds(radius, x.abs()), count <= 1 << 48
  claim bounds(scaled_square(radius, count), x.squared().times(ratio(count, 1)))

  if is_number(scaled_square(radius, count)) {
    r = real_or(radius, x.abs())
    count_converts(count)
    ratios_equal(count * scale(), scale(), count, 1)
    prove exact(radius).holds(r)
    prove bounds(scaled_square(radius, count), r.squared().times(ratio(count, 1)))
    prove zero().is_at_most(r) by { compare(zero(), r) }
    squares_order(x, r)
    scale_order(ratio(count, 1), x.squared(), r.squared())
    compare(x.squared().times(ratio(count, 1)), real(scaled_square(radius, count)))
  }
}

proof fn box_holds(margin: Margin, radii: [F64], m: Vector) {
  require bound_each(radii, m), margin.roundings > 0, radii.size <= 1 << 48

  spec n = radii.size
  spec diagonal = Vector.filled_by(
    n,
    i => real_or(scaled_square(radii.get(i) else 0.0, n), m.at(i).squared().times(ratio(n, 1))),
  )

  require margin.shape.holds(Linear.diagonal(diagonal))

  claim margin.holds(m)

  prove every i in 0..n {
    m.at(i).squared().times(ratio(n, 1)).is_at_most(diagonal.at(i))
  } by {
    scaled_square_bounds(radii[i], n, m.at(i))
  }

  inside_diagonal(m, diagonal)
}

proof fn reach_bounds(margin: Margin, m: Vector, h: Vector, limit: F64) {
  require margin.holds(m), h.size() == m.size()
  require every shape: Linear {
    if margin.shape.holds(shape) { bounds_root(limit, shape.form(h)) }
  }

  claim bounds(limit, h.dot(m).abs())

  prove every shape: Linear {
    if margin.shape.holds(shape) and is_inside(m, shape) { bounds(limit, h.dot(m).abs()) }
  } by {
    root_is_bounded(limit, shape.form(h), h.dot(m))
  }
}

proof fn radii_bound(margin: Margin, m: Vector, radii: [F64]) {
  require margin.holds(m), radii.size == m.size()
  require every shape: Linear {
    if margin.shape.holds(shape) {
      every i in 0..radii.size { bounds_root(radii[i], shape.at(i, i)) }
    }
  }

  claim bound_each(radii, m)

  prove every i in 0..radii.size { bounds(radii[i], m.at(i).abs()) } by {
    h = Vector.along(m.size(), i, one())
    prove every shape: Linear {
      if margin.shape.holds(shape) { bounds_root(radii[i], shape.form(h)) }
    } by {
      dot_along(shape.apply(h), i, one())
      dot_along(shape.row(i), i, one())
      prove shape.form(h) == shape.at(i, i) by { compare(shape.form(h), shape.at(i, i)) }
    }

    reach_bounds(margin, m, h, radii[i])
    dot_along(m, i, one())
    prove h.dot(m) == m.at(i) by { compare(h.dot(m), m.at(i)) }
  }
}
