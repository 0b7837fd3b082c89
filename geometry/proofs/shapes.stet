// Why a margin around what a square root leaves of a shape makes up for that root.
part of margin

import ../../exact/forms { gram_form }
import ../../exact/matrices { acts_alike }
import ../../exact/splitting { Shape, splits }

spec fn remainder(whole: Linear, root: Linear) -> Linear {
  whole.minus(root.times_transposed(root))
}

proof fn remainder_is_spread(shape: Matrix, spread: Matrix, rest: Linear) {
  spec n = shape.height

  require shape.holds(rest), shape.width == n, spread.height == n, spread.width == n
  require every i in 0..n, j in 0..n {
    identical(
      spread.entry(i, j),
      if i == j {
        shape.entry(i, j)
      } else {
        exact(0.0).widened(lower_entry(shape, i, j).magnitude())
      },
    )
  }

  claim spread.holds(rest.mirrored()) and rest.mirrored().is_symmetric()

  reals_of_constants()
  prove every i in 0..n, j in 0..n { spread.entry(i, j).holds(rest.mirrored().at(i, j)) } by {
    unfold shape.holds(rest)
    prove zero().plus(rest.mirrored().at(i, j)) == rest.mirrored().at(i, j) by {
      compare(zero().plus(rest.mirrored().at(i, j)), rest.mirrored().at(i, j))
    }
  }
}

// The exact number that `positive_root` stands for.
spec fn side_for(square: Approx, x: Real) -> Real {
  opaque

  real_or(positive_root(square), x.abs().plus(one()))
}

proof fn side_fits(square: Approx, x: Real) {
  spec side = side_for(square, x)

  require square.holds(x)

  claim stands_for(positive_root(square), side)
    and side.is_positive()
    and x.is_at_most(side.squared())

  unfold side_for(square, x)
  if is_number(positive_root(square)) {
    root = approx.sqrt_bound(square)
    round_up_raises(root)
    reals_of_constants()
    reals_keep_order(positive_root(square), 0.0)
    reals_keep_order(root, positive_root(square))
    prove real(root).abs().is_at_most(side) by { compare(real(root).abs(), side) }
    product_within(real(root), real(root), side, side)
    compare(x, side.squared())
  } else {
    square_sign(x.abs())
    prove side.is_positive() by { compare(side, zero()) }
    compare(x, x.abs().plus(one()).squared())
  }
}

proof fn box_completes(
  margin: Margin,
  radii: [F64],
  diagonal: Matrix,
  whole: Linear,
  root: Linear,
  x: Vector,
) {
  spec n = radii.size
  spec rest = remainder(whole, root).mirrored()

  require floats_round_correctly(), is_inside(x, whole.mirrored()), is_covered(rest, diagonal)
  require whole.height() == n, whole.width == n, root.height() == n
  require every i in 0..n { identical(radii[i], positive_root(diagonal.entry(i, i))) }
  require every i in 0..n, j in 0..n { i == j or identical(diagonal.entry(i, j), exact(0.0)) }
  require every m: Vector {
    if bound_each(radii, m) { margin.holds(m) }
  }

  claim margin.completes(root, x)

  prove every cover: Linear {
    if diagonal.holds(cover) and is_wider(cover, rest) { margin.completes(root, x) }
  } by {
    sides = Vector.filled_by(n, i => side_for(diagonal.entry(i, i), cover.at(i, i)))
    squares = Vector.filled_by(n, i => sides.at(i).squared())
    prove every i in 0..n {
      stands_for(radii[i], sides.at(i))
        and sides.at(i).is_positive()
        and squares.at(i).is_positive()
        and cover.at(i, i).is_at_most(squares.at(i))
    } by {
      side_fits(diagonal.entry(i, i), cover.at(i, i))
      product_sign(sides.at(i), sides.at(i))
    }

    prove every i in 0..n, j in 0..n { i == j or cover.at(i, j) == zero() } by {
      zero_is_exact(cover.at(i, j))
    }

    shape = Shape { root, diagonal: squares }
    prove every h: Vector {
      if h.size() == n { h.dot(x).squared().is_at_most(shape.form(h)) }
    } by {
      whole_splits(whole, root, h)
      diagonal_is_wider(cover, squares, h)
      compare(h.dot(x).squared(), shape.form(h))
    }

    splits(shape, x)
    m = x.minus(root.apply(shape.share_of(x)))
    prove every i in 0..n { bounds(radii[i], m.at(i).abs()) } by {
      squares_order(m.at(i), sides.at(i))
    }
  }
}

proof fn zero_is_exact(x: Real) {
  require floats_round_correctly(), exact(0.0).holds(x)
  claim x == zero()

  reals_of_constants()
  compare(x, zero())
}

proof fn whole_splits(whole: Linear, root: Linear, h: Vector) {
  spec (n, rest) = (h.size(), remainder(whole, root).mirrored())

  require whole.height() == n, whole.width == n, root.height() == n

  claim whole.mirrored().form(h) == root.transposed().apply(h).squared().plus(rest.form(h))

  gram = root.times_transposed(root)
  prove every i in 0..n, j in 0..n {
    whole.mirrored().at(i, j) == gram.at(i, j).plus(rest.at(i, j))
  } by {
    compare(whole.mirrored().at(i, j), gram.at(i, j).plus(rest.at(i, j)))
  }

  forms_add(whole.mirrored(), gram, rest, h)
  gram_form(root, h)
}

proof fn diagonal_is_wider(cover: Linear, squares: Vector, h: Vector) {
  spec n = h.size()

  require cover.height() == n, cover.width == n, squares.size() == n
  require every i in 0..n, j in 0..n { i == j or cover.at(i, j) == zero() }
  require every i in 0..n { cover.at(i, i).is_at_most(squares.at(i)) }

  claim cover.form(h).is_at_most(Linear.diagonal(squares).form(h))

  entries = Vector.filled_by(n, i => cover.at(i, i))
  (narrow, wide) = (Linear.diagonal(entries).apply(h), Linear.diagonal(squares).apply(h))
  acts_alike(cover, Linear.diagonal(entries), h)
  diagonal_acts(entries, h)
  diagonal_acts(squares, h)
  prove every i in 0..n {
    h.at(i).times(narrow.at(i)).is_at_most(h.at(i).times(wide.at(i)))
  } by {
    square_sign(h.at(i))
    scale_order(h.at(i).squared(), entries.at(i), squares.at(i))
    times_associates(h.at(i), h.at(i), entries.at(i))
    times_associates(h.at(i), h.at(i), squares.at(i))
  }

  dot_order(h, narrow, h, wide)
}
