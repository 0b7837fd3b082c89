// Why a point is still held once part of its margin has slid into the axes.
part of grain

import ../../exact/lengths { length_sign }
import ../../exact/matrices {
  Linear, applies_to_sum, difference_acts, identity_acts, product_acts, scaled_acts,
}
import ../../exact/reals { compare, one }
import ../../exact/vectors { dot_commutes, dot_of_sum }
import ../../numeric/approx { radius_of, shrinks, shrunk }

spec fn slid_parts(parts: Parts, inverse: Linear, stretch: F64) -> Parts {
  moved = parts.u.plus(inverse.apply(parts.m))
  Parts {
    center: parts.center,
    axes: parts.axes.scaled(radius_of(stretch, moved)),
    u: shrunk(stretch, moved),
    m: Linear.identity(parts.m.size()).minus(parts.axes.times(inverse)).apply(parts.m),
  }
}

proof fn sliding_keeps_point(parts: Parts, inverse: Linear, stretch: F64) {
  spec (slid_point, moved) =
    (slid_parts(parts, inverse, stretch), parts.u.plus(inverse.apply(parts.m)))

  require parts.have_size(inverse.width), inverse.height() == parts.u.size()
  require bounds_root(stretch, moved.squared())

  claim slid_point.u.is_in_ball() and slid_point.point() == parts.point()

  shrinks(stretch, moved)
  scaled_acts(parts.axes, radius_of(stretch, moved), slid_point.u)
  applies_to_sum(parts.axes, parts.u, inverse.apply(parts.m))
  product_acts(parts.axes, inverse, parts.m)
  difference_acts(Linear.identity(parts.m.size()), parts.axes.times(inverse), parts.m)
  identity_acts(parts.m)
  compare_vectors(slid_point.point(), parts.point())
}

proof fn slides_both(
  parts: Parts,
  n: Vector,
  once: Matrix,
  first_left: Margin,
  twice: Matrix,
  second_left: Margin,
  total: Margin,
) {
  spec size = n.size()

  require parts.have_size(size), first_left.dimension() == size, second_left.dimension() == size
  require parts.can_fit(once, first_left)
  require every p: Parts {
    if p.fit_around(once, first_left) { Parts { ..p, m: n }.can_fit(twice, second_left) }
  }

  require every m: Vector, k: Vector {
    if first_left.holds(m) and second_left.holds(k) { total.holds(m.plus(k)) }
  }

  claim parts.with_more(n).can_fit(twice, total)

  prove every p: Parts {
    if p.fit_around(once, first_left) and p.center == parts.center and p.point() == parts.point() {
      parts.with_more(n).can_fit(twice, total)
    }
  } by {
    prove every q: Parts {
      if q.fit_around(twice, second_left)
          and q.center == p.center
          and q.point() == Parts { ..p, m: n }.point() {
        parts.with_more(n).can_fit(twice, total)
      }
    } by {
      regroups_margins(parts, p, q, n)
    }
  }
}

proof fn regroups_margins(parts: Parts, p: Parts, q: Parts, n: Vector) {
  spec both = Parts { ..q, m: p.m.plus(q.m) }

  require parts.have_size(n.size()), p.have_size(n.size()), q.have_size(n.size())
  require p.point() == parts.point(), q.point() == Parts { ..p, m: n }.point()

  claim both.point() == parts.with_more(n).point()

  compare_vectors(both.point(), parts.with_more(n).point())
}

proof fn square_of_move(u: Vector, w: Vector) {
  spec expanded =
    zero().plus(u.squared()).plus(zero().plus(w.dot(u))).plus(zero().plus(w.dot(u))).plus(w.dot(w))

  require u.size() == w.size(), u.is_in_ball()

  claim u.plus(w).squared() == expanded and u.squared().abs().is_at_most(one())

  length_sign(u)
  dot_of_sum(u.plus(w), u, w)
  dot_commutes(u.plus(w), u)
  dot_of_sum(u, u, w)
  dot_of_sum(w, u, w)
  compare(u.plus(w).squared(), expanded)
}
