// How each step makes the parts of a new point from those of the old one.
part of region

import ../../exact/floats { is_number, reals_keep_order, reals_of_constants, scale }
import ../../exact/lengths { divides }
import ../../exact/matrices { applies_to_sum, diagonal_acts }
import ../../exact/order { product_within }
import ../../exact/reals { Real, inverts, one, ratio, ratios_add, ratios_equal, zero }
import ../../exact/vectors { partial_dot, vectors_equal }
import ../../numeric/approx { root_rounds_up }
import ../weights { joined_acts, merges_into_ball }

pub spec fn Parts.have_size(self, n: Int) -> Bool {
  @center.size() == n and @axes.height() == n and @u.size() == @axes.width and @m.size() == n
}

pub spec fn Parts.with_more(self, n: Vector) -> Parts { Parts { ..self, m: @m.plus(n) } }

// Whether these parts fit, whatever their center is.
pub spec fn Parts.fit_around(self, axes: Matrix, margin: Margin) -> Bool {
  @center.size() == axes.height
    and axes.holds(@axes)
    and @u.size() == axes.width
    and @u.is_in_ball()
    and margin.holds(@m)
}

// Whether the same center and point can be had from these axes and this margin.
pub spec fn Parts.can_fit(self, axes: Matrix, margin: Margin) -> Bool {
  any other: Parts {
    other.fit_around(axes, margin) and other.center == @center and other.point() == @point()
  }
}

proof fn maps_point(parts: Parts, a: Linear) {
  spec image = Parts {
    center: a.apply(parts.center),
    axes: a.times(parts.axes),
    u: parts.u,
    m: a.apply(parts.m),
  }

  require parts.have_size(a.width)

  claim image.point() == a.apply(parts.point())

  applies_to_sum(a, parts.center.plus(parts.axes.apply(parts.u)), parts.m)
  applies_to_sum(a, parts.center, parts.axes.apply(parts.u))
  product_acts(a, parts.axes, parts.u)
}

proof fn shifts_point(parts: Parts, offset: Vector) {
  spec moved = Parts { ..parts, center: parts.center.plus(offset) }

  require parts.have_size(offset.size())

  claim moved.point() == parts.point().plus(offset)

  compare_vectors(moved.point(), parts.point().plus(offset))
}

proof fn completes_point(center: Vector, axes: Linear, x: Vector) {
  require x.size() == center.size()
  claim every u: Vector {
    Parts { center, axes, u, m: x.minus(axes.apply(u)) }.point() == center.plus(x)
  } by {
    compare_vectors(Parts { center, axes, u, m: x.minus(axes.apply(u)) }.point(), center.plus(x))
  }
}

proof fn flattens_point(parts: Parts, axes: Linear) {
  spec flat = Parts { ..parts, axes, m: parts.m.plus(parts.axes.minus(axes).apply(parts.u)) }

  require parts.have_size(axes.height()), axes.width == parts.axes.width

  claim flat.point() == parts.point()

  difference_acts(parts.axes, axes, parts.u)
  compare_vectors(flat.point(), parts.point())
}

// The parts of two points' sum, but for the second one's margin.
pub spec fn added(p: Parts, q: Parts, weights: Weights) -> Parts {
  Parts {
    center: p.center.plus(q.center),
    axes: weights.joined(p.axes, q.axes),
    u: weights.merged(p.u, q.u),
    m: p.m,
  }
}

pub proof fn adds_points(p: Parts, q: Parts, weights: Weights) {
  spec total = added(p, q, weights).with_more(q.m)

  require p.have_size(p.m.size()), q.have_size(p.m.size()), p.u.is_in_ball(), q.u.is_in_ball()

  claim total.u.is_in_ball() and total.point() == p.point().plus(q.point())

  merges_into_ball(weights, p.u, q.u)
  joined_acts(weights, p.axes, q.axes, p.u, q.u)
  compare_vectors(total.point(), p.point().plus(q.point()))
}

proof fn absorbs_margin(parts: Parts, box: Parts, weights: Weights) {
  spec origin = Vector.filled(parts.m.size(), zero())
  spec total = Parts {
    center: parts.center,
    axes: weights.joined(parts.axes, box.axes),
    u: weights.merged(parts.u, box.u),
    m: origin,
  }

  require parts.have_size(parts.m.size()), parts.u.is_in_ball(), box.reach(parts.m)

  claim total.u.is_in_ball() and total.point() == parts.point()

  merges_into_ball(weights, parts.u, box.u)
  joined_acts(weights, parts.axes, box.axes, parts.u, box.u)
  compare_vectors(total.point(), parts.point())
}

// A box

// Whether the axes take a vector of the unit ball to m.
pub spec fn Parts.reach(self, m: Vector) -> Bool {
  @u.size() == @axes.width and @u.is_in_ball() and @axes.apply(@u) == m
}

spec fn box_stretch(radii: [F64]) -> F64 {
  approx.round_up(F64(radii.count(radius => radius != 0.0)).sqrt())
}

spec fn exact_radii(radii: [F64], m: Vector) -> Vector {
  opaque

  claim result.size() == radii.size
  claim every i in 0..radii.size { result.at(i) == real_or(radii[i], m.at(i).abs()) }

  Vector.filled_by(radii.size, i => real_or(radii.get(i) else 0.0, m.at(i).abs()))
}

// Each coordinate as a fraction of its radius.
spec fn fractions(radii: [F64], m: Vector) -> Vector {
  opaque

  claim result.size() == radii.size
  claim every i in 0..radii.size {
    result.at(i) == m.at(i).times(exact_radii(radii, m).at(i).inverse())
  }

  Vector.filled_by(radii.size, i => m.at(i).times(exact_radii(radii, m).at(i).inverse()))
}

// The parts of a box's point m, in the ellipsoid around the box.
pub spec fn box_parts(radii: [F64], m: Vector) -> Parts {
  origin = Vector.filled(radii.size, zero())
  Parts {
    center: origin,
    axes: Linear.diagonal(exact_radii(radii, m))
      .scaled(radius_of(box_stretch(radii), fractions(radii, m))),
    u: shrunk(box_stretch(radii), fractions(radii, m)),
    m: origin,
  }
}

proof fn box_is_reached(radii: [F64], m: Vector) {
  require bound_each(radii, m), radii.size <= 1 << 48
  claim box_parts(radii, m).reach(m)

  (sides, w, stretch) = (exact_radii(radii, m), fractions(radii, m), box_stretch(radii))
  rank = radii.count(radius => radius != 0.0)
  if floats_round_correctly() {
    fractions_count(radii, m, radii.size)
    ratios_equal(rank * scale(), scale(), rank, 1)
    root_rounds_up(F64(rank), w.squared())
  }

  shrinks(stretch, w)
  scaled_acts(Linear.diagonal(sides), radius_of(stretch, w), shrunk(stretch, w))
  diagonal_acts(sides, w)
  prove every i in 0..m.size() { w.at(i).times(sides.at(i)) == m.at(i) } by {
    fraction_of(m.at(i), radii[i])
  }

  vectors_equal(Linear.diagonal(sides).apply(w), m)
}

proof fn fraction_of(x: Real, radius: F64) {
  spec side = real_or(radius, x.abs())
  spec fraction = x.times(side.inverse())

  require bounds(radius, x.abs())

  claim fraction.times(side) == x
  claim fraction.squared()
    .is_at_most(if is_number(radius) and radius == 0.0 { zero() } else { one() })

  prove x.abs().is_at_most(side) by { compare(x.abs(), side) }
  if side.is_positive() {
    divides(x, side)
    inverts(side)
    reals_of_constants()
    if radius == 0.0 { reals_keep_order(radius, 0.0) }
    prove side.inverse().abs().is_at_most(side.inverse())

    product_within(fraction, fraction, one(), one())
  } else {
    prove x == zero() by { compare(x, zero()) }
  }
}

proof fn fractions_count(radii: [F64], m: Vector, n: Int) {
  spec (w, rank) = (fractions(radii, m), radii[..n].count(radius => radius != 0.0))

  require floats_round_correctly(), bound_each(radii, m), 0 <= n <= radii.size

  claim partial_dot(w, w, n).is_at_most(ratio(rank, 1))

  if n > 0 {
    fractions_count(radii, m, n - 1)
    fraction_of(m.at(n - 1), radii[n - 1])
    ratios_add(rank - 1, 1, 1, 1)
  }

  compare(partial_dot(w, w, n), ratio(rank, 1))
}
