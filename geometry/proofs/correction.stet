// Why correcting a point toward a measurement gives the same point, whatever the gain is.
part of intersection

import ../../exact/lengths { shrinks_into_ball }
import ../../exact/matrices { diagonal_acts, identity_acts, scaled_acts }
import ../../exact/order { squares_order }
import ../../exact/reals { zero }
import ../../exact/vectors { dot_along, negation_scales, vectors_equal }
import ../../numeric/approx { radius_of, shrinks, shrunk }

// The exact numbers in one call of `follow`.
spec data Step {
  sighting: Sighting,
  equations: Equations,
  weights: Weights,
  gain: Linear,
  squeeze: Linear,
  nearest: Vector,
  radius: F64,
}

spec fn Step.from_z(self) -> Linear {
  @weights.joined(@squeeze, @gain.times(@equations.second.real()).scaled(real(-1.0)))
}

spec fn Step.squeeze_error(self) -> Linear {
  Linear.identity(@sighting.seen.axes.width)
    .minus(@gain.times(@equations.first.real()))
    .minus(@squeeze)
}

// The center of the result, in the coordinates u.
spec fn Step.middle(self) -> Vector {
  @gain.apply(@equations.exact_offset(@sighting))
    .plus(@from_z().apply(@nearest))
    .plus(@squeeze_error().apply(@sighting.seen.u))
}

// Where z is in the ball on the plane.
spec fn Step.in_ball(self) -> Vector { merged(@weights, @sighting).minus(@nearest) }

spec fn Step.correction(self) -> Linear {
  @sighting.seen.axes.times(@gain).times(@equations.directions.real())
}

// What the result's margin keeps of the region's, and what it gains from the target's.
spec fn Step.kept(self) -> Vector {
  seen = @sighting.seen
  Linear.identity(seen.center.size()).minus(@correction().times(@sighting.view)).apply(seen.m)
}

spec fn Step.gained(self) -> Vector { @correction().apply(@sighting.target.m) }

spec fn Step.parts(self) -> Parts {
  seen = @sighting.seen
  Parts {
    center: seen.center.plus(seen.axes.apply(@middle())),
    axes: seen.axes.times(@from_z()).scaled(radius_of(@radius, @in_ball())),
    u: shrunk(@radius, @in_ball()),
    m: @kept().plus(@gained()),
  }
}

spec fn Step.fits(self) -> Bool {
  rank = @sighting.seen.u.size()
  @equations.are_met(@sighting)
    and @gain.height() == rank
    and @gain.width == @equations.directions.height
    and @squeeze.height() == rank
    and @squeeze.width == rank
    and @nearest.size() == rank + @sighting.target.u.size()
}

// What the margins add to u.
spec fn Step.drift(self) -> Vector {
  @gain.apply(@equations.directions.real().apply(margins_of(@sighting)))
}

proof fn u_is_unchanged(step: Step) {
  spec u = step.sighting.seen.u

  require step.fits()

  claim step.middle().plus(step.from_z().apply(step.in_ball())).plus(step.drift()) == u

  (v, first, second) =
    (v_of(step.sighting), step.equations.first.real(), step.equations.second.real())
  (gain, offset) = (step.gain, step.equations.exact_offset(step.sighting))
  applies_to_sum(gain, first.apply(u), second.apply(v))
  applies_to_sum(gain, offset, step.equations.directions.real().apply(margins_of(step.sighting)))

  prove step.from_z().apply(merged(step.weights, step.sighting))
      == step.squeeze.apply(u).plus(gain.apply(second.apply(v)).negated()) by {
    reals_of_factors()
    joined_acts(step.weights, step.squeeze, gain.times(second).scaled(real(-1.0)), u, v)
    scaled_acts(gain.times(second), real(-1.0), v)
    product_acts(gain, second, v)
    negation_scales(gain.apply(second.apply(v)))
  }

  prove step.squeeze_error().apply(u)
      == u.minus(gain.apply(first.apply(u))).minus(step.squeeze.apply(u)) by {
    difference_acts(Linear.identity(u.size()).minus(gain.times(first)), step.squeeze, u)
    difference_acts(Linear.identity(u.size()), gain.times(first), u)
    identity_acts(u)
  }

  applies_to_difference(step.from_z(), merged(step.weights, step.sighting), step.nearest)
  compare_vectors(step.middle().plus(step.from_z().apply(step.in_ball())).plus(step.drift()), u)
}

proof fn margin_takes_drift(step: Step) {
  spec (seen, target) = (step.sighting.seen, step.sighting.target)

  require step.fits()

  claim step.parts().m == seen.m.plus(seen.axes.apply(step.drift()))

  (view, directions, margins) =
    (step.sighting.view, step.equations.directions.real(), margins_of(step.sighting))
  difference_acts(Linear.identity(seen.m.size()), step.correction().times(view), seen.m)
  identity_acts(seen.m)
  product_acts(step.correction(), view, seen.m)
  applies_to_difference(step.correction(), target.m, view.apply(seen.m))
  product_acts(seen.axes.times(step.gain), directions, margins)
  product_acts(seen.axes, step.gain, directions.apply(margins))
  compare_vectors(step.parts().m, seen.m.plus(seen.axes.apply(step.drift())))
}

proof fn correction_keeps_point(step: Step) {
  spec (seen, parts) = (step.sighting.seen, step.parts())

  require step.fits(), bounds_root(step.radius, step.in_ball().squared())

  claim parts.u.is_in_ball() and parts.point() == seen.point()

  moved = step.from_z().apply(step.in_ball())
  shrinks(step.radius, step.in_ball())
  scaled_acts(seen.axes.times(step.from_z()), radius_of(step.radius, step.in_ball()), parts.u)
  product_acts(seen.axes, step.from_z(), step.in_ball())
  u_is_unchanged(step)
  margin_takes_drift(step)
  applies_to_sum(seen.axes, step.middle().plus(moved), step.drift())
  applies_to_sum(seen.axes, step.middle(), moved)
  compare_vectors(parts.point(), seen.point())
}

// Strips and regions as measurements

proof fn is_seen(
  meeting: Meeting,
  region: Region,
  view: Matrix,
  target: Region,
  x: Vector,
  exact_view: Linear,
) {
  require every sighting: Sighting {
    if sighting.is_between(region, view, target) { meeting.has(sighting) }
  }

  require region.holds(x),
    view.holds(exact_view),
    exact_view.width == x.size(),
    target.holds(exact_view.apply(x))
  claim meeting.sees(x)

  prove every p: Parts, q: Parts {
    if p.are_of(region)
        and p.point() == x
        and q.are_of(target)
        and q.point() == exact_view.apply(x) {
      meeting.sees(x)
    }
  } by {
    prove meeting.has(Sighting { seen: p, view: exact_view, target: q })
  }
}

spec fn view_along(h: Vector) -> Linear {
  opaque

  claim result.height() == 1
    and result.width == h.size()
    and every j in 0..h.size() { result.at(0, j) == h.at(j) }

  Linear.filled_by(1, h.size(), (_, j) => h.at(j))
}

proof fn views_along(h: Vector, x: Vector) {
  claim view_along(h).apply(x) == Vector.filled(1, h.dot(x))

  vectors_equal(view_along(h).row(0), h)
}

spec fn strip_parts(x: Real, low: Real, high: Real) -> Parts {
  (middle, radius) = (high.plus(low).times(real(0.5)), high.minus(low).times(real(0.5)))
  Parts {
    center: Vector.filled(1, middle),
    axes: Linear.diagonal(Vector.filled(1, radius)),
    u: Vector.filled(1, x.minus(middle)).scaled(radius.inverse()),
    m: Vector.filled(1, zero()),
  }
}

proof fn strip_has(x: Real, low: Real, high: Real) {
  spec parts = strip_parts(x, low, high)

  require low.is_at_most(x), x.is_at_most(high)

  claim parts.u.is_in_ball() and parts.point() == Vector.filled(1, x)

  (middle, radius) = (high.plus(low).times(real(0.5)), high.minus(low).times(real(0.5)))
  offset = Vector.filled(1, x.minus(middle))
  halves(high.plus(low))
  prove zero().is_at_most(radius) by { compare(zero(), radius) }
  prove x.minus(middle).abs().is_at_most(radius) by { compare(x.minus(middle).abs(), radius) }
  squares_order(x.minus(middle), radius)
  vectors_equal(offset, Vector.along(1, 0, x.minus(middle)))
  dot_along(offset, 0, x.minus(middle))
  shrinks_into_ball(offset, radius)
  diagonal_acts(Vector.filled(1, radius), parts.u)
  vectors_equal(parts.axes.apply(parts.u), parts.u.scaled(radius))
  compare_vectors(parts.point(), Vector.filled(1, x))
}

proof fn halves(x: Real) {
  claim x.times(real(0.5)).plus(x.times(real(0.5))) == x

  reals_of_factors()
  compare(x.times(real(0.5).plus(real(0.5))), x.times(one()))
}
