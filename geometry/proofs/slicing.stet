// Why a point that meets a measurement meets its equations, and lies in the ball on their plane.
part of intersection

import ../../exact/floats { reals_of_constants, reals_of_factors }
import ../../exact/lengths { length_of_difference, length_of_negation }
import ../../exact/matrices {
  applies_to_difference, applies_to_negation, applies_to_sum, difference_acts, moves_across,
  product_acts,
}
import ../../exact/reals { compare, one }
import ../../exact/vectors { compare_vectors, dot_of_difference, dot_of_sum }
import ../weights { joined_acts, merges_into_ball }

// The target's points are c₂ - L₂ v.
spec fn v_of(sighting: Sighting) -> Vector { sighting.target.u.negated() }

// This is z.
spec fn merged(weights: Weights, sighting: Sighting) -> Vector {
  weights.merged(sighting.seen.u, v_of(sighting))
}

// This is m₂ - view * m.
spec fn margins_of(sighting: Sighting) -> Vector {
  sighting.target.m.minus(sighting.view.apply(sighting.seen.m))
}

// The offset that the equations hold, with what their proposed matrices get wrong.
spec fn Equations.exact_offset(self, sighting: Sighting) -> Vector {
  directions = @directions.real()
  first_error = directions.times(sighting.view.times(sighting.seen.axes)).minus(@first.real())
  second_error = directions.times(sighting.target.axes).minus(@second.real())
  directions.apply(sighting.offset())
    .plus(first_error.apply(sighting.seen.u.negated()))
    .plus(second_error.apply(sighting.target.u))
}

spec fn Equations.fit(self, sighting: Sighting) -> Bool {
  sighting.seen.have_size(sighting.view.width)
    and sighting.target.have_size(sighting.view.height())
    and sighting.seen.u.is_in_ball()
    and sighting.target.u.is_in_ball()
    and @directions.width == sighting.view.height()
    and @first.height == @directions.height
    and @first.width == sighting.seen.u.size()
    and @second.height == @directions.height
    and @second.width == sighting.target.u.size()
}

spec fn Equations.are_met(self, sighting: Sighting) -> Bool {
  left = @first.real().apply(sighting.seen.u).plus(@second.real().apply(v_of(sighting)))
  @fit(sighting)
    and left == @exact_offset(sighting).plus(@directions.real().apply(margins_of(sighting)))
}

spec fn Equations.hold(self, sighting: Sighting) -> Bool {
  @directions.holds_itself()
    and @first.holds_itself()
    and @second.holds_itself()
    and hold(@offset, @exact_offset(sighting))
    and @are_met(sighting)
}

proof fn offset_accounts(equations: Equations, sighting: Sighting) {
  require equations.fit(sighting),
    sighting.view.apply(sighting.seen.point()) == sighting.target.point()
  claim equations.are_met(sighting) and sighting.seen.u.negated().is_in_ball()

  (seen, target, view) = (sighting.seen, sighting.target, sighting.view)
  (directions, first, second) =
    (equations.directions.real(), equations.first.real(), equations.second.real())
  (viewed, aimed) = (view.apply(seen.axes.apply(seen.u)), target.axes.apply(target.u))
  length_of_negation(seen.u)
  applies_to_sum(view, seen.center.plus(seen.axes.apply(seen.u)), seen.m)
  applies_to_sum(view, seen.center, seen.axes.apply(seen.u))
  prove viewed.minus(aimed) == sighting.offset().plus(margins_of(sighting)) by {
    compare_vectors(viewed.minus(aimed), sighting.offset().plus(margins_of(sighting)))
  }

  applies_to_difference(directions, viewed, aimed)
  applies_to_sum(directions, sighting.offset(), margins_of(sighting))
  applies_to_negation(directions.times(view.times(seen.axes)).minus(first), seen.u)
  difference_acts(directions.times(view.times(seen.axes)), first, seen.u)
  product_acts(directions, view.times(seen.axes), seen.u)
  product_acts(view, seen.axes, seen.u)
  difference_acts(directions.times(target.axes), second, target.u)
  product_acts(directions, target.axes, target.u)
  applies_to_negation(second, target.u)
  compare_vectors(
    first.apply(seen.u).plus(second.apply(v_of(sighting))),
    equations.exact_offset(sighting).plus(directions.apply(margins_of(sighting))),
  )
}

// The ball

spec fn ball_center(equations: Equations, weights: Weights, multipliers: Vector) -> Vector {
  weights.joined(equations.first.real(), equations.second.real()).transposed().apply(multipliers)
}

spec fn is_ball(
  center: [Approx],
  radius: F64,
  equations: Equations,
  weights: Weights,
  multipliers: Vector,
  sighting: Sighting,
) -> Bool {
  exact_center = ball_center(equations, weights, multipliers)
  hold(center, exact_center)
    and bounds_root(radius, merged(weights, sighting).minus(exact_center).squared())
}

proof fn plane_gives_product(
  equations: Equations,
  weights: Weights,
  multipliers: Vector,
  sighting: Sighting,
) {
  spec direction = equations.directions.real().transposed().apply(multipliers)
  spec from_region = sighting.view.transposed().apply(direction).dot(sighting.seen.m)
  spec product = multipliers.dot(equations.exact_offset(sighting))
    .plus(direction.dot(sighting.target.m))
    .plus(from_region.negated())

  require equations.are_met(sighting), multipliers.size() == equations.directions.height

  claim ball_center(equations, weights, multipliers).dot(merged(weights, sighting)) == product
  claim from_region.negated().abs() == from_region.abs()

  (directions, first, second) =
    (equations.directions.real(), equations.first.real(), equations.second.real())
  moves_across(weights.joined(first, second), multipliers, merged(weights, sighting))
  joined_acts(weights, first, second, sighting.seen.u, v_of(sighting))
  dot_of_sum(multipliers, equations.exact_offset(sighting), directions.apply(margins_of(sighting)))
  moves_across(directions, multipliers, margins_of(sighting))
  dot_of_difference(direction, sighting.target.m, sighting.view.apply(sighting.seen.m))
  moves_across(sighting.view, direction, sighting.seen.m)
  prove from_region.negated().abs() == from_region.abs() by {
    compare(from_region.negated().abs(), from_region.abs())
  }

  compare(ball_center(equations, weights, multipliers).dot(merged(weights, sighting)), product)
}

proof fn distance_is_bounded(radius: F64, center: Vector, weights: Weights, sighting: Sighting) {
  spec z = merged(weights, sighting)

  require sighting.seen.u.is_in_ball(), sighting.target.u.is_in_ball(), center.size() == z.size()
  require bounds_root(
    radius,
    real(1.0).plus(center.squared()).minus(center.dot(z).times(real(2.0))),
  )

  claim bounds_root(radius, z.minus(center).squared())

  length_of_negation(sighting.target.u)
  merges_into_ball(weights, sighting.seen.u, v_of(sighting))
  length_of_difference(z, center)
  reals_of_constants()
  reals_of_factors()
  prove center.dot(z).times(real(2.0)) == center.dot(z).plus(center.dot(z)) by {
    compare(center.dot(z).times(one().plus(one())), center.dot(z).plus(center.dot(z)))
  }

  compare(z.minus(center).squared(), real(radius).squared())
}
