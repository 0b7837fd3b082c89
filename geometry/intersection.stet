// Encloses the points of a region that meet a measurement.
//
// With weights a and b, the vector z that joins u/a and v/b is in the unit ball, and the
// constraints put it on a plane. A plane cuts a ball in a smaller ball, whose image is the result.
// The weights, the multipliers, the gain and the squeeze are only proposals: every step below holds
// whatever they are, and what they get wrong goes into the result's errors.
part proofs/slicing, proofs/correction

import ../exact/floats { is_number, real }
import ../exact/matrices { Linear }
import ../exact/reals { Real }
import ../exact/vectors { Vector }
import ../numeric/approx { Approx, bounds_root, exact, hold }
import ../numeric/matrix { Matrix }
import ../numeric/rows
import ./margin { Margin }
import ./meeting { Meeting, Sighting }
import ./plan { Plan }
import ./region { Measure, Parts, Region }
import ./weights { Weights }

// Says that first * u + second * v = offset + directions * (m₂ - view * m), where m is in the
// region's margin and m₂ is in the target's.
data Equations { directions: Matrix, first: Matrix, second: Matrix, offset: List<Approx> }

// Encloses the region's points whose dot product with the direction is from low to high.
pub fn with_strip(
  region: Region,
  direction: [Approx],
  low: F64,
  high: F64,
  measure: Measure,
) -> Region? {
  require direction.size == region.dimension()

  claim every x: Vector, h: Vector {
    if result is some(narrowed)
        and region.holds(x)
        and hold(direction, h)
        and is_between(h.dot(x), low, high) {
      narrowed.holds(x)
    }
  }

  view = Matrix.filled_by(1, direction.size, (_, j) => direction[j])
  middle = exact(high).plus(exact(low)).times(exact(0.5))
  radius = exact(high).minus(exact(low)).times(exact(0.5))
  strip = Region.enclosing([middle], Matrix.diagonal([radius]), Margin.zero(1))
  meeting = Meeting(region, view, strip)
  prove every parts: Parts, h: Vector {
    if parts.are_of(region) and hold(direction, h) and is_between(h.dot(parts.point()), low, high) {
      meeting.sees(parts.point())
    }
  } by {
    strip_has(h.dot(parts.point()), real(low), real(high))
    prove strip.holds(Vector.filled(1, h.dot(parts.point())))
    views_along(h, parts.point())
    prove view.holds(view_along(h))
    is_seen(meeting, region, view, strip, parts.point(), view_along(h))
  }

  enclose(meeting, measure)
}

pub spec fn is_between(x: Real, low: F64, high: F64) -> Bool {
  is_number(low) and is_number(high) and real(low).is_at_most(x) and x.is_at_most(real(high))
}

// Encloses the points that are in both regions.
pub fn with_region(region: Region, other: Region, measure: Measure) -> Region? {
  require region.dimension() == other.dimension()

  claim every x: Vector {
    if result is some(both) and region.holds(x) and other.holds(x) { both.holds(x) }
  }

  identity = Matrix.identity(region.dimension())
  meeting = Meeting(region, identity, other)
  prove every x: Vector {
    if region.holds(x) and other.holds(x) { meeting.sees(x) }
  } by {
    identity_acts(x)
    is_seen(meeting, region, identity, other, x, Linear.identity(x.size()))
  }

  enclose(meeting, measure)
}

// Returns none if no member of the family is expected to be smaller than the region.
fn enclose(meeting: Meeting, measure: Measure) -> Region? {
  claim every x: Vector {
    if result is some(narrowed) and meeting.sees(x) { narrowed.holds(x) }
  }

  follow(meeting, try plan.choose(meeting, measure)).settled(:reading(meeting.region, measure))
}

fn follow(meeting: Meeting, chosen: Plan) -> Region {
  claim result.dimension() == meeting.region.dimension()
  claim every x: Vector {
    if meeting.sees(x) and chosen.squeeze.holds_itself() { result.holds(x) }
  }

  Plan { weights, squeeze } = chosen
  region = meeting.region
  equations = Equations(meeting)
  multipliers = meeting.multipliers(weights)
  (nearest, radius) = ball_on_plane(meeting, equations, weights, multipliers)

  // Adding the gain times the equations to u gives
  //     u = gain * offset + (I - gain * first) * u - gain * second * v,
  // apart from the margins. The last two terms are `from_z * z`, plus what the squeeze gets wrong.
  gain = proposed_gain(meeting, weights)
  from_z = weights.join(squeeze, gain.times(equations.second).scaled(-1.0))
  squeeze_error = Matrix.identity(region.rank()).minus(gain.times(equations.first)).minus(squeeze)
  middle = approx.add(gain.apply(equations.offset), from_z.apply(nearest))
  center =
    approx.add(region.center, region.axes.apply(approx.widen(middle, squeeze_error.row_bounds())))

  // The margins go through the same correction, so a measurement shrinks the region's margin too.
  correction = region.axes.times(gain).times(equations.directions)
  uncorrected = Matrix.identity(region.dimension()).minus(correction.times(meeting.view))
  (kept, gained) = (region.margin.map(uncorrected), meeting.target.margin.map(correction))

  generators = region.axes.times(from_z).scaled(radius)
  spec unslid = generators
  (axes, margin) = region.grain().sum_around(generators, kept, gained)
  narrowed = Region.enclosing(center, axes, margin)
  prove every sighting: Sighting {
    if meeting.has(sighting) and squeeze.holds_itself() { narrowed.holds(sighting.seen.point()) }
  } by {
    step = Step {
      sighting,
      equations,
      weights,
      gain: gain.real(),
      squeeze: squeeze.real(),
      nearest: ball_center(equations, weights, Vector.of(multipliers)),
      radius,
    }

    prove step.fits() and bounds_root(radius, step.in_ball().squared())
    correction_keeps_point(step)

    // Each matrix above holds its exact counterpart.
    prove from_z.holds(step.from_z())
    prove squeeze_error.holds(step.squeeze_error())
    prove hold(
      middle,
      step.gain.apply(equations.exact_offset(sighting)).plus(step.from_z().apply(step.nearest)),
    )
    prove correction.holds(step.correction())
    prove hold(center, step.parts().center)
    prove unslid.holds(step.parts().axes)
    prove kept.holds(step.kept()) and gained.holds(step.gained())
    prove Parts { ..step.parts(), m: step.kept() }.fit(center, unslid, kept)
    prove Parts { ..step.parts(), m: step.kept() }.with_more(step.gained()) == step.parts()
    prove step.parts().can_fit(axes, margin)
  }

  narrowed
}

fn Equations.new(meeting: Meeting) -> Equations {
  claim every sighting: Sighting {
    if meeting.has(sighting) { result.hold(sighting) }
  } by {
    offset_accounts(result, sighting)
  }

  components = meeting.constraints.map(each => each.component)
  directions = Matrix.of_rows(meeting.directions(), meeting.target.dimension())
  first = Matrix.of_rows(components.map(each => each.first), meeting.region.rank())
  second = Matrix.of_rows(components.map(each => each.second), meeting.target.rank())

  first_errors = directions.times(meeting.viewed_axes).minus(first).row_bounds()
  second_errors = directions.times(meeting.target.axes).minus(second).row_bounds()
  offset = approx.widen(approx.widen(directions.apply(meeting.offset), first_errors), second_errors)
  Equations { directions, first, second, offset }
}

// Returns the center and the radius of a ball that holds every z that meets the equations. For any
// point p, |z - p|² <= 1 + |p|² - 2 p·z, and if p combines the equations' rows, they give p·z.
fn ball_on_plane(
  meeting: Meeting,
  equations: Equations,
  weights: Weights,
  proposed: [F64],
) -> (List<Approx>, F64) {
  claim every sighting: Sighting {
    if meeting.has(sighting) and equations.hold(sighting) {
      is_ball(result.0, result.1, equations, weights, Vector.of(proposed), sighting)
    }
  }

  multipliers = proposed.map(exact)
  nearest = weights.join(equations.first, equations.second).transposed().apply(multipliers)

  direction = equations.directions.transposed().apply(multipliers)
  product = approx.dot(multipliers, equations.offset)
    .widened(meeting.target.margin.reach(direction))
    .widened(meeting.region.margin.reach(meeting.view.transposed().apply(direction)))

  square = exact(1.0).plus(approx.dot(nearest, nearest)).minus(product.times(exact(2.0)))
  radius = approx.sqrt_bound(square)
  prove every sighting: Sighting {
    if meeting.has(sighting) and equations.hold(sighting) {
      is_ball(nearest, radius, equations, weights, Vector.of(proposed), sighting)
    }
  } by {
    prove hold(multipliers, Vector.of(proposed))
    plane_gives_product(equations, weights, Vector.of(proposed), sighting)
    prove product.holds(
      ball_center(equations, weights, Vector.of(proposed)).dot(merged(weights, sighting))
    )
    distance_is_bounded(
      radius,
      ball_center(equations, weights, Vector.of(proposed)),
      weights,
      sighting,
    )
  }

  (nearest, radius)
}

// Returns the Kalman gain, in the coordinates u, with a column for each constraint.
fn proposed_gain(meeting: Meeting, weights: Weights) -> Matrix {
  claim result.holds_itself()

  (a, b) = weights.squares()
  columns = meeting.constraints.map(
    each => rows.scaled(each.component.first, a / each.component.spread(a, b))
  )
  Matrix.of_rows(columns, meeting.region.rank()).transposed()
}
