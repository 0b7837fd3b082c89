// A region beside a measurement of it, which says that view * x lies in a second region, the
// target. A cut views one direction, and its target is an interval. An overlap views every
// coordinate.
//
// Write the region's points as c + L u, and the target's as c₂ - L₂ v. Leaving out the margins, a
// point meets the measurement if view * L * u + L₂ * v = c₂ - view * c, for u and v in unit balls.
import math
import ../exact/matrices { Linear }
import ../exact/vectors { Vector }
import ../numeric/approx { Approx, hold }
import ../numeric/matrix { Matrix }
import ../numeric/rows
import ./components { Component }
import ./noise { Noise }
import ./region { Parts, Region }
import ./weights { Weights }

pub data Meeting {
  region: read Region,
  view: read Matrix,
  target: read Region,

  // The equation's view * L, and its right side.
  viewed_axes: Matrix,
  offset: List<Approx>,

  // The equation in coordinates that are independent of each other. Where both sides are flat, it
  // says nothing about u or v.
  constraints: List<Constraint>,
  flat: List<Component>,
}

// A point of the region, the exact view, and the point of the target that it's seen as.
pub spec data Sighting { seen: Parts, view: Linear, target: Parts }

pub spec fn Sighting.is_between(self, region: Region, view: Matrix, target: Region) -> Bool {
  @seen.are_of(region)
    and view.holds(@view)
    and @target.are_of(target)
    and @view.width == region.center.size
    and @view.height() == target.center.size
    and @view.apply(@seen.point()) == @target.point()
}

pub spec fn Sighting.offset(self) -> Vector { @target.center.minus(@view.apply(@seen.center)) }

pub spec fn Meeting.has(self, sighting: Sighting) -> Bool {
  sighting.is_between(@region, @view, @target)
    and @viewed_axes.holds(sighting.view.times(sighting.seen.axes))
    and hold(@offset, sighting.offset())
}

// Whether x is a point of the region that meets the measurement.
pub spec fn Meeting.sees(self, x: Vector) -> Bool {
  any sighting: Sighting { @has(sighting) and sighting.seen.point() == x }
}

// Says that first · u + second · v is about `offset`. A side that's only noise has been set to 0.
pub data Constraint { component: Component, offset: F64 }

fn Constraint.new(component: Component, offset: [Approx], target_noise: [F64]) -> Constraint {
  // Only the part of the offset that's clear of the noise counts. Across a very thin region, the
  // rest would get a large multiplier, whose rounding would hide what the other constraints show.
  along = math.dot(component.direction, offset.map(x => x.value))
  clear = max(along.abs() - component.noise, 0.0).copysign(along)
  Constraint { component: component.without_noise(target_noise), offset: clear }
}

// A larger `noise_factor` takes thicker regions as flat.
pub fn Meeting.new(
  region: Region,
  view: Matrix,
  target: Region,
  noise_factor: F64 = 1.0,
) -> Meeting {
  require view.width == region.dimension(), view.height == target.dimension()

  claim identical(result.region, region)
  claim every sighting: Sighting {
    if sighting.is_between(region, view, target) { result.has(sighting) }
  }

  viewed_axes = view.times(region.axes)
  viewed_center = view.apply(region.center)
  offset = approx.subtract(target.center, viewed_center)

  viewed_margin = List.filled_by(view.height, i => region.margin.reach(view.row(i)))
  viewed_noise = Noise(viewed_center, viewed_axes, viewed_margin)
  target_noise = rows.scaled(rows.add(viewed_noise.fresh, target.noise().total()), noise_factor)
  noise = rows.add(target_noise, rows.scaled(viewed_noise.carried, noise_factor))

  var constraints = List<Constraint>(), flat = List<Component>()
  for component in components.decompose(viewed_axes, target.axes, noise) {
    if component.is_flat() {
      flat.push(component)
    } else {
      constraints.push(Constraint(component, offset, target_noise))
    }
  }

  Meeting { region, view, target, viewed_axes, offset, constraints, flat }
}

// Returns the constraints' directions. Adding a flat direction to one changes nothing but how much
// of the target's margin it sees. Where the target is exact, the result has no axis to slide that
// into, so it's made as little as it can be.
pub fn Meeting.directions(self) -> List<List<F64>> {
  var directions = @constraints.map(each => each.component.direction), rest = copy @flat
  if @constraints.all(each => each.component.second_square > 0.0) { return directions }

  while rest.pop() is some(flat) {
    // A large multiple would magnify the regions' tilt, so that counts against it.
    pull = @target.margin.shape_times(flat.direction)
    share = rows.scaled(pull, 1.0 / (math.dot(pull, flat.direction) + flat.spread(1.0, 1.0)))
    for edit other in rest {
      other.direction = without(other.direction, flat.direction, share)
    }

    for i, each in @constraints {
      if each.component.second_square == 0.0 {
        directions[i] = without(directions[i], flat.direction, share)
      }
    }
  }

  directions
}

fn without(direction: [F64], flat: [F64], share: [F64]) -> List<F64> {
  rows.add(direction, rows.scaled(flat, -math.dot(share, direction)))
}

// With weights a and b, the vector that joins u/a and v/b is in a unit ball, and the constraints
// are a plane through that ball. This is the square of the plane's distance from the ball's center,
// for the squares of the weights. If it's over 1, the measurement misses the region.
pub fn Meeting.depth(self, first_scale: F64, second_scale: F64) -> F64 {
  @constraints.sum(
    each => each.offset * each.offset / each.component.spread(first_scale, second_scale)
  )
}

// Returns the combination of the constraints that gives the plane's nearest point to that center.
pub fn Meeting.multipliers(self, weights: Weights) -> List<F64> {
  (a, b) = weights.squares()
  @constraints.map(each => each.offset / each.component.spread(a, b))
}
