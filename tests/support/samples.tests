// Awkward regions, exact points on their boundaries, and an exact test of whether a point was lost.
import ellipsoid { Ellipsoid }
import math
import random { Rng }
import ./exact { Exact, exact_dot }
import ./helpers { identity }

// What an ellipsoid is made from. Its true points come from this, and not from the package.
pub data Sample { center: List<F64>, axes: List<List<F64>> }

// Returns the scale of each coordinate, for one to four coordinates.
pub fn draw_units(edit rng: Rng) -> List<F64> {
  spread = [0, 0, 30][rng.below(3)]
  List.filled_by(rng.between(1, 4), _ => F64(1).ldexp(rng.between(-spread, spread)))
}

// Some coordinates are 0, so that regions and directions often line up with each other.
pub fn draw_vector(edit rng: Rng, units: [F64], scale: F64 = 1.0) -> List<F64> {
  units.map(unit => if rng.chance(0.2) { 0.0 } else { rng.normal() * unit * scale })
}

pub fn draw_direction(edit rng: Rng, units: [F64]) -> List<F64> {
  draw_vector(edit rng, units.map(unit => 1.0 / unit))
}

// The region may be flat, very thin, or far from the origin for its size.
pub fn Sample.draw(edit rng: Rng, units: [F64]) -> Sample {
  center = draw_vector(edit rng, units, [0.0, 1.0, 1.0, 1e7][rng.below(4)])
  axes = List.filled_by(rng.between(0, units.size + 2), _ => {
    draw_vector(edit rng, units, [1.0, 1.0, 1.0, 1.0, 1e4, 1e-5, 1e-10, 1e-15][rng.below(8)])
  })

  Sample { center, axes }
}

pub fn Sample.region(self) -> Ellipsoid { Ellipsoid.from_axes(@center, @axes) }

// Returns a point of the region that's as far along the direction as rounding allows.
pub fn Sample.furthest(self, direction: [F64]) -> List<Exact> {
  u = in_unit_ball(@axes.map(axis => math.dot(axis, direction)))
  List.filled_by(@center.size, i => {
    Exact(@center[i]).plus(exact_dot(u, @axes.map(axis => Exact(axis[i]))))
  })
}

fn in_unit_ball(vector: [F64]) -> List<Exact> {
  var length = math.dot(vector, vector).sqrt() + 1e-100
  loop {
    u = vector.map(x => Exact(x / length))
    if exact_dot(u, u).is_at_most(Exact(1.0)) { return u }
    length *= 1.0 + F64.epsilon()
  }
}

pub fn along(direction: [F64], point: [Exact]) -> Exact {
  exact_dot(direction.map(x => Exact(x)), point)
}

// Whether the region's extents hold the point, with no tolerance, in the directions where it's
// likeliest to be outside: the coordinates, the surface's normal, and across the flat sides.
pub fn holds(region: Ellipsoid, point: [Exact]) -> Bool {
  center = region.center()
  offset = List.filled_by(point.size, i => point[i].minus(Exact(center[i])).to_float())
  coordinates = identity(point.size)
  axes = region.semi_axes()

  // The normal is scaled by the shortest axis's square, so that it can't overflow.
  shortest = axes.map(axis => math.dot(axis, axis)).min() else 0.0
  var normal = List.filled(point.size, 0.0)
  for axis in axes {
    square = math.dot(axis, axis)
    normal = add_multiple(normal, axis, math.dot(axis, offset) / square * (shortest / square))
  }

  across = coordinates.map(direction => off_axes(off_axes(direction, axes), axes))
  (coordinates + across + [normal]).all(direction => {
    extent = region.extent(direction)
    along(direction, point).is_between(extent.low, extent.high)
  })
}

fn off_axes(direction: [F64], axes: [List<F64>]) -> List<F64> {
  var rest = copy direction
  for axis in axes {
    rest = add_multiple(rest, axis, -math.dot(axis, rest) / math.dot(axis, axis))
  }

  rest
}

fn add_multiple(xs: [F64], ys: [F64], factor: F64) -> List<F64> {
  List.filled_by(xs.size, i => xs[i] + ys[i] * factor)
}
