import ellipsoid { Ellipsoid, Mismatch }
import math
import random
import ./support/samples { Sample, draw_direction, draw_units }

test "a region contains its boundary, and nothing that's clearly outside" {
  oval = Ellipsoid.from_radii([1.0, 1.0], [5.0, 10.0])
  expect oval.contains([1.0, 1.0]) and oval.contains([4.0, 9.0]) and oval.contains([-4.0, 1.0])
  expect not oval.contains([4.0, 9.0 + 1e-11])
  expect oval.contains([1.0]) fails :wrong_dimension(Mismatch { expected: 2, found: 1 })
}

test "a flat region only contains points in its own line or plane" {
  segment = Ellipsoid.from_axes([0.0; 3], [[1.0, 2.0, 3.0]])
  expect segment.contains([0.5, 1.0, 1.5]) and segment.contains([-1.0, -2.0, -3.0])
  expect not segment.contains([0.5, 1.0, 1.5 + 1e-11])
  expect not segment.contains([1.5, 3.0, 4.5])

  point = Ellipsoid.point([0.1, 0.2])
  expect point.contains([0.1, 0.2]) and not point.contains([0.1, 0.2 + 1e-15])
}

test "needles that lie side by side are apart, though their boxes overlap" {
  needle = Ellipsoid.from_axes([0.0, 0.0], [[10.0, 10.0], [-0.01, 0.01]])
  [x, y] = needle.separating_direction(needle.shift([3.0, 3.1])) else { panic("they're apart") }
  expect (x + y).is_near(0.0, 1e-3)
  expect needle.separating_direction(needle.shift([3.0, 3.01])) is none
}

test "a point just past the rim of a very thin region is outside it" {
  axes: List<List<F64>> = [[1.2, 3.0, 0.0, 0.5], [0.0, 0.2, 0.7, -0.3], [0.0, 0.0, 9e-13, -6e-13]]
  rim = List.filled_by(4, i => 0.6 * axes[0][i] + 0.8 * axes[1][i])
  wafer = Ellipsoid.from_axes([0.0; 4], axes)
  expect wafer.contains(rim) and not wafer.contains(rim.map(x => x * (1.0 + 1e-9)))
}

test "tiny regions that are very far apart are separated" {
  speck = Ellipsoid.ball([0.0, 0.0], 1e-120)
  expect speck.separating_direction(Ellipsoid.ball([1e-100, 1e140], 1e-120)) is not none
  expect not speck.contains([0.0, 1e140])
}

test "regions that nearly touch are told apart from regions that just overlap" (seed: u64) {
  check_near_touch(seed)
}

test "an axis that's barely thicker than rounding doesn't hide a gap" { check_near_touch(475700) }

fn check_near_touch(seed: u64) {
  var rng = random.new(seed)
  units = draw_units(edit rng)
  origin = units.map(_ => 0.0)
  first = Sample { ..Sample.draw(edit rng, units), center: origin }
  second = Sample { ..Sample.draw(edit rng, units), center: origin }

  // With its center here, the second region would touch the first.
  direction = draw_direction(edit rng, units)
  (xs, ys) = (first.furthest(direction), second.furthest(direction))
  touching = List.filled_by(units.size, i => xs[i].plus(ys[i]).to_float())
  expect first.region().separating_direction(second.region().shift(touching)) is none

  gap = math.dot(direction, touching) * 1e-6
  beyond = second.region().shift(touching.map(x => x * (1.0 + 1e-6)))
  if gap > 1e-8 {
    expect first.region().separating_direction(beyond) is not none
  }
}
