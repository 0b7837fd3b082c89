import ellipsoid { Ellipsoid }
import math { pi }
import random
import ./support/helpers { are_near }

test "volume and trace match the textbook formulas" {
  expect Ellipsoid.ball([5.0], 2.0).volume().is_near(4.0, 1e-12)
  expect Ellipsoid.from_axes([0.0; 2], [[2.0, 1.0], [0.0, 3.0]]).volume().is_near(6.0 * pi, 1e-12)

  egg = Ellipsoid.from_radii([0.0; 3], [1.0, 2.0, 3.0])
  expect egg.volume().is_near(8.0 * pi, 1e-12) and egg.trace().is_near(14.0, 1e-12)
  expect Ellipsoid.from_radii([0.0; 2], [1.0, 0.0]).volume() == 0.0
}

test "a ball in four dimensions, and a region in none, have the textbook sizes" {
  ball = Ellipsoid.ball([0.0; 4], 2.0)
  expect ball.volume().is_near(8.0 * pi * pi, 1e-9) and ball.trace().is_near(16.0, 1e-9)
  expect Ellipsoid.point([]).volume() == 1.0 and Ellipsoid.point([]).trace() == 0.0
}

test "volume keeps its precision in very different units" {
  sheared = Ellipsoid.from_axes([0.0; 2], [[1e30, 2e-30], [3e30, 1e-30]])
  expect sheared.volume().is_near(5.0 * pi, 1e-12)
}

test "the two measures can disagree" {
  needle = Ellipsoid.from_radii([0.0; 2], [10.0, 0.01])
  ball = Ellipsoid.ball([0.0; 2], 1.0)
  expect needle.is_smaller(ball, :volume) and ball.is_smaller(needle, :trace)
  expect not ball.is_smaller(ball, each(:volume, :trace))
}

test "flat regions are compared by rank, and then by their own volume" {
  long = Ellipsoid.from_axes([0.0; 2], [[30.0, 40.0]])
  short = Ellipsoid.from_axes([0.0; 2], [[49.0, 0.0]])
  expect short.is_smaller(long, :volume) and not long.is_smaller(short, :volume)
  expect long.is_smaller(Ellipsoid.ball([0.0; 2], 1e-9), :volume)
}

test "the semi-axes are perpendicular, in order, and give the same region" (seed: u64) {
  var rng = random.new(seed)
  center = List.filled(rng.between(1, 5), 0.0)
  region =
    Ellipsoid.from_axes(center, List.filled_by(rng.below(7), _ => center.map(_ => rng.normal())))

  axes = region.semi_axes()
  expect axes.size == region.rank()
  expect axes.map(axis => -math.dot(axis, axis)).is_sorted()
  for j in 0..axes.size {
    for i in 0..j { expect math.dot(axes[i], axes[j]).is_near(0.0, 1e-12) }
  }

  again = Ellipsoid.from_axes(center, axes)
  expect are_near(again.shape().join([]), region.shape().join([]), 1e-11)
}
