import ellipsoid { Ellipsoid, Mismatch }
import ./support/helpers { are_near, spans }

test "an extent is the range of a dot product" {
  oval = Ellipsoid.from_radii([10.0, 20.0], [3.0, 4.0])
  expect spans(oval, [1.0, 0.0], 7.0, 13.0)
  expect spans(oval, [0.0, -2.0], -48.0, -32.0)
  expect spans(oval, [1.0, 1.0], 25.0, 35.0)
  expect spans(oval, [0.0, 0.0], 0.0, 0.0)
  expect oval.center() == [10.0, 20.0]
}

test "any number of axes come down to the region's rank" {
  disc = Ellipsoid.from_axes([0.0; 3], [
    [1.0, 1.0, 0.0],
    [0.0, 1.0, 1.0],
    [1.0, 2.0, 1.0],
    [1.0, 0.0, -1.0],
  ])
  expect disc.dimension() == 3 and disc.rank() == 2
  expect are_near(disc.shape().join([]), [3.0, 3.0, 0.0, 3.0, 6.0, 3.0, 0.0, 3.0, 3.0], 1e-12)
  expect spans(disc, [1.0, -1.0, 1.0], 0.0, 0.0)
}

test "the ellipsoid around a box passes through its corners" {
  around = Ellipsoid.around_box([0.0, 0.0, 0.0], [1.0, 2.0, 0.0])
  expect around.rank() == 2
  expect spans(around, [2.0, 1.0, 0.0], -4.0, 4.0)
  expect Ellipsoid.around_box([0.0], [-1.0]) fails :negative_radius
}

test "a point has no axes" {
  point = Ellipsoid.point([1.0, 2.0])
  expect point.rank() == 0 and spans(point, [1.0, 1.0], 3.0, 3.0)
  expect Ellipsoid.ball([1.0, 2.0], 0.0).rank() == 0
}

test "coordinates in very different units keep their own precision" {
  region = Ellipsoid.from_radii([0.0, 0.0], [1e100, 1e-100])
  expect region.rank() == 2
  expect spans(region, [0.0, 1.0], -1e-100, 1e-100, 1e-112)
}

test "a radius too small to square is kept in the margin" {
  expect spans(Ellipsoid.ball([0.0], 1e-200), [1.0], -1e-200, 1e-200, 1e-140)
}

test "bad input is refused as a region is made or measured" {
  bad = each(F64.nan(), F64.infinity())
  expect Ellipsoid.point([bad]) fails :not_finite
  expect Ellipsoid.ball([0.0], bad) fails :not_finite
  expect Ellipsoid.from_axes([0.0], [[bad]]) fails :not_finite
  expect Ellipsoid.point([0.0]).extent([bad]) fails :not_finite
  expect Ellipsoid.ball([0.0], -1.0) fails :negative_radius
  expect Ellipsoid.ball([], bad) fails :not_finite
  expect Ellipsoid.ball([], -1.0) fails :negative_radius

  too_long = Mismatch { expected: 1, found: 2 }
  expect Ellipsoid.from_radii([0.0], [1.0, 1.0]) fails :wrong_dimension(too_long)
  expect Ellipsoid.from_axes([0.0], [[1.0], [1.0, 1.0]]) fails :wrong_dimension(too_long)
  expect Ellipsoid.point([0.0]).extent([1.0, 1.0]) fails :wrong_dimension(too_long)
}

test "overflow is reported as a region is made or measured" {
  expect Ellipsoid.ball([0.0, 0.0], 1e200) fails :overflow
  expect Ellipsoid.ball([0.0], 1e100).extent([1e300]) fails :overflow
}
