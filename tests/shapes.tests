import ellipsoid { Ellipsoid, Mismatch }
import random
import ./exact { Exact }
import ./helpers { are_near, spans }
import ./samples { along, draw_units, draw_vector }

test "a shape matrix gives the extents" {
  oval = Ellipsoid.from_shape([1.0, 0.0], [[4.0, 6.0], [6.0, 25.0]])
  expect spans(oval, [1.0, 0.0], -1.0, 3.0) and spans(oval, [0.0, 1.0], -5.0, 5.0)
  expect are_near(oval.shape().join([]), [4.0, 6.0, 6.0, 25.0], 1e-12)
}

test "a singular shape gives a flat region" {
  expect Ellipsoid.from_shape([0.0; 2], [[0.0, 0.0], [0.0, 0.0]]).rank() == 0
  expect Ellipsoid.from_shape([0.0; 2], [[0.0, 0.0], [0.0, 1e-40]]).rank() == 1
  expect Ellipsoid.from_shape([0.0; 2], [[1e40, 0.0], [0.0, 1e-40]]).rank() == 2

  segment = Ellipsoid.from_shape([0.0; 2], [[0.01, 0.03], [0.03, 0.09]])
  expect segment.rank() == 1 and segment.contains([0.1, 0.3])
}

test "a region's own shape is accepted, and has the same rank" (seed: u64) {
  var rng = random.new(seed)
  units = draw_units(edit rng)
  region =
    Ellipsoid.from_axes(units, List.filled_by(rng.below(6), _ => draw_vector(edit rng, units)))
  again = Ellipsoid.from_shape(units, region.shape())
  expect again.rank() == region.rank()

  precision = if region.rank() == units.size { 1e-13 } else { 1e-6 }
  for i, radius in again.margin() {
    expect radius <= precision * region.shape()[i][i].sqrt() + 1e-130
  }
}

test "a thin shape isn't made any thinner by rounding" (seed: u64) {
  var rng = random.new(seed)
  (x, y) = (1.0 + rng.float(), rng.normal())
  excess = [0.0, 1e-15, 1e-14, 1e-13][rng.below(4)]
  shape: List<List<F64>> = [[x * x, x * y], [x * y, y * y * (1.0 + excess)]]
  across = [y, -x]
  exact_square = along(across, shape.map(row => along(across, row.map(entry => Exact(entry)))))

  reach = Exact(Ellipsoid.from_shape([0.0; 2], shape).extent(across).high)
  expect exact_square.is_at_most(reach.times(reach))
}

test "a shape that's 2e-13 from singular is accepted" {
  shape: List<List<F64>> = [
    [1.0, 1.0, 1.0],
    [1.0, 1.0 + 1e-14, 1.0 + 2e-13],
    [1.0, 1.0 + 2e-13, 1.0],
  ]
  expect spans(Ellipsoid.from_shape([0.0; 3], shape), [1.0; 3], -3.0, 3.0, 1e-5)
}

test "a region's own shape is accepted when a square underflows" {
  segment = Ellipsoid.from_axes([0.0; 2], [[2.0, 1e-200]])
  expect Ellipsoid.from_shape([0.0; 2], segment.shape()).rank() == 1
}

test "a matrix that isn't a shape is refused" {
  expect Ellipsoid.from_shape([0.0], [[-1e-30]]) fails :invalid_shape
  expect Ellipsoid.from_shape([0.0; 2], [[1.0, 1.001], [1.001, 1.0]]) fails :invalid_shape
  expect Ellipsoid.from_shape([0.0; 2], [[1.0, 0.5], [0.0, 1.0]]) fails :invalid_shape
  expect Ellipsoid.from_shape([0.0; 2], [[0.0, 1.0], [1.0, 0.0]]) fails :invalid_shape
  expect Ellipsoid.from_shape([0.0; 2], [[1e-300, 1e300], [1e300, 1e-300]]) fails :invalid_shape
  expect Ellipsoid.from_shape([0.0], [[F64.nan()]]) fails :not_finite

  too_long = Mismatch { expected: 1, found: 2 }
  expect Ellipsoid.from_shape([0.0], [[1.0], [1.0]]) fails :wrong_dimension(too_long)
  expect Ellipsoid.from_shape([0.0], [[1.0, 1.0]]) fails :wrong_dimension(too_long)
}
