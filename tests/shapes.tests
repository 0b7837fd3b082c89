import ellipsoid { Ellipsoid, Mismatch }
import math
import random { Rng }
import ./support/exact { Exact }
import ./support/helpers { are_near, spans }
import ./support/samples { along, draw_direction, draw_units, draw_vector }

test "a shape matrix gives the extents" {
  oval = Ellipsoid.from_shape([1.0, 0.0], [[4.0, 6.0], [6.0, 25.0]])
  expect spans(oval, [1.0, 0.0], -1.0, 3.0) and spans(oval, [0.0, 1.0], -5.0, 5.0)
  expect are_near(oval.shape().join([]), [4.0, 6.0, 6.0, 25.0], 1e-12)
}

test "a singular shape gives a flat region" {
  expect Ellipsoid.from_shape([0.0; 2], [[0.0, 0.0], [0.0, 0.0]]).rank() == 0
  expect Ellipsoid.from_shape([0.0; 2], [[0.0, 0.0], [0.0, 1e-40]]).rank() == 1
  expect Ellipsoid.from_shape([0.0; 2], [[1e40, 0.0], [0.0, 1e-40]]).rank() == 2

  segment = Ellipsoid.from_shape([0.0; 2], [[0.01, 0.03], [0.03, 0.09]])
  expect segment.rank() == 1 and segment.contains([0.1, 0.3])
}

test "a region's own shape is accepted, and has the same rank" (seed: u64) {
  var rng = random.new(seed)
  units = draw_units(edit rng)
  region =
    Ellipsoid.from_axes(units, List.filled_by(rng.below(6), _ => draw_vector(edit rng, units)))
  again = Ellipsoid.from_shape(units, region.shape())
  expect again.rank() == region.rank()

  precision = if region.rank() == units.size { 1e-13 } else { 1e-6 }
  for i, radius in again.margin() {
    expect radius <= precision * region.shape()[i][i].sqrt() + 1e-130
  }
}

test "a thin shape isn't made any thinner by rounding" (seed: u64) {
  var rng = random.new(seed)
  (x, y) = (1.0 + rng.float(), rng.normal())
  excess = [0.0, 1e-15, 1e-14, 1e-13][rng.below(4)]
  shape: List<List<F64>> = [[x * x, x * y], [x * y, y * y * (1.0 + excess)]]
  across = [y, -x]
  exact_square = along(across, shape.map(row => along(across, row.map(entry => Exact(entry)))))

  reach = Exact(Ellipsoid.from_shape([0.0; 2], shape).extent(across).high)
  expect exact_square.is_at_most(reach.times(reach))
}

test "a shape that's 2e-13 from singular is accepted" {
  shape: List<List<F64>> = [
    [1.0, 1.0, 1.0],
    [1.0, 1.0 + 1e-14, 1.0 + 2e-13],
    [1.0, 1.0 + 2e-13, 1.0],
  ]
  expect spans(Ellipsoid.from_shape([0.0; 3], shape), [1.0; 3], -3.0, 3.0, 1e-5)
}

test "a region's own shape is accepted when a square underflows" {
  segment = Ellipsoid.from_axes([0.0; 2], [[2.0, 1e-200]])
  expect Ellipsoid.from_shape([0.0; 2], segment.shape()).rank() == 1
}

// Returns a semidefinite shape of any rank, with less than 1e-12 of its diagonal added or taken
// away. Some of its coordinates are so small that their squares underflow.
fn draw_nearly_semidefinite(edit rng: Rng) -> List<List<F64>> {
  units = List.filled_by(rng.between(1, 6), _ => [1.0, 1.0, 1e9, 1e-158, 1e-200][rng.below(5)])
  axes = List.filled_by(rng.between(1, units.size), _ => {
    draw_vector(edit rng, units, [1.0, 1.0, 1e-7][rng.below(3)])
  })

  rows = List.filled_by(units.size, i => axes.map(axis => axis[i]))
  var shape = rows.map(x => rows.map(y => math.dot(x, y)))
  scales = List.filled_by(units.size, i => shape[i][i].sqrt())
  for i in 0..units.size {
    for j in 0..=i {
      error = [0.0, 0.01, 0.9][rng.below(3)] * 1e-12 * (2.0 * rng.float() - 1.0) / F64(units.size)
      shape[i][j] += error * scales[i] * scales[j]
      shape[j][i] = shape[i][j]
    }
  }

  shape
}

// The proofs say nothing about a shape that's slightly indefinite.
test "a shape within the tolerance is accepted, and reaches as far as it says" (seed: u64) {
  check_nearly_semidefinite(seed)
}

fn check_nearly_semidefinite(seed: u64) {
  var rng = random.new(seed)
  shape = draw_nearly_semidefinite(edit rng)
  region = Ellipsoid.from_shape(shape.map(_ => 0.0), shape)

  sizes = List.filled_by(shape.size, i => shape[i][i].sqrt() + 1e-100)
  direction = draw_direction(edit rng, sizes)
  square = along(direction, shape.map(row => along(direction, row.map(entry => Exact(entry)))))
  reach = region.extent(direction).high
  expect square.is_at_most(Exact(reach).times(Exact(reach)))
  expect reach <= max(square.to_float(), 0.0).sqrt() + 1e-4
}

test "a segment's shape in sixty dimensions doesn't give a thick region" {
  line = List.filled(60, 1.0)
  region = Ellipsoid.from_shape(line.map(_ => 0.0), line.map(_ => copy line))
  expect spans(region, [1.0, -1.0] + List.filled(58, 0.0), 0.0, 0.0, 1e-5)
}

test "a singular shape in five dimensions that's nearly 1e-12 off doesn't give a thick region" {
  check_nearly_semidefinite(6241697709826792963)
}

test "a singular shape stays thin, whatever its dimension and rank" (seed: u64) {
  var rng = random.new(seed)
  units = List.filled(rng.between(1, 40), 1.0)
  axes = List.filled_by(rng.between(1, units.size), _ => draw_vector(edit rng, units))

  // The first coordinate is repeated, so every point has the two the same.
  rows = List.filled_by(units.size + 1, i => axes.map(axis => axis[max(i - 1, 0)]))
  shape = rows.map(x => rows.map(y => math.dot(x, y)))
  region = Ellipsoid.from_shape(rows.map(_ => 0.0), shape)
  across = [1.0, -1.0] + List.filled(units.size - 1, 0.0)
  expect spans(region, across, 0.0, 0.0, 1e-5 * shape[0][0].sqrt() + 1e-130)
}

test "a matrix that isn't a shape is refused" {
  expect Ellipsoid.from_shape([0.0], [[-1e-30]]) fails :invalid_shape
  expect Ellipsoid.from_shape([0.0; 2], [[1.0, 1.001], [1.001, 1.0]]) fails :invalid_shape
  expect Ellipsoid.from_shape([0.0; 2], [[1.0, 0.5], [0.0, 1.0]]) fails :invalid_shape
  expect Ellipsoid.from_shape([0.0; 2], [[0.0, 1.0], [1.0, 0.0]]) fails :invalid_shape
  expect Ellipsoid.from_shape([0.0; 2], [[1e-300, 1e300], [1e300, 1e-300]]) fails :invalid_shape
  expect Ellipsoid.from_shape([0.0], [[F64.nan()]]) fails :not_finite

  too_long = Mismatch { expected: 1, found: 2 }
  expect Ellipsoid.from_shape([0.0], [[1.0], [1.0]]) fails :wrong_dimension(too_long)
  expect Ellipsoid.from_shape([0.0], [[1.0, 1.0]]) fails :wrong_dimension(too_long)
}
