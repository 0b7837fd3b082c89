// Strips, disturbances and axes that are real, though they're thinner than the margin.
import ellipsoid { Ellipsoid, Measure }
import math
import random { Rng }
import ./support/helpers { identity, spans }

test "a clock that starts out vague isn't left to drift while it's being read" {
  // The first reading leaves a margin of a few nanoseconds. That's small beside the position.
  var region = Ellipsoid.from_radii([6.4e6, 0.0], [0.0, 1e6])
  drift = Ellipsoid.from_radii([0.0, 0.0], [0.0, 1e-9])
  measure = each(Measure.all)
  for _ in 0..1000 {
    region = region.sum(drift, measure).cut([0.0, 1.0], -1e-9, 1e-9, measure)
      else panic("it holds the center")
  }

  expect spans(region, [0.0, 1.0], -1e-9, 1e-9, 1e-9)
}

// Returns the region with the rounding of a long trip, which is a margin of about 1e-8 units.
fn with_wide_margin(region: Ellipsoid, units: [F64]) -> Ellipsoid {
  trip = Ellipsoid.point(units).shift(units.map(x => 3e7 * x)).shift(units.map(x => -3e7 * x))
  region.sum(trip, :trace)
}

// None of its coordinates is 0, so the vectors that are drawn are independent.
fn draw_dense_vector(edit rng: Rng, units: [F64], scale: F64 = 1.0) -> List<F64> {
  units.map(unit => rng.normal() * unit * scale)
}

// Each axis is far longer than that margin, or far shorter. All are clear of one step's rounding.
fn draw_thin_region(edit rng: Rng, units: [F64], rank: Size) -> Ellipsoid {
  axes = List.filled_by(rank, _ => draw_dense_vector(edit rng, units, [1e-5, 1e-9][rng.below(2)]))
  Ellipsoid.from_axes(units.map(_ => 0.0), axes)
}

type Step = shift | map | sum | cut

test "a step gives as many axes as geometry says, however wide the margin" (
  seed: u64,
  step: Step,
  measure: Measure,
) {
  var rng = random.new(seed)
  units = List.filled_by(rng.between(1, 4), _ => F64(1).ldexp(rng.between(-3, 3)))
  (rank, other_rank) = (rng.between(0, units.size), rng.between(0, units.size))
  region = with_wide_margin(draw_thin_region(edit rng, units, rank), units)
  expect region.rank() == rank

  match step {
    :shift => expect region.shift(draw_dense_vector(edit rng, units)).rank() == rank
    :map => {
      matrix = List.filled_by(other_rank, _ => draw_dense_vector(edit rng, units.map(x => 1.0 / x)))
      expect region.map(matrix + [units.map(x => 1.0 / x)]).rank() == min(rank, other_rank + 1)
    }
    :sum => {
      total = region.sum(draw_thin_region(edit rng, units, other_rank), measure)
      expect total.rank() == min(rank + other_rank, units.size)
    }
    :cut => {
      direction = draw_dense_vector(edit rng, units.map(x => 1.0 / x))
      level = math.dot(direction, region.center())
      narrowed = region.cut(direction, level - 1e-9, level + 1e-9, measure)

      // A glancing cut can magnify the margin past its limit, which adds axes.
      expect (narrowed else panic("it holds the center")).rank() >= rank
    }
  }
}

test "a region that rounding has tilted gains no axis from that" (seed: u64, measure: Measure) {
  var rng = random.new(seed)
  size = rng.between(2, 5)
  rank = rng.between(1, size - 1)
  in_plane = List.filled_by(size, i => F64(Int(i < rank)))
  flat = List.filled_by(2, _ => {
    Ellipsoid.from_axes(
      in_plane.map(_ => 0.0),
      List.filled_by(rank + 2, _ => draw_dense_vector(edit rng, in_plane)),
    )
  })

  // The last coordinate takes on a large multiple of the first, and then gives it back.
  tilted =
    flat[0].map(shear(size, 1000.1)).map(shear(size, -1000.0)).map(shear(size, 1000.0 - 1000.1))
  expect tilted.sum(flat[1], measure).rank() == rank
  expect tilted.map(shear(size, 0.0)[1..]).rank() == rank - 1
}

fn shear(size: Size, amount: F64) -> List<List<F64>> {
  var matrix = identity(size)
  matrix[size - 1][0] = amount
  matrix
}
