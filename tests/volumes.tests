// Sizes by volume, which mustn't depend on the coordinates' units. Exact determinants say what's
// right.
import ellipsoid { Ellipsoid }
import random { Rng }
import ./support/exact { Exact, exact_dot }

// The units are powers of two, so changing to them rounds nothing.
fn draw_far_apart_units(edit rng: Rng) -> List<F64> {
  List.filled_by(rng.between(2, 4), _ => F64(1).ldexp(rng.between(-100, 100)))
}

fn draw_axes(edit rng: Rng, rank: Size, size: Size) -> List<List<F64>> {
  List.filled_by(rank, _ => List.filled_by(size, _ => rng.normal()))
}

fn in_units(vector: [F64], units: [F64]) -> List<F64> {
  List.filled_by(units.size, i => vector[i] * units[i])
}

fn region_of(axes: [List<F64>], units: [F64]) -> Ellipsoid {
  Ellipsoid.from_axes(units.map(_ => 0.0), axes.map(axis => in_units(axis, units)))
}

fn determinant(matrix: [List<Exact>]) -> Exact {
  first = matrix.first() else return Exact(1.0)
  var total = Exact(0.0)
  for j, entry in first {
    term = entry.times(determinant(matrix[1..].map(row => row[..j] + row[j + 1..])))
    total = if j % 2 == 0 { total.plus(term) } else { total.minus(term) }
  }

  total
}

// Returns the square of the length, area or volume that the axes span.
fn squared_size(axes: [List<F64>], units: [F64]) -> Exact {
  exact_axes = axes.map(axis => in_units(axis, units).map(x => Exact(x)))
  determinant(exact_axes.map(x => exact_axes.map(y => exact_dot(x, y))))
}

test "regions of one rank are ordered as their exact determinants are" (seed: u64) {
  var rng = random.new(seed)
  units = draw_far_apart_units(edit rng)
  rank = rng.between(1, units.size)
  both = List.filled_by(2, _ => draw_axes(edit rng, rank, units.size))
  (first, second) = (region_of(both[0], units), region_of(both[1], units))

  is_smaller = squared_size(both[0], units).is_at_most(squared_size(both[1], units))
  expect first.is_smaller(second, :volume) == is_smaller
  expect second.is_smaller(first, :volume) != is_smaller
  if rank == units.size { expect (first.volume() < second.volume()) == is_smaller }
}

test "a volume is the same in any units" (seed: u64) { check_volume(seed) }

test "rounding in two large coordinates doesn't swamp a small one" {
  check_volume(u64(each(0..40)))
}

fn check_volume(seed: u64) {
  var rng = random.new(seed)
  units = draw_far_apart_units(edit rng)
  axes = draw_axes(edit rng, units.size, units.size)
  unit_ball = Ellipsoid.ball(units.map(_ => 0.0), 1.0)
  ratio = Exact(region_of(axes, units).volume() / unit_ball.volume())
  square = squared_size(axes, units)
  expect ratio.times(ratio).is_at_most(square.times(Exact(1.0 + 1e-7)))
  expect square.times(Exact(1.0 - 1e-7)).is_at_most(ratio.times(ratio))
}

test "a cut by volume gives the same region in any units, flat or not" (seed: u64) {
  var rng = random.new(seed)
  units = draw_far_apart_units(edit rng)
  axes = draw_axes(edit rng, rng.between(1, units.size), units.size)
  (normal, probe) = (units.map(_ => rng.normal()), units.map(_ => rng.normal()))
  high = 0.3 * region_of(axes, units.map(_ => 1.0)).extent(normal).high

  reaches = [units, units.map(_ => 1.0)].map(chosen => {
    inverses = chosen.map(unit => 1.0 / unit)
    region = region_of(axes, chosen).cut(in_units(normal, inverses), 0.0, high, :volume)
    (region else panic("the strip holds the center")).extent(in_units(probe, inverses)).high
  })

  expect reaches[0].is_near(reaches[1], 1e-5)
}

test "a cut by volume helps a disc that ties two large coordinates together" (seed: u64) {
  check_tied_disc(seed)
}

test "the rounding between two large coordinates that a disc ties together isn't taken for area" {
  check_tied_disc(0)
}

fn check_tied_disc(seed: u64) {
  var rng = random.new(seed)
  units = [1.0, 1.0, F64(1).ldexp(-rng.below(100))]
  disc = region_of(draw_axes(edit rng, 2, 2).map(axis => [axis[0], 3.0 * axis[0], axis[1]]), units)
  direction = units.map(unit => rng.normal() / unit)
  expect disc.cut(direction, 0.0, 0.3 * disc.extent(direction).high, :volume) != disc
}
