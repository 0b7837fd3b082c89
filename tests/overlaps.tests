import ellipsoid { Ellipsoid, Measure, Mismatch }
import random
import ./support/exact { Exact }
import ./support/helpers { are_near, disc, overlapped, read_gauge, spans }
import ./support/plain
import ./support/plants { Mixing }
import ./support/samples { Sample, draw_direction, draw_units, holds }
import ./support/trials { allowance, half_extent, largest_bound }

test "a lens is enclosed by the circle through its tips" {
  lens =
    overlapped(Ellipsoid.ball([-3.0, 0.0], 5.0), Ellipsoid.ball([3.0, 0.0], 5.0), each(Measure.all))
  expect are_near(lens.center(), [0.0, 0.0], 1e-6) and spans(lens, [0.0, 1.0], -4.0, 4.0)
}

test "a region that's inside the other comes back unchanged, in either order" {
  small = Ellipsoid.from_radii([1.0, 0.0], [1.0, 2.0])
  large = Ellipsoid.ball([0.0, 0.0], 4.0)
  measure = each(Measure.all)
  expect small.overlap(large, measure) == small and large.overlap(small, measure) == small
  expect small.overlap(small, measure) == small
}

test "regions that touch leave a speck, and regions just apart leave nothing" {
  measure = each(Measure.all)
  disc = Ellipsoid.ball([0.0, 0.0], 2.0)
  speck = overlapped(disc, Ellipsoid.ball([3.0, 4.0], 3.0), measure)
  expect speck.contains([1.2, 1.6]) and speck.trace() < 1e-12
  expect disc.overlap(Ellipsoid.ball([3.0, 4.0], 3.0 - 1e-12), measure) is none
}

test "two intervals overlap in just their common part" {
  common = overlapped(Ellipsoid.ball([0.0], 5.0), Ellipsoid.ball([4.0], 3.0), each(Measure.all))
  expect spans(common, [1.0], 1.0, 5.0)
}

test "flat regions meet in flatter ones" {
  measure = each(Measure.all)
  floor = Ellipsoid.from_radii([0.0; 3], [5.0, 5.0, 0.0])
  wall = Ellipsoid.from_axes([4.0, 0.0, 0.0], [[3.0, 0.0, 0.0], [0.0, 6.0, 8.0]])
  seam = overlapped(floor, wall, measure)

  // A trim that gains less than 1e-12 of the size isn't made, so an end can be a little further
  // out.
  expect seam.rank() == 1 and spans(seam, [1.0, 0.0, 0.0], 1.0, 5.0, 4e-12)

  pole = Ellipsoid.from_axes([1.0, 2.0, 0.0], [[0.3, 0.1, 7.0]])
  foot = overlapped(floor, pole, measure)
  expect foot.rank() == 0 and are_near(foot.center(), [1.0, 2.0, 0.0], 1e-12)

  expect floor.overlap(floor.shift([0.0, 0.0, 1e-12]), measure) is none
}

test "a wide tilted disc slices a ball exactly" {
  disc = Ellipsoid.from_axes([0.0; 3], [[60.0, 80.0, 0.0], [-48.0, 36.0, 80.0]])
  slice = overlapped(Ellipsoid.ball([0.0; 3], 1.0), disc, each(Measure.all))
  expect slice.rank() == 2 and slice.trace().is_near(2.0, 1e-11)
}

test "a point on the rim of both regions isn't lost" (seed: u64, measure: Measure) {
  var rng = random.new(seed)
  units = draw_units(edit rng)
  first = Sample.draw(edit rng, units)
  toward = draw_direction(edit rng, units)
  point = first.furthest(toward)

  // The second region is moved so that its own rim passes exactly through that point. If the two
  // face each other there, it's the only point that they share.
  second = Sample { ..Sample.draw(edit rng, units), center: units.map(_ => 0.0) }
  rim = second.furthest(
    if rng.chance(0.2) { toward.map(x => -x) } else { draw_direction(edit rng, units) }
  )
  moved = shifted_exactly(second.region(), List.filled_by(units.size, i => point[i].minus(rim[i])))

  both = overlapped(first.region(), moved, measure)
  expect holds(both, point)
  expect not first.region().is_smaller(both, measure) and not moved.is_smaller(both, measure)
}

// The offset is too precise for a float, so it's applied a few digits at a time.
fn shifted_exactly(region: Ellipsoid, offset: [Exact]) -> Ellipsoid {
  digits = offset.map(x => x.to_float())
  if digits.all(x => x == 0.0) { return region }
  rest = List.filled_by(offset.size, i => offset[i].minus(Exact(digits[i])))
  shifted_exactly(region, rest).shift(digits)
}

test "an overlap is the smallest of its family, and is empty when a member is" (
  seed: u64,
  measure: Measure,
) {
  var rng = random.new(seed)
  (first_oval, first) = plain.draw_oval(edit rng)
  (second_oval, second) = plain.draw_oval(edit rng)
  least = plain.least_overlap(first_oval, second_oval, measure)
  match first.overlap(second, measure) {
    some(both) => expect (plain.size_of(both, measure) / least).is_near(1.0, 1e-7)
    none => expect least < 0.0
  }
}

test "regions in different spaces have no overlap to ask for" {
  mismatch = Mismatch { expected: 1, found: 2 }
  expect Ellipsoid.point([0.0]).overlap(Ellipsoid.point([0.0, 0.0]), :trace) fails :wrong_dimension(
    mismatch
  )
}

test "a sliver that only a margin shows isn't lost" {
  // The round trip rounds the center to 3, where the two discs would only touch.
  blurred = Ellipsoid.ball([3.0 - 4e-9, 0.0], 2.0).shift([1e8, 0.0]).shift([-1e8, 0.0])
  expect blurred.center() == [3.0, 0.0]
  sliver = overlapped(disc(), blurred, each(Measure.all))
  expect sliver.contains([1.0 - 2.5e-9, 7e-5])
}

test "an overlap of two readings knows a conserved quantity as well as they do" (
  seed: u64,
  measure: Measure,
) {
  var rng = random.new(seed)
  moving = rng.between(2, 3)
  mixing = Mixing.draw(edit rng, moving + 1)
  axes = List.filled_by(moving, i => mixing.forward.map(row => row[i]))
  (center, quantity) = (mixing.forward.map(row => row.sum()), mixing.back[moving])

  // A long detour leaves a margin that's far wider than a step's rounding.
  far = center.map(x => 1e5 * x)
  region = Ellipsoid.from_axes(center, axes).shift(far).shift(far.map(x => -x))
  error = [0.0, 0.25][rng.below(2)]
  first = read_gauge(region, mixing.back[0], error, error, measure)
  second = read_gauge(region, mixing.back[1], error, error, measure)
  both = overlapped(first, second, measure)
  before = half_extent(region, quantity)
  brought = 3.0 * 1e-14 * largest_bound(region) * quantity.sum(x => x.abs())
  expect half_extent(both, quantity) <= before + allowance(brought, before)
}
