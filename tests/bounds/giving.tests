// Giving a region bounds, and reading it afterward.
import ellipsoid { Ellipsoid, Measure, Mismatch }
import ../support/helpers { between, bounded, disc, infinity, is_bounded, spans, unbounded }

test "infinite bounds narrow to the extents, and leave the ellipsoid alone" {
  region = bounded(disc(), [unbounded; 2], each(Measure.all))
  expect region.has_bounds()
    and is_bounded(region, 0, -1.0, 1.0)
    and is_bounded(region, 1, -1.0, 1.0)
  expect region.without_bounds() == disc() and region != disc()
}

test "a region without bounds counts as having its extents" {
  oval = Ellipsoid.from_radii([10.0, 20.0], [3.0, 4.0])
  expect not oval.has_bounds()
  expect oval.bounds() == [oval.extent([1.0, 0.0]), oval.extent([0.0, 1.0])]
}

test "bounds read back exactly, and only narrow" {
  measure = each(Measure.all)
  region = bounded(disc(10.0), [between(0.0, 1.0), between(0.1, 2.0)], measure)
  expect region.bounds() == [between(0.0, 1.0), between(0.1, 2.0)]

  again = bounded(region, [between(-5.0, 0.7), unbounded], measure)
  expect again.bounds() == [between(0.0, 0.7), between(0.1, 2.0)]
}

test "bounds cut the ellipsoid from first to last, which narrows them in turn" {
  measure = each(Measure.all)
  region = bounded(disc(5.0), [between(3.0, 4.0), between(1.0, infinity)], measure)
  top = disc(5.0).extent([0.0, 1.0]).high
  by_hand = disc(5.0).cut([1.0, 0.0], 3.0, 4.0, measure)?.cut([0.0, 1.0], 1.0, top, measure)
  expect region.without_bounds() == by_hand

  chord = bounded(disc(5.0), [between(3.0, 3.0), unbounded], measure)
  expect chord.rank() == 1 and is_bounded(chord, 0, 3.0, 3.0) and is_bounded(chord, 1, -4.0, 4.0)
}

test "an extent is what the ellipsoid's and the box's share" {
  measure = each(Measure.all)
  corner = bounded(disc(10.0), [between(0.0, 1.0), between(0.0, 2.0)], measure)
  expect spans(corner, [1.0, 1.0], 0.0, 3.0) and spans(corner, [0.0, 0.0], 0.0, 0.0)

  barrel = bounded(disc(), [between(-0.8, 0.8), unbounded], measure)
  expect spans(barrel, [-2.0, 0.0], -1.6, 1.6)
  expect spans(barrel, [1.0, 1.0], -F64(2).sqrt(), F64(2).sqrt())
}

test "a point outside either the box or the ellipsoid isn't contained" {
  barrel = bounded(disc(), [between(-0.8, 0.8), unbounded], each(Measure.all))
  expect barrel.contains([0.8, 0.5]) and barrel.contains([-0.8, 0.5])
  expect not barrel.contains([0.9, 0.0]) and not barrel.contains([0.75, 0.75])
  expect not barrel.contains([F64(each(0.8, -0.8)) * (1.0 + F64.epsilon()), 0.0])
  expect barrel.contains([0.9]) fails :wrong_dimension(Mismatch { expected: 2, found: 1 })
}

test "bounds that leave nothing are empty, and ones that touch aren't" {
  measure = each(Measure.all)
  expect disc().with_bounds([between(2.0, 3.0), unbounded], measure) is none
  expect disc().with_bounds([unbounded, between(infinity, infinity)], measure) is none
  expect disc().with_bounds([between(-infinity, -infinity), unbounded], measure) is none

  // Each of these meets the disc, so only the tightening shows that together they don't.
  expect disc().with_bounds([between(0.9, 1.0); 2], measure) is none

  expect bounded(disc(5.0), [between(3.0, 9.0), between(4.0, 9.0)], measure).contains([3.0, 4.0])
  left = bounded(disc(), [between(-1.0, 0.3), unbounded], measure)
  expect bounded(left, [between(0.3, 1.0), unbounded], measure).bounds()[0] == between(0.3, 0.3)
  expect left.with_bounds([between(0.3 + 1e-16, 1.0), unbounded], measure) is none
}

test "bounds that miss the ellipsoid can give a region, which has points that the old one lacked" {
  region = bounded(disc(), [between(0.75, 2.0); 2], :volume)
  expect region.contains([0.83, 0.76]) and not disc().contains([0.83, 0.76])
}

test "bad bounds are refused, even after a pair that misses" {
  (first, measure) = (each(unbounded, between(2.0, 3.0)), each(Measure.all))
  expect disc().with_bounds([first, between(1.0, 0.0)], measure) fails :reversed_bounds
  expect disc().with_bounds([first, between(F64.nan(), 0.0)], measure) fails :not_finite
  expect disc().with_bounds([first, between(0.0, F64.nan())], measure) fails :not_finite

  too_many = Mismatch { expected: 2, found: 3 }
  expect disc().with_bounds([first; 3], measure) fails :wrong_dimension(too_many)
}

test "a region with no coordinates can have bounds" {
  region = bounded(Ellipsoid.point([]), [], each(Measure.all))
  expect region.has_bounds() and region.bounds().is_empty() and region.contains([])
}
