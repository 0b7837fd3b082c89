// How each step moves a region's bounds.
import ellipsoid { Ellipsoid, Measure }
import ../support/helpers {
  between, bounded, disc, infinity, is_bounded, narrowed, spans, unbounded,
}

const motion: List<List<F64>> = [[1.0, 1.0], [0.0, 1.0]]

fn segment(x: F64, y: F64) -> Ellipsoid { Ellipsoid.from_axes([0.0, 0.0], [[x, y]]) }

// Returns the ellipsoid around a box at the origin, with that box as its bounds.
fn rectangle(x: F64, y: F64, measure: Measure) -> Ellipsoid {
  bounded(Ellipsoid.around_box([0.0, 0.0], [x, y]), [between(-x, x), between(-y, y)], measure)
}

fn corner(measure: Measure) -> Ellipsoid {
  bounded(disc(10.0), [between(0.0, 1.0), between(0.0, 2.0)], measure)
}

test "a map by any matrix, or a shift, takes the box to its image" {
  region = corner(each(Measure.all))
  line = region.map([[1.0, -1.0]]).shift([5.0])
  expect line.dimension() == 1 and is_bounded(line, 0, 3.0, 6.0)
  expect line.without_bounds() == region.without_bounds().map([[1.0, -1.0]]).shift([5.0])

  lifted = region.map([[0.0, -1.0], [0.0, 0.0], [1.0, 0.0]])
  expect lifted.bounds() == [between(-2.0, 0.0), between(0.0, 0.0), between(0.0, 1.0)]
  expect region.map([]).has_bounds()
}

test "a sum has bounds if either region has" {
  measure = each(Measure.all)
  (cart, gust) = (rectangle(10.0, 3.0, measure).map(motion), segment(0.05, 0.1))
  for total in [cart.sum(gust, measure), gust.sum(cart, measure)] {
    expect total.has_bounds() and is_bounded(total, 0, -13.05, 13.05)
  }

  expect is_bounded(cart.sum(corner(measure), measure), 1, -3.0, 5.0)
  expect not gust.sum(gust, measure).map(motion).shift([1.0, 1.0]).has_bounds()
}

test "bounds keep a pushed cart to its true reach" {
  measure = each(Measure.all)
  var region = bounded(Ellipsoid.point([0.0, 0.0]), [unbounded; 2], measure)
  for _ in 0..50 {
    region = region.map(motion).sum(segment(0.025, 0.05), measure)
  }

  expect is_bounded(region, 0, -62.5, 62.5) and is_bounded(region, 1, -2.5, 2.5)
}

test "the ellipsoid keeps a turning box from growing" {
  root = F64(0.5).sqrt()
  var region = bounded(disc(), [unbounded; 2], each(Measure.all))
  for _ in 0..100 { region = region.map([[root, -root], [root, root]]) }
  expect is_bounded(region, 0, -1.0, 1.0) and is_bounded(region, 1, -1.0, 1.0)
}

// The disc's coordinates add up to 0 and the box's to more, which no single coordinate shows.
fn secretly_empty(measure: Measure) -> Ellipsoid {
  tilted = Ellipsoid.from_axes([0.0; 3], [[10.0, -10.0, 0.0], [0.0, 10.0, -10.0]])
  bounded(tilted, [between(0.001, 1.0); 3], measure)
}

test "a box that misses its ellipsoid still gives regions, whose bounds aren't reversed" {
  measure = each(Measure.all)
  (region, sign) = (secretly_empty(measure), each(1.0, -1.0))
  extent = region.extent([sign; 3])
  expect extent.low == extent.high and extent.low.abs() < 1e-9

  total = region.map([[sign; 3]])
  expect total.bounds()[0].low == total.bounds()[0].high and total.bounds()[0].low.abs() < 1e-9

  // Each sum tightens a little more, until one finds that nothing is left.
  var later = region
  for _ in 0..20 {
    later = later.shift([0.0; 3]).sum(Ellipsoid.point([0.0; 3]), measure)
    expect later.bounds().all(side => side.low <= side.high)
  }
}

test "a cut that narrows only a bound is kept, and one that narrows nothing changes nothing" {
  measure = each(Measure.all)
  barrel = narrowed(bounded(disc(), [unbounded; 2], measure), [1.0, 0.0], -0.8, 0.8, measure)
  expect barrel.without_bounds() == disc()
  expect barrel.bounds()[0] == between(-0.8, 0.8) and is_bounded(barrel, 1, -1.0, 1.0)
  expect spans(barrel, [-2.0, 0.0], -1.6, 1.6)
  expect spans(barrel, [1.0, 1.0], -F64(2).sqrt(), F64(2).sqrt())
  expect not barrel.contains([0.9, 0.0]) and not barrel.contains([0.75, 0.75])
  expect barrel.contains([0.8, 0.5])

  expect barrel.cut([1.0, 0.0], -0.9, 0.9, measure) == barrel
  expect barrel.cut([1.0, 0.0], -0.8, 0.8, measure) == barrel
  expect barrel.cut([0.0, 0.0], 0.0, 0.0, measure) == barrel
  expect barrel.cut([1.0, 0.0], 0.85, 1.0, measure) is none
  expect narrowed(barrel, [1.0, 0.0], 0.8, 1.0, measure).bounds()[0] == between(0.8, 0.8)
}

test "a cut that narrows nothing doesn't tighten, though that would help" {
  measure = each(Measure.all)
  region = corner(measure)
  expect bounded(region, [unbounded; 2], measure).is_smaller(region, measure)
  expect region.cut([1.0, 1.0], -infinity, infinity, measure) == region
}

test "a reading bounds the cart exactly" {
  measure = each(Measure.all)
  predicted = rectangle(10.0, 3.0, measure).map(motion).sum(segment(0.05, 0.1), measure)
  region = narrowed(predicted, [1.0, 0.0], 4.0, 5.0, measure)
  expect region.bounds()[0] == between(4.0, 5.0) and is_bounded(region, 1, -3.1, 3.1)

  start = Ellipsoid.around_box([0.0, 0.0], [10.0, 3.0])
  plain =
    narrowed(start.map(motion).sum(segment(0.05, 0.1), :volume), [1.0, 0.0], 4.0, 5.0, :volume)
  ends = plain.bounds().map(side => "{side.low.to_fixed(2)} to {side.high.to_fixed(2)}")
  expect ends == ["3.79 to 5.20", "-5.24 to 5.99"]
}

test "a cut in any direction keeps the part of the box that's in the strip" {
  measure = each(Measure.all)
  region = corner(measure)
  above = narrowed(region, [1.0, 1.0], 2.5, infinity, measure)
  for tip in [above, narrowed(region, [-3.0, -3.0], -infinity, -7.5, measure)] {
    expect is_bounded(tip, 0, 0.5, 1.0) and is_bounded(tip, 1, 1.5, 2.0)
  }

  expect region.cut([1.0, 1.0], 3.1, 4.0, measure) is none
  expect narrowed(region, [1.0, 1.0], 3.0, 4.0, measure).contains([1.0, 2.0])
}

test "a cut is empty if its tightening leaves nothing" {
  measure = each(Measure.all)
  region = secretly_empty(measure)
  extent = region.extent([1.0, 0.0, 0.0])
  expect region.cut([1.0, 0.0, 0.0], 0.9 * extent.high, extent.high, measure) is none
}

test "bounds take a reading even where the region is thinner than its margin" {
  measure = each(Measure.all)
  vague = bounded(disc(1e20), [unbounded; 2], measure)
  region = narrowed(narrowed(vague, [1.0, 0.0], 4.0, 5.0, measure), [0.0, 1.0], 4.0, 5.0, measure)
  expect region.bounds() == [between(4.0, 5.0); 2]
}

test "a coordinate that no step moves never gets wider" {
  set_time_limit(120s)
  measure = each(Measure.all)
  var region = rectangle(1.0, 1.0, measure)
  for _ in 0..10_000 {
    region = narrowed(region.sum(segment(0.1, 0.0), measure), [1.0, 0.0], -0.5, 0.5, measure)
    alone = region.without_bounds().extent([0.0, 1.0])
    expect -1.5 <= alone.low and alone.high <= 1.5
  }

  // The segment's margin costs y one rounding, at the first sum.
  reach = 1.0 + F64.epsilon()
  expect region.bounds() == [between(-0.5, 0.5), between(-reach, reach)]
}

fn slice(low: F64, high: F64, measure: Measure) -> Ellipsoid {
  bounded(disc(), [between(low, high), unbounded], measure)
}

fn are_shown_apart(first: Ellipsoid, second: Ellipsoid, measure: Measure) -> Bool {
  direction = first.separating_direction(second) else return false
  first.extent(direction).misses(second.extent(direction))
    and first.overlap(second, measure) is none
}

test "regions are apart if their boxes are, though their ellipsoids overlap" {
  measure = each(Measure.all)
  (left, right) = (slice(-1.0, -0.1, measure), slice(0.1, 1.0, measure))
  expect left.without_bounds().overlap(right.without_bounds(), measure) is not none
  expect are_shown_apart(left, right, measure) and are_shown_apart(right, left, measure)

  // One without bounds has its extents for a box.
  speck = Ellipsoid.ball([0.0, 0.1], 0.05)
  expect left.without_bounds().separating_direction(speck) is none
  expect are_shown_apart(left, speck, measure) and are_shown_apart(speck, left, measure)
}

test "regions are apart if their ellipsoids are, though their boxes overlap" {
  measure = each(Measure.all)
  needle = bounded(segment(10.0, 10.0), [unbounded; 2], measure)
  expect are_shown_apart(needle, needle.shift([3.0, 3.1]), measure)
}

test "boxes that touch overlap in a flat region" {
  measure = each(Measure.all)
  seam =
    slice(-1.0, 0.0, measure).overlap(slice(0.0, 1.0, measure), measure) else panic("they touch")
  expect seam.rank() == 1 and is_bounded(seam, 0, 0.0, 0.0) and is_bounded(seam, 1, -1.0, 1.0)
}

test "an overlap has bounds if either region has" {
  measure = each(Measure.all)
  barrel = slice(-0.8, 0.8, measure)
  expect barrel.overlap(disc(2.0), measure) == barrel
  expect disc(2.0).overlap(barrel, measure) == barrel

  // The smaller ellipsoid is the one without bounds.
  wide = bounded(disc(2.0), [between(-0.8, 1.9), unbounded], measure)
  for both in [wide.overlap(disc(), measure), disc().overlap(wide, measure)] {
    expect both is some(region) and region.has_bounds() and is_bounded(region, 0, -0.8, 1.0)
  }
}

test "an overlap is empty if its tightening leaves nothing" {
  measure = each(Measure.all)
  region = secretly_empty(measure)
  top = region.bounds()[0].high
  other =
    bounded(Ellipsoid.ball([0.0; 3], 9.0), [between(0.7 * top, 9.0), unbounded, unbounded], measure)
  expect region.separating_direction(other) is none and region.overlap(other, measure) is none
}

fn read_for_long(take start: Ellipsoid) -> Ellipsoid {
  var region = start
  for _ in 0..10_000 {
    region = narrowed(region.sum(segment(0.1, 0.0), :volume), [1.0, 1.0], 4.0, 5.0, :volume)
  }

  region
}

test "README.md's bias keeps its bounds, and is lost without them" {
  set_time_limit(120s)
  start = rectangle(10.0, 1.0, :volume)
  region = read_for_long(start)
  expect is_bounded(region, 0, 3.0, 6.0) and is_bounded(region, 1, -1.0, 1.0)
  expect read_for_long(start.without_bounds()).bounds()[1].high > 1e14
}
