// How each step moves a region's bounds.
import ellipsoid { Ellipsoid, Measure }
import ./helpers { between, bounded, is_bounded, unbounded }

const motion: List<List<F64>> = [[1.0, 1.0], [0.0, 1.0]]

fn disc(radius: F64 = 1.0) -> Ellipsoid { Ellipsoid.ball([0.0, 0.0], radius) }

fn segment(x: F64, y: F64) -> Ellipsoid { Ellipsoid.from_axes([0.0, 0.0], [[x, y]]) }

// Returns the ellipsoid around a box at the origin, with that box as its bounds.
fn rectangle(x: F64, y: F64, measure: Measure) -> Ellipsoid {
  bounded(Ellipsoid.around_box([0.0, 0.0], [x, y]), [between(-x, x), between(-y, y)], measure)
}

fn corner(measure: Measure) -> Ellipsoid {
  bounded(disc(10.0), [between(0.0, 1.0), between(0.0, 2.0)], measure)
}

test "a map by any matrix, or a shift, takes the box to its image" {
  region = corner(each(Measure.all))
  line = region.map([[1.0, -1.0]]).shift([5.0])
  expect line.dimension() == 1 and is_bounded(line, 0, 3.0, 6.0)
  expect line.without_bounds() == region.without_bounds().map([[1.0, -1.0]]).shift([5.0])

  lifted = region.map([[0.0, -1.0], [0.0, 0.0], [1.0, 0.0]])
  expect lifted.bounds() == [between(-2.0, 0.0), between(0.0, 0.0), between(0.0, 1.0)]
  expect region.map([]).has_bounds()
}

test "a sum has bounds if either region has" {
  measure = each(Measure.all)
  (cart, gust) = (rectangle(10.0, 3.0, measure).map(motion), segment(0.05, 0.1))
  for total in [cart.sum(gust, measure), gust.sum(cart, measure)] {
    expect total.has_bounds() and is_bounded(total, 0, -13.05, 13.05)
  }

  expect is_bounded(cart.sum(corner(measure), measure), 1, -3.0, 5.0)
  expect not gust.sum(gust, measure).map(motion).shift([1.0, 1.0]).has_bounds()
}

test "bounds keep a pushed cart to its true reach" {
  measure = each(Measure.all)
  var region = bounded(Ellipsoid.point([0.0, 0.0]), [unbounded; 2], measure)
  for _ in 0..50 {
    region = region.map(motion).sum(segment(0.025, 0.05), measure)
  }

  expect is_bounded(region, 0, -62.5, 62.5) and is_bounded(region, 1, -2.5, 2.5)
}

test "the ellipsoid keeps a turning box from growing" {
  root = F64(0.5).sqrt()
  var region = bounded(disc(), [unbounded; 2], each(Measure.all))
  for _ in 0..100 { region = region.map([[root, -root], [root, root]]) }
  expect is_bounded(region, 0, -1.0, 1.0) and is_bounded(region, 1, -1.0, 1.0)
}

// The disc's coordinates add up to 0 and the box's to more, which no single coordinate shows.
fn secretly_empty(measure: Measure) -> Ellipsoid {
  tilted = Ellipsoid.from_axes([0.0; 3], [[10.0, -10.0, 0.0], [0.0, 10.0, -10.0]])
  bounded(tilted, [between(0.001, 1.0); 3], measure)
}

test "a box that misses its ellipsoid still gives regions, whose bounds aren't reversed" {
  measure = each(Measure.all)
  (region, sign) = (secretly_empty(measure), each(1.0, -1.0))
  extent = region.extent([sign; 3])
  expect extent.low == extent.high and extent.low.abs() < 1e-9

  total = region.map([[sign; 3]])
  expect total.bounds()[0].low == total.bounds()[0].high and total.bounds()[0].low.abs() < 1e-9

  // Each sum tightens a little more, until one finds that nothing is left.
  var later = region
  for _ in 0..20 {
    later = later.shift([0.0; 3]).sum(Ellipsoid.point([0.0; 3]), measure)
    expect later.bounds().all(side => side.low <= side.high)
  }
}
