// Awkward regions through a line and back: nothing is lost, and little is added.
import ellipsoid { Ellipsoid, Measure }
import math
import random { Rng }
import ../support/exact { Exact }
import ../support/helpers {
  Digits, between, bounded, coordinate, coordinate_sizes, has_margin_within, reread, spans,
}
import ../support/samples { Sample, along, draw_direction, draw_units, draw_vector, holds }

// A region, and an exact point on its edge.
data Edge { region: Ellipsoid, point: List<Exact> }

// The region may have bounds that the point touches, and a margin that a long detour left.
fn Edge.draw(edit rng: Rng, units: [F64], measure: Measure) -> Edge {
  sample = Sample.draw(edit rng, units)
  point = sample.furthest(draw_direction(edit rng, units))
  detour = draw_vector(edit rng, units, [0.0, 0.0, 1e4, 1e9][rng.below(4)])
  region = sample.region().shift(detour).shift(detour.map(x => -x))
  if rng.chance(0.5) { return Edge { region, point } }

  bounds = List.filled_by(units.size, i => {
    ((low, high), width) = (point[i].bracket(), units[i] * [0.0, 1e-9, 1.0][rng.below(3)])
    if rng.chance(0.5) { between(low - width, high) } else { between(low, high + width) }
  })

  Edge { region: bounded(region, bounds, measure), point }
}

test "a line loses no true point at any count of digits" (
  seed: u64,
  digits: Digits,
  measure: Measure,
) {
  var rng = random.new(seed)
  Edge { region, point } = Edge.draw(edit rng, draw_units(edit rng), measure)
  back = reread(region, digits)
  expect back.dimension() == region.dimension() and back.has_bounds() == region.has_bounds()
  expect holds(back, point) and holds(reread(back, rng.between(1, 17)), point)

  // It goes on in a cut whose strip only just has the point.
  direction = draw_vector(edit rng, point.map(_ => 1.0))
  (low, high) = along(direction, point).bracket()
  expect back.cut(direction, low, high, measure) is some(cut) and holds(cut, point)
}

test "a line doesn't lose a point that only the margin holds" {
  // The detour rounds the center to 0.125.
  blurred = Ellipsoid.point([0.1, 1e7]).shift([3e14, 0.0]).shift([-3e14, 0.0])
  expect blurred.center() == [0.125, 1e7] and blurred.rank() == 0
  expect reread(blurred, each(1..=17)).contains([0.1, 1e7])
}

// Returns how far the ellipsoid reaches from its center, without its margin or bounds.
fn axes_reach(region: Ellipsoid, direction: [F64]) -> F64 {
  region.semi_axes().sum(axis => math.dot(axis, direction).powi(2)).sqrt()
}

test "what's read back is as close as REFERENCE.md says" (
  seed: u64,
  digits: Digits,
  measure: Measure,
) {
  var rng = random.new(seed)
  region = Edge.draw(edit rng, draw_units(edit rng), measure).region
  back = reread(region, digits)
  (n, unit) = (region.dimension(), F64(10).powi(1 - digits) + 2.0 * F64.epsilon())
  for i, x in region.center() { expect back.center()[i].is_near(x, 0.5 * unit * x.abs()) }

  if region.has_bounds() {
    for i, side in region.bounds() {
      expect side.low - unit * side.low.abs() <= back.bounds()[i].low
      expect back.bounds()[i].high <= side.high + unit * side.high.abs()
    }
  }

  size = coordinate_sizes(region)
  old_share = List.filled_by(n, i => region.margin()[i] / (unit * size[i] + 1e-140)).max() else 0.0
  stretch = max(2.0 * old_share, 1.0).sqrt()
  slack = List.filled_by(n, i => {
    F64(n) * (stretch * unit * size[i] + 2.0 * region.margin()[i]) + 1e-11 * size[i] + 1e-130
  })

  expect has_margin_within(back, 1.000001e-6 * (coordinate_sizes(back).max() else 0.0) + 1e-130)
  is_within_limit = slack.all(each => each <= 1e-6 * (size.max() else 0.0))
  expect not is_within_limit or back.rank() <= region.rank()

  (longest, blur) = (region.trace().sqrt(), F64(n) * (slack.max() else 0.0))
  for i in 0..n {
    direction = coordinate(i, n)
    (before, after) = (axes_reach(region, direction), axes_reach(back, direction))
    if is_within_limit {
      expect back.margin()[i] <= slack[i]
        and after.is_near(before, unit * size[i] + 1e-11 * size[i] + 1e-130)
    } else {
      expect after <= (before * before + 2.0 * blur * longest + blur * blur).sqrt() + blur
    }
  }
}

test "each number in a line has no more digits than were asked for" (seed: u64, digits: Digits) {
  var rng = random.new(seed)
  line = Edge.draw(edit rng, draw_units(edit rng), :trace).region.to_text(digits)
  expect line.bytes.all(byte => ' ' <= byte <= '~')
  for word in line.split_in(ascii_set("[]; ")) {
    (mantissa, _) = word.cut('e')
    if word.to_float() is none { continue }
    expect mantissa.replace(".", "").trim_chars(ascii_set("-0")).size <= digits
  }
}

test "a tilted segment stays flat from 8 digits, and is right to half of them across it below that" {
  segment = Ellipsoid.from_axes([1.0 / 3.0, 2.0 / 3.0], [[F64(2).sqrt(), F64(8).sqrt()]])
  digits = each(1..=17)
  back = reread(segment, digits)
  tolerance = if digits >= 8 {
    F64(10).powi(2 - min(digits, 15))
  } else {
    20.0 * F64(10).powi(-digits).sqrt()
  }

  expect (digits < 8 or back.rank() == 1) and spans(back, [2.0, -1.0], 0.0, 0.0, tolerance)

  // Either way, a cut still narrows it.
  measure = each(Measure.all)
  expect back.cut([1.0, 0.0], 0.0, 0.5, measure) is some(cut) and cut.is_smaller(back, measure)
}

test "with few digits, one coordinate's rounding widens another, even in a round region" {
  speck = Ellipsoid.ball([1234567.0, 0.5], 0.001)
  y = reread(speck, 6).extent([0.0, 1.0])
  expect 0.43 <= y.low <= 0.499 and 0.501 <= y.high <= 0.57
  expect spans(reread(speck, 7), [0.0, 1.0], 0.499, 0.501, 1e-9)
}
