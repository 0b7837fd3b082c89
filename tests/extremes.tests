// Numbers from the whole range of F64. Each call has to give a true answer or report an overflow.
import ellipsoid { Ellipsoid, Interval, Measure, Problem }
import random { Rng }
import ./support/helpers { between, reread }

fn draw_extremes(edit rng: Rng, size: Size) -> List<F64> {
  reach = [0, 200, 500, 1070][rng.below(4)]
  List.filled_by(size, _ => {
    if rng.chance(0.2) { return 0.0 }
    (rng.float() - 0.5).ldexp(min(rng.between(-reach, reach), 1024))
  })
}

fn draw_bounds(edit rng: Rng, center: [F64]) -> List<Interval> {
  (below, above) = (draw_extremes(edit rng, center.size), draw_extremes(edit rng, center.size))
  List.filled_by(center.size, i => between(center[i] - below[i].abs(), center[i] + above[i].abs()))
}

// Every operation here keeps the center, so no result may be empty or leave it out.
fn keeps_center(edit rng: Rng, measure: Measure, has_bounds: Bool) -> Bool fails Problem {
  size = rng.below(4)
  center = draw_extremes(edit rng, size)
  origin = center.map(_ => 0.0)
  var region =
    Ellipsoid.from_axes(center, List.filled_by(rng.below(4), _ => draw_extremes(edit rng, size)))
  var spread =
    Ellipsoid.from_axes(origin, List.filled_by(rng.below(4), _ => draw_extremes(edit rng, size)))
  if has_bounds {
    region = region.with_bounds(draw_bounds(edit rng, center), measure) else return false
    spread = spread.with_bounds(draw_bounds(edit rng, origin), measure) else return false
  }

  direction = draw_extremes(edit rng, size)
  strip = Ellipsoid.point(center).extent(direction)
  outcome = match rng.below(5) {
    0 => some(region.sum(spread, measure))
    1 => region.cut(direction, strip.low, strip.high + draw_extremes(edit rng, 1)[0].abs(), measure)
    2 => region.overlap(spread.shift(center), measure)
    3 => some(reread(region, rng.between(1, 17)))
    else => some(spread.map(List.filled_by(size, _ => draw_extremes(edit rng, size))).shift(center))
  }

  found = outcome else return false
  found.contains(center) and found.semi_axes().join([]).all(x => x.is_finite())
}

test "extreme numbers give a true answer or an overflow" (seed: u64, measure: Measure) {
  var rng = random.new(seed)
  for round in 0..10 {
    is_right = keeps_center(edit rng, measure, round >= 5) catch problem { problem == :overflow }
    expect is_right
  }
}

test "regions work at scales from 1e-100 to 1e100" {
  scale = each(1e-100, 1e100)
  measure = each(Measure.all)
  ball =
    Ellipsoid.ball([0.0, 0.0], 2.0 * scale).sum(Ellipsoid.ball([0.0, 0.0], 3.0 * scale), measure)
  chord = ball.cut([1.0, 0.0], 3.0 * scale, 3.0 * scale, measure) else panic("it meets the ball")
  lens = ball.overlap(ball.shift([6.0 * scale, 0.0]), measure) else panic("they overlap")
  for region in [chord, lens] {
    expect (region.extent([0.0, 1.0]).high / scale).is_near(4.0, 1e-11)
  }
}
