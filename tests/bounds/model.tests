// Steps with bounds, against a plain model. It keeps intervals by hand, in plain floats, beside an
// ellipsoid that has no bounds.
import ellipsoid { Ellipsoid, Interval, Measure }
import math
import random { Rng }
import ../support/helpers { between, coordinate, unbounded }

data Model { ellipsoid: Ellipsoid, box: List<Interval> }

// A dot product is furthest out at a corner.
fn image(box: [Interval], direction: [F64]) -> Interval {
  reaches = corners(box).map(corner => math.dot(corner, direction))
  between(reaches.min() else 0.0, reaches.max() else 0.0)
}

fn corners(box: [Interval]) -> List<List<F64>> {
  List.filled_by(1 << box.size, bits => {
    List.filled_by(box.size, i => if ((bits >> i) & 1) == 1 { box[i].high } else { box[i].low })
  })
}

// The part of a box in a strip has its corners among the box's, and where an edge meets an end.
fn part_in_strip(box: [Interval], direction: [F64], strip: Interval) -> List<Interval>? {
  var points = corners(box).filter(point => strip.low <= math.dot(point, direction) <= strip.high)
  for corner in corners(box) {
    for i, side in box {
      for end in [strip.low, strip.high] {
        var point = copy corner
        point[i] += (end - math.dot(corner, direction)) / direction[i]
        if side.low <= point[i] <= side.high { points.push(point) }
      }
    }
  }

  if points.is_empty() { return none }
  List.filled_by(box.size, i => {
    values = points.map(point => point[i])
    between(values.min() else 0.0, values.max() else 0.0)
  })
}

fn shared(first: [Interval], second: [Interval]) -> List<Interval>? {
  box = List.filled_by(first.size, i => {
    between(max(first[i].low, second[i].low), min(first[i].high, second[i].high))
  })

  if box.any(side => side.low > side.high) { none } else { box }
}

fn added(first: [Interval], second: [Interval]) -> List<Interval> {
  List.filled_by(first.size, i => {
    between(first[i].low + second[i].low, first[i].high + second[i].high)
  })
}

fn model_boxed(ellipsoid: Ellipsoid, box: [Interval]) -> Model? {
  Model { ellipsoid, box: try shared(box, ellipsoid.bounds()) }
}

fn model_tightened(ellipsoid: Ellipsoid, box: [Interval], measure: Measure) -> Model? {
  var model = try model_boxed(ellipsoid, box)
  for i, side in copy model.box {
    model.ellipsoid = try model.ellipsoid.cut(coordinate(i, box.size), side.low, side.high, measure)
  }

  model_boxed(model.ellipsoid, model.box)
}

fn model_cut(region: Ellipsoid, direction: [F64], strip: Interval, measure: Measure) -> Model? {
  (alone, box) = (region.without_bounds(), region.bounds())
  ellipsoid = try alone.cut(direction, strip.low, strip.high, measure)
  inside = try part_in_strip(box, direction, strip)
  if ellipsoid == alone and inside == box { return Model { ellipsoid, box } }
  model_tightened(ellipsoid, inside, measure)
}

fn model_overlap(first: Ellipsoid, second: Ellipsoid, measure: Measure) -> Model? {
  ellipsoid = try first.without_bounds().overlap(second.without_bounds(), measure)
  model_tightened(ellipsoid, try shared(first.bounds(), second.bounds()), measure)
}

// The search for weights stops at eight digits, so the two can differ by far more than rounding.
fn agree(found: Ellipsoid?, expected: Model?) -> Bool {
  region = found else return expected is none
  model = expected else return false
  (pairs, size) = (region.bounds() + region.without_bounds().bounds(), region.trace().sqrt())
  wanted = model.box + model.ellipsoid.bounds()
  region.has_bounds()
    and pairs.size == wanted.size
    and List
      .filled_by(pairs.size, i => {
        (pairs[i].low - wanted[i].low).abs() + (pairs[i].high - wanted[i].high).abs()
      })
      .all(gap => gap <= 1e-5 * size)
}

fn draw_normals(edit rng: Rng, size: Size) -> List<F64> { List.filled_by(size, _ => rng.normal()) }

// Returns an interval that usually holds the number.
fn draw_near(edit rng: Rng, x: F64) -> Interval {
  low = x + 0.2 - 2.0 * rng.float()
  around = between(low, low + 0.5 + 3.0 * rng.float())
  [around, around, Interval { ..unbounded, low }, unbounded][rng.below(4)]
}

fn draw_full_region(edit rng: Rng, center: [F64]) -> Ellipsoid {
  Ellipsoid.from_axes(
    center,
    List.filled_by(center.size + 2, _ => draw_normals(edit rng, center.size)),
  )
}

// Returns the region, with bounds if it has any points within them.
fn check_bounds(edit rng: Rng, region: Ellipsoid, measure: Measure) -> Ellipsoid {
  bounds = region.center().map(x => draw_near(edit rng, x))
  found = region.with_bounds(bounds, measure)
  expected = match shared(region.bounds(), bounds) {
    some(box) => model_tightened(region.without_bounds(), box, measure)
    none => none
  }

  expect agree(found, expected)
  found else region
}

test "every step agrees with intervals that are kept by hand" (seed: u64, measure: Measure) {
  var rng = random.new(seed)
  size = rng.between(1, 4)
  var region =
    check_bounds(edit rng, draw_full_region(edit rng, draw_normals(edit rng, size)), measure)
  if not region.has_bounds() { return }

  var other = draw_full_region(edit rng, draw_normals(edit rng, size))
  if rng.chance(0.5) { other = check_bounds(edit rng, other, measure) }
  region = check_bounds(edit rng, region, measure)
  (alone, box) = (region.without_bounds(), region.bounds())

  matrix = List.filled_by(rng.between(1, 4), _ => draw_normals(edit rng, size))
  expect agree(
    region.map(matrix),
    model_boxed(alone.map(matrix), matrix.map(row => image(box, row))),
  )

  offset = draw_normals(edit rng, size)
  moved = added(box, offset.map(x => between(x, x)))
  expect agree(region.shift(offset), model_boxed(alone.shift(offset), moved))

  total =
    model_tightened(alone.sum(other.without_bounds(), measure), added(box, other.bounds()), measure)
  expect agree(region.sum(other, measure), total) and agree(other.sum(region, measure), total)

  direction = draw_normals(edit rng, size)
  strip = draw_near(edit rng, math.dot(direction, region.center()))
  found = region.cut(direction, strip.low, strip.high, measure)
  expect agree(found, model_cut(region, direction, strip, measure))

  // One's box may also be seen to miss the other's ellipsoid, which the model doesn't look for.
  if region.separating_direction(other) is some(gap) {
    expect region.extent(gap).misses(other.extent(gap)) and region.overlap(other, measure) is none
  } else {
    expect agree(region.overlap(other, measure), model_overlap(region, other, measure))
    expect shared(box, other.bounds()) is not none
    expect alone.separating_direction(other.without_bounds()) is none
  }
}
