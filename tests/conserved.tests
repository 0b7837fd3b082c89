// Systems that conserve several quantities, each of which keeps the region in a plane.
import ellipsoid { Ellipsoid, Measure }
import math
import random { Rng }
import ./support/helpers { bounded, identity, overlapped, read_gauge, reread, spans, unbounded }

// Turns a system's own coordinates into the region's, and back. Its entries are small whole
// numbers, so products with them are exact.
data Mixing { forward: List<List<F64>>, back: List<List<F64>> }

fn Mixing.draw(edit rng: Rng, size: Size) -> Mixing {
  var forward = identity(size), back = identity(size)
  for _ in 0..rng.below(4) {
    from = rng.below(size)
    to = (from + rng.between(1, size - 1)) % size
    forward[to] = List.filled_by(size, k => forward[to][k] + forward[from][k])
    for edit row in back { row[from] -= row[to] }
  }

  Mixing { forward, back }
}

fn apply(matrix: [List<F64>], vector: [F64]) -> List<F64> {
  matrix.map(row => math.dot(row, vector))
}

fn product(left: [List<F64>], right: [List<F64>]) -> List<List<F64>> {
  left.map(row => List.filled_by(row.size, j => math.dot(row, right.map(each => each[j]))))
}

// The first `moving` coordinates decay, each into the next. The rest are conserved.
fn decay(size: Size, moving: Size) -> List<List<F64>> {
  List.filled_by(size, i => List.filled_by(size, j => {
    if i >= moving {
      F64(Int(i == j))
    } else if i == j {
      0.5
    } else if i == j + 1 {
      0.25
    } else {
      0.0
    }
  }))
}

// Returns up to `moving` axes that leave the conserved coordinates alone.
fn draw_moving_axes(edit rng: Rng, mixing: Mixing, moving: Size, least: Size) -> List<List<F64>> {
  List.filled_by(rng.between(least, moving), _ => {
    own = List.filled_by(mixing.forward.size, i => if i < moving {
      F64(rng.between(1, 8))
    } else {
      0.0
    })

    apply(mixing.forward, own)
  })
}

test "every conserved quantity stays known, whatever rank the run starts from" (
  seed: u64,
  measure: Measure,
) {
  set_time_limit(120s)
  var rng = random.new(seed)
  moving = rng.between(1, 3)
  size = moving + rng.between(1, 3)
  mixing = Mixing.draw(edit rng, size)
  flow = product(product(mixing.forward, decay(size, moving)), mixing.back)
  start = apply(mixing.forward, List.filled(size, 10.0))
  var region = Ellipsoid.from_axes(start, draw_moving_axes(edit rng, mixing, moving, 0))
  disturbance =
    Ellipsoid.from_axes(start.map(_ => 0.0), draw_moving_axes(edit rng, mixing, moving, 1))

  if each(false, true) {
    region = bounded(region, List.filled(size, unbounded), measure)
  }

  gauge = mixing.back[moving - 1]
  for _ in 0..200 {
    region = read_gauge(region.map(flow).sum(disturbance, measure), gauge, 0.25, 0.25, measure)
  }

  expect region.rank() <= moving
  for quantity in mixing.back[moving..] { expect spans(region, quantity, 10.0, 10.0, 1e-8) }
}

type Start = plain | vague

type Source = fixed | read_from_line | added_up | own_model | fed_back

type Sensors = one | exact | two_on_one_gauge | two_gauges

fn half_extent(region: Ellipsoid, direction: [F64]) -> F64 {
  extent = region.extent(direction)
  (extent.high - extent.low) / 2.0
}

fn largest_bound(region: Ellipsoid) -> F64 {
  region.bounds().map(side => max(-side.low, side.high)).max() else 0.0
}

// README.md's figure, for what the steps bring to a quantity and the widest margin beside it.
fn allowance(brought: F64, widest: F64) -> F64 { brought + (widest * brought * brought).cbrt() }

// Scales the moving coordinates, and drops the conserved ones.
fn moving_part(mixing: Mixing, moving: Size, factor: F64) -> List<List<F64>> {
  kept = List.filled_by(
    mixing.back.size,
    i => mixing.back[i].map(x => x * factor * F64(Int(i < moving))),
  )
  product(mixing.forward, kept)
}

test "what no step moves widens by about what the steps bring, wherever their margins come from" (
  seed: u64,
  measure: Measure,
  start: Start,
  source: Source,
  sensors: Sensors,
) {
  set_time_limit(120s)
  var rng = random.new(seed)
  expect widening(edit rng, measure, start, source, sensors, 0) <= 30.0
}

test "and by about what each trip brings, if the run restarts from a line" (
  seed: u64,
  measure: Measure,
  start: Start,
  source: Source,
  sensors: Sensors,
) {
  set_time_limit(120s)
  var rng = random.new(seed)
  expect widening(edit rng, measure, start, source, sensors, rng.between(12, 17)) <= 30.0
}

// Returns the most that a conserved quantity widens after the first step, over what README.md
// allows it. That's infinite if the region stops being flat. With 0 digits, the run never restarts.
fn widening(
  edit rng: Rng,
  measure: Measure,
  start: Start,
  source: Source,
  sensors: Sensors,
  digits: Int,
) -> F64 {
  moving = rng.between(1, 3)
  size = moving + rng.between(1, 2)
  mixing = Mixing.draw(edit rng, size)
  flow = product(product(mixing.forward, decay(size, moving)), mixing.back)
  center = apply(mixing.forward, List.filled_by(size, i => if i + 1 < size {
    [0.0, 1.0 / 3.0, 10.0][rng.below(3)]
  } else {
    10.0
  }))

  guess = if start == :vague { 1e4 } else { 1.0 }
  var region = Ellipsoid.from_axes(
    center,
    draw_moving_axes(edit rng, mixing, moving, 0).map(axis => axis.map(x => x * guess)),
  )
  gust = Ellipsoid.from_axes(
    center.map(_ => 0.0),
    draw_moving_axes(edit rng, mixing, moving, 1).map(axis => axis.map(x => x / 30.0)),
  )
  var disturbance = if source == :read_from_line { reread(gust, 12) } else { gust }
  if source == :added_up {
    for _ in 0..30 { disturbance = disturbance.sum(gust, measure) }
  }

  (quantities, gauge) = (mixing.back[moving..], mixing.back[moving - 1])
  var first = List<F64>(), brought = quantities.map(_ => 0.0), widest = 0.0
  for step in 0..100 {
    if source == :own_model {
      disturbance = disturbance.map(moving_part(mixing, moving, 0.5)).sum(gust, measure)
    } else if source == :fed_back {
      disturbance = region.map(moving_part(mixing, moving, 0.125)).sum(gust, measure)
    }

    predicted = region.map(flow).sum(disturbance, measure)
    error = if sensors == :exact { 0.0 } else { 0.125 }
    region = read_gauge(predicted, gauge, 2.0 * error, error, measure)
    if sensors is :two_on_one_gauge | :two_gauges {
      other = read_gauge(
        predicted,
        if sensors == :two_gauges { mixing.back[0] } else { gauge },
        0.125,
        0.25,
        measure,
      )
      region = overlapped(region, other, measure)
    }

    var rounding = 1e-14
    if digits > 0 {
      (region, rounding) = (reread(region, digits), 1e-14 + F64(10).powi(1 - digits))
    }

    if region.rank() > moving { return F64.infinity() }
    if step == 0 {
      (first, widest) =
        (quantities.map(each => half_extent(region, each)), region.margin().max() else 0.0)
      continue
    }

    for i, quantity in quantities {
      brought[i] += half_extent(disturbance, quantity)
        + rounding * largest_bound(predicted) * quantity.sum(x => x.abs())
    }
  }

  ratios = List.filled_by(first.size, i => {
    (half_extent(region, quantities[i]) - first[i]) / allowance(brought[i], widest)
  })

  ratios.max() else 0.0
}

test "an overlap of two readings knows a conserved quantity as well as they do" (
  seed: u64,
  measure: Measure,
) {
  var rng = random.new(seed)
  moving = rng.between(2, 3)
  mixing = Mixing.draw(edit rng, moving + 1)
  axes = List.filled_by(moving, i => mixing.forward.map(row => row[i]))
  (center, quantity) = (mixing.forward.map(row => row.sum()), mixing.back[moving])

  // A long detour leaves a margin that's far wider than a step's rounding.
  far = center.map(x => 1e5 * x)
  region = Ellipsoid.from_axes(center, axes).shift(far).shift(far.map(x => -x))
  error = [0.0, 0.25][rng.below(2)]
  first = read_gauge(region, mixing.back[0], error, error, measure)
  second = read_gauge(region, mixing.back[1], error, error, measure)
  both = overlapped(first, second, measure)
  before = half_extent(region, quantity)
  brought = 3.0 * 1e-14 * largest_bound(region) * quantity.sum(x => x.abs())
  expect half_extent(both, quantity) <= before + allowance(brought, before)
}

test "a disturbance that a line has tilted leaves a region of any length flat" (
  seed: u64,
  measure: Measure,
) {
  var rng = random.new(seed)
  size = rng.between(2, 4)
  draw = List.filled_by(size - 1, _ => List.filled_by(size, _ => rng.normal()))
  length = F64(10).powi(rng.between(0, 5))
  region = Ellipsoid.from_axes(draw[0], draw.map(axis => axis.map(x => x * length)))
  gust = Ellipsoid.from_axes(draw[0].map(_ => 0.0), [draw[0].map(x => x / 30.0)])
  expect region.sum(reread(gust, rng.between(8, 12)), measure).rank() == size - 1
}
