// Systems that conserve several quantities, each of which keeps the region in a plane.
import ellipsoid { Ellipsoid, Measure }
import math
import random { Rng }
import ./helpers { bounded, spans, unbounded }

// Turns a system's own coordinates into the region's, and back. Its entries are small whole
// numbers, so products with them are exact.
data Mixing { forward: List<List<F64>>, back: List<List<F64>> }

fn Mixing.draw(edit rng: Rng, size: Size) -> Mixing {
  identity = List.filled_by(size, i => List.filled_by(size, j => F64(Int(i == j))))
  var forward = copy identity, back = copy identity
  for _ in 0..rng.below(4) {
    from = rng.below(size)
    to = (from + rng.between(1, size - 1)) % size
    forward[to] = List.filled_by(size, k => forward[to][k] + forward[from][k])
    for edit row in back { row[from] -= row[to] }
  }

  Mixing { forward, back }
}

fn apply(matrix: [List<F64>], vector: [F64]) -> List<F64> {
  matrix.map(row => math.dot(row, vector))
}

fn product(left: [List<F64>], right: [List<F64>]) -> List<List<F64>> {
  left.map(row => List.filled_by(row.size, j => math.dot(row, right.map(each => each[j]))))
}

// The first `moving` coordinates decay, each into the next. The rest are conserved.
fn decay(size: Size, moving: Size) -> List<List<F64>> {
  List.filled_by(size, i => List.filled_by(size, j => {
    if i >= moving {
      F64(Int(i == j))
    } else if i == j {
      0.5
    } else if i == j + 1 {
      0.25
    } else {
      0.0
    }
  }))
}

// Returns up to `moving` axes that leave the conserved coordinates alone.
fn draw_axes(edit rng: Rng, mixing: Mixing, moving: Size, least: Size) -> List<List<F64>> {
  List.filled_by(rng.between(least, moving), _ => {
    own = List.filled_by(mixing.forward.size, i => if i < moving {
      F64(rng.between(1, 8))
    } else {
      0.0
    })

    apply(mixing.forward, own)
  })
}

test "every conserved quantity stays known, whatever rank the run starts from" (
  seed: u64,
  measure: Measure,
) {
  set_time_limit(120s)
  var rng = random.new(seed)
  moving = rng.between(1, 3)
  size = moving + rng.between(1, 3)
  mixing = Mixing.draw(edit rng, size)
  flow = product(product(mixing.forward, decay(size, moving)), mixing.back)
  start = apply(mixing.forward, List.filled(size, 10.0))
  var region = Ellipsoid.from_axes(start, draw_axes(edit rng, mixing, moving, 0))
  disturbance = Ellipsoid.from_axes(start.map(_ => 0.0), draw_axes(edit rng, mixing, moving, 1))

  if each(false, true) {
    region = bounded(region, List.filled(size, unbounded), measure)
  }

  gauge = mixing.back[moving - 1]
  for _ in 0..200 {
    predicted = region.map(flow).sum(disturbance, measure)
    level = math.dot(gauge, predicted.center())
    region =
      predicted.cut(gauge, level - 0.25, level + 0.25, measure) else panic("it holds the center")
  }

  expect region.rank() <= moving
  for quantity in mixing.back[moving..] { expect spans(region, quantity, 10.0, 10.0, 1e-8) }
}
