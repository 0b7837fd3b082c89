// Random systems that conserve several quantities, each of which keeps the region in a plane.
import math
import random { Rng }
import ./helpers { identity }

// Turns a system's own coordinates into the region's, and back. Its entries are small whole
// numbers, so products with them are exact.
pub data Mixing { forward: List<List<F64>>, back: List<List<F64>> }

pub fn Mixing.draw(edit rng: Rng, size: Size) -> Mixing {
  var forward = identity(size), back = identity(size)
  for _ in 0..rng.below(4) {
    from = rng.below(size)
    to = (from + rng.between(1, size - 1)) % size
    forward[to] = List.filled_by(size, k => forward[to][k] + forward[from][k])
    for edit row in back { row[from] -= row[to] }
  }

  Mixing { forward, back }
}

fn apply(matrix: [List<F64>], vector: [F64]) -> List<F64> {
  matrix.map(row => math.dot(row, vector))
}

fn product(left: [List<F64>], right: [List<F64>]) -> List<List<F64>> {
  left.map(row => List.filled_by(row.size, j => math.dot(row, right.map(each => each[j]))))
}

// The first `moving` coordinates decay, each into the next. The rest are conserved.
fn decay(size: Size, moving: Size) -> List<List<F64>> {
  List.filled_by(size, i => List.filled_by(size, j => {
    if i >= moving {
      F64(Int(i == j))
    } else if i == j {
      0.5
    } else if i == j + 1 {
      0.25
    } else {
      0.0
    }
  }))
}

// A system whose first `moving` coordinates of its own decay. `flow` is its step in the region's.
pub data Plant { mixing: Mixing, moving: Size, flow: List<List<F64>> }

pub fn Plant.draw(edit rng: Rng, most_conserved: Size) -> Plant {
  moving = rng.between(1, 3)
  size = moving + rng.between(1, most_conserved)
  mixing = Mixing.draw(edit rng, size)
  Plant { mixing, moving, flow: product(product(mixing.forward, decay(size, moving)), mixing.back) }
}

pub fn Plant.size(self) -> Size { @flow.size }

// Takes a point from the plant's own coordinates to the region's.
pub fn Plant.mixed(self, own: [F64]) -> List<F64> { apply(@mixing.forward, own) }

// Returns the directions of the conserved quantities.
pub fn Plant.quantities(self) -> [List<F64>] { @mixing.back[@moving..] }

// Returns the direction that reads the last of the moving coordinates.
pub fn Plant.gauge(self) -> [F64] { @mixing.back[@moving - 1] }

// Returns from `least` to `moving` axes, which leave the conserved coordinates alone.
pub fn Plant.draw_axes(self, edit rng: Rng, least: Size) -> List<List<F64>> {
  List.filled_by(rng.between(least, @moving), _ => {
    @mixed(List.filled_by(@size(), i => if i < @moving { F64(rng.between(1, 8)) } else { 0.0 }))
  })
}

// Returns the matrix that scales the moving coordinates, and drops the conserved ones.
pub fn Plant.moving_part(self, factor: F64) -> List<List<F64>> {
  kept = List.filled_by(@size(), i => @mixing.back[i].map(x => x * factor * F64(Int(i < @moving))))
  product(@mixing.forward, kept)
}
