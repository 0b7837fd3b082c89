// Tightness beyond the plane. The regions have their axes along the coordinates, where the
// textbook formulas take one term for each, and are then turned together.
import ellipsoid { Ellipsoid, Measure }
import math
import random { Rng }
import ./support/plain { least }

data Aligned { center: List<F64>, squares: List<F64> }

fn Aligned.draw(edit rng: Rng, size: Size) -> Aligned {
  Aligned {
    center: List.filled_by(size, _ => 0.4 * rng.float()),
    squares: List.filled_by(size, _ => 0.3 + 3.0 * rng.float()),
  }
}

// Returns perpendicular rows of length 1, by a reflection.
fn draw_turn(edit rng: Rng, size: Size) -> List<List<F64>> {
  normal = List.filled_by(size, _ => 0.1 + rng.float())
  List.filled_by(
    size,
    i => List.filled_by(
      size,
      j => F64(Int(i == j)) - 2.0 * normal[i] * normal[j] / math.dot(normal, normal),
    ),
  )
}

// The turn may have more rows than the region has coordinates, which makes it flat.
fn Aligned.turned(self, turn: [List<F64>]) -> Ellipsoid {
  Ellipsoid.from_radii(@center, @squares.map(x => x.sqrt()))
    .map(turn.map(row => copy row[..@center.size]))
}

fn size_of_squares(squares: [F64], measure: Measure) -> F64 {
  match measure {
    :trace => squares.sum()
    :volume => squares.sum(x => x.ln()).exp()
  }
}

fn is_as_small(region: Ellipsoid, rank: Size, expected: F64, measure: Measure) -> Bool {
  squares = region.semi_axes().map(axis => math.dot(axis, axis))
  region.rank() == rank and (size_of_squares(squares, measure) / expected).is_near(1.0, 1e-7)
}

// The least of the sets where (1 - t) * (the first's form) + t * (the second's form) <= 1. The
// second says nothing about the coordinates that it doesn't have.
fn least_blend(first: Aligned, second: Aligned, measure: Measure) -> F64 {
  least(t => {
    var scale = 1.0, squares = first.squares.map(x => x / (1.0 - t))
    for i, square in second.squares {
      scale -= (first.center[i] - second.center[i]).powi(2) / (squares[i] + square / t)
      squares[i] = 1.0 / (1.0 / squares[i] + t / square)
    }

    size_of_squares(squares.map(x => x * scale), measure)
  })
}

test "results are the smallest of their families in space, flat or not" (
  seed: u64,
  measure: Measure,
) {
  var rng = random.new(seed)
  rank = rng.between(2, 5)
  turn = draw_turn(edit rng, rank + rng.below(3))
  (first, second) = (Aligned.draw(edit rng, rank), Aligned.draw(edit rng, rank))
  (region, other) = (first.turned(turn), second.turned(turn))

  least_sum = least(
    t => size_of_squares(
      List.filled_by(rank, i => first.squares[i] / t + second.squares[i] / (1.0 - t)),
      measure,
    )
  )
  expect is_as_small(region.sum(other, measure), rank, least_sum, measure)

  both = region.overlap(other, measure) else panic("their centers are close")
  expect is_as_small(both, rank, least_blend(first, second, measure), measure)

  (middle, radius) = (first.center[0] + 0.3 * rng.float(), 0.05 + 0.15 * rng.float())
  strip = Aligned { center: [middle], squares: [radius * radius] }
  cut = region.cut(turn.map(row => row[0]), middle - radius, middle + radius, measure)
    else panic("the strip is inside the extent")
  expect is_as_small(cut, rank, least_blend(first, strip, measure), measure)
}
