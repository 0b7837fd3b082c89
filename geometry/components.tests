import random

fn draw(edit rng: random.Rng, height: Size) -> Matrix {
  width = rng.between(0, height)
  Matrix.of_rows(List.filled_by(height, _ => List.filled_by(width, _ => rng.normal())), width)
}

test "both ellipsoids' axes are orthogonal in the components" (seed: u64) {
  var rng = random.new(seed)
  height = rng.between(1, 5)
  first = draw(edit rng, height)
  found = decompose(first, draw(edit rng, height), List.filled(height, 1e-13))
  expect found.size == height

  for j, component in found {
    for k, axis in first.transposed().values() {
      expect math.dot(component.direction, axis).is_near(component.first[k], component.noise)
    }

    for earlier in found[..j] {
      expect math.dot(earlier.first, component.first).is_near(0.0, 1e-13)
      expect math.dot(earlier.second, component.second).is_near(0.0, 1e-13)
    }
  }
}

test "a thin direction is told apart from a flat one" {
  thin = Matrix.of_rows([[0.6e-10], [0.8e-10]], 1)
  squares = decompose(Matrix.identity(2), thin, [1e-15, 1e-15]).map(each => each.second_square)
  [flat, narrow] = squares.sorted() else panic("there should be two")
  expect flat < 1e-40 and narrow.is_near(1e-20, 1e-30)
}
