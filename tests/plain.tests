// The textbook formulas on shape matrices, for full regions in the plane. They share nothing with
// the package, and find the best of each family by trying many members.
import ellipsoid { Ellipsoid, Measure }
import random { Rng }

// The symmetric matrix [[xx, xy], [xy, yy]].
pub data Shape { xx: F64, xy: F64, yy: F64 }
pub Shape is vector

pub data Oval { x: F64, y: F64, shape: Shape }

fn outer(x: F64, y: F64) -> Shape { Shape { xx: x * x, xy: x * y, yy: y * y } }

fn Shape.determinant(self) -> F64 { @xx * @yy - @xy * @xy }

fn Shape.size(self, measure: Measure) -> F64 {
  match measure {
    :trace => @xx + @yy
    :volume => @determinant()
  }
}

pub fn size_of(region: Ellipsoid, measure: Measure) -> F64 {
  [[xx, xy], [_, yy]] = region.shape() else panic("it isn't in the plane")
  Shape { xx, xy, yy }.size(measure)
}

// Returns the same random region in both forms.
pub fn draw_oval(edit rng: Rng) -> (Oval, Ellipsoid) {
  (x, y) = (rng.normal(), rng.normal())
  (a, b, c) = (0.2 + 2.0 * rng.float(), rng.normal(), 0.2 + 2.0 * rng.float())
  oval = Oval { x, y, shape: outer(a, b) + outer(0.0, c) }
  (oval, Ellipsoid.from_axes([x, y], [[a, b], [0.0, c]]))
}

// Tries fractions between 0 and 1, on a grid that it then refines around the best one.
fn least(size: fn(F64) -> F64) -> F64 {
  var best = 0.5, step = 0.01
  for _ in 0..6 {
    fractions =
      List.filled_by(101, i => best + F64(i - 50) * step).filter(t => 1e-12 < t < 1.0 - 1e-12)
    best = fractions.min_by(t => size(t)) else panic("the last best is among them")
    step /= 50.0
  }

  size(best)
}

pub fn least_sum(first: Oval, second: Oval, measure: Measure) -> F64 {
  least(t => (first.shape / t + second.shape / (1.0 - t)).size(measure))
}
