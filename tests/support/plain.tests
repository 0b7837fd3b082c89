// The textbook formulas on shape matrices, for full regions in the plane. They share nothing with
// the package, and find the best of each family by trying many members.
import ellipsoid { Ellipsoid, Measure }
import random { Rng }

// The symmetric matrix [[xx, xy], [xy, yy]].
pub data Shape { xx: F64, xy: F64, yy: F64 }
pub Shape is vector

pub data Oval { x: F64, y: F64, shape: Shape }

fn outer(x: F64, y: F64) -> Shape { Shape { xx: x * x, xy: x * y, yy: y * y } }

fn Shape.determinant(self) -> F64 { @xx * @yy - @xy * @xy }

fn Shape.inverse(self) -> Shape { Shape { xx: @yy, xy: -@xy, yy: @xx } / @determinant() }

fn Shape.size(self, measure: Measure) -> F64 {
  match measure {
    :trace => @xx + @yy
    :volume => @determinant()
  }
}

pub fn size_of(region: Ellipsoid, measure: Measure) -> F64 {
  [[xx, xy], [_, yy]] = region.shape() else panic("it isn't in the plane")
  Shape { xx, xy, yy }.size(measure)
}

// Returns the same random region in both forms.
pub fn draw_oval(edit rng: Rng) -> (Oval, Ellipsoid) {
  (x, y) = (rng.normal(), rng.normal())
  (a, b, c) = (0.2 + 2.0 * rng.float(), rng.normal(), 0.2 + 2.0 * rng.float())
  oval = Oval { x, y, shape: outer(a, b) + outer(0.0, c) }
  (oval, Ellipsoid.from_axes([x, y], [[a, b], [0.0, c]]))
}

// Tries fractions between 0 and 1, on a grid that it then refines around the best one.
pub fn least(size: fn(F64) -> F64) -> F64 {
  var best = 0.5, step = 0.01
  for _ in 0..6 {
    fractions =
      List.filled_by(101, i => best + F64(i - 50) * step).filter(t => 1e-12 < t < 1.0 - 1e-12)
    best = fractions.min_by(t => size(t)) else panic("the last best is among them")
    step /= 50.0
  }

  size(best)
}

pub fn least_sum(first: Oval, second: Oval, measure: Measure) -> F64 {
  least(t => (first.shape / t + second.shape / (1.0 - t)).size(measure))
}

// For a strip on x that the region's extent holds. Its members are the sets where
// (1 - t) * (the region's form) + t * (the strip's form) <= 1.
pub fn least_cut(oval: Oval, low: F64, high: F64, measure: Measure) -> F64 {
  (offset, radius) = ((low + high) / 2.0 - oval.x, (high - low) / 2.0)
  least(t => {
    stretched = oval.shape / (1.0 - t)
    spread = stretched.xx + radius * radius / t
    shape = (stretched.inverse() + outer(1.0 / radius, 0.0) * t).inverse()
    (shape * (1.0 - offset * offset / spread)).size(measure)
  })
}

// Its members are the sets where (1 - t) * (the first's form) + t * (the second's form) <= 1. One
// with no points counts as having a negative size.
pub fn least_overlap(first: Oval, second: Oval, measure: Measure) -> F64 {
  apart = outer(second.x - first.x, second.y - first.y)
  least(t => {
    gap = (first.shape / (1.0 - t) + second.shape / t).inverse()
    scale = 1.0 - (gap.xx * apart.xx + 2.0 * gap.xy * apart.xy + gap.yy * apart.yy)
    shape = (first.shape.inverse() * (1.0 - t) + second.shape.inverse() * t).inverse()
    if scale < 0.0 { scale } else { (shape * scale).size(measure) }
  })
}
