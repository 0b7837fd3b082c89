// Measures margins against one step's usual rounding, and adds them with the weights that suit.
part sliding, proofs/slides

import ../exact/vectors { Vector }
import ../numeric/approx { Approx }
import ../numeric/matrix { Matrix }
import ../numeric/tiny { least_length }
import ./history { History }
import ./margin { Margin }

// A step rounds each number several times, as it multiplies, adds and finds the axes again. So it
// loses a few epsilons of the number. This is an estimate, and no value of it could lose a point.
const step_loss = 4.0 * F64.epsilon()

// A coordinate that's smaller than this share of the largest may only be passing through 0, with
// the ordinary rounding of larger numbers in its margin.
const least_share = 0.01

// A margin may be only underflow, or its region may have shrunk to nothing. These keep the ratio of
// two widths from magnifying the underflow in a coordinate that's exact.
const min_width = 1e-6
const max_width = 1e12

// About what one rounding adds to each coordinate's margin. It goes by the size of the numbers
// alone, so it stays about the same through a run, and margins from different steps can be compared
// in it. `Noise.fresh` is a ceiling on the errors of one particular step, and decides what's an
// axis.
pub type Grain { usual: List<F64> }

// `coarseness` is the fraction of each number that's lost besides, as it is to a line's digits.
pub fn Grain.new(center: [Approx], axes: Matrix, coarseness: F64 = 0.0) -> Grain {
  require axes.height == center.size

  claim result.dimension() == center.size

  usual = List.filled_by(center.size, i => {
    size = center[i].value.abs() + axes.row(i).sum(x => x.value * x.value).sqrt()
    (coarseness + step_loss) * size + least_length
  })

  Grain { usual }
}

pub fn Grain.dimension(self) -> Size { @usual.size }

// Holds the sum of any vector in the first margin and any in the second.
pub fn Grain.sum(self, first: Margin, second: Margin) -> Margin {
  require first.dimension() == @dimension(), second.dimension() == @dimension()

  claim result.dimension() == @dimension()
  claim every m: Vector, n: Vector {
    if first.holds(m) and second.holds(n) { result.holds(m.plus(n)) }
  }

  first.sum(second, () => history.weights(@history(first), @history(second)))
}

fn Grain.history(self, margin: Margin) -> History {
  require margin.dimension() == @dimension()

  least = @least_unit()
  var age = 0.0, width = 0.0
  for i, one in @usual {
    radius = margin.rough_radius(i)
    age = max(age, min(radius / one, F64(margin.roundings)))
    width = max(width, radius / max(one, least))
  }

  // However small a coordinate is, its first rounding counts.
  History { width: max(width, min(age, 1.0)).clamp(min_width, max_width), age }
}

// A width counts each coordinate in its usual roundings, or in this if that's more.
fn Grain.least_unit(self) -> F64 { least_share * (@usual.max() else 0.0) }
