// Chooses the weights for an intersection, by predicting the size that each pair would give.
//
// This works in the coordinates u of the region's unit ball. There, each constraint squeezes the
// ball along one of a set of perpendicular directions, and then the whole ball is scaled.
import ../numeric/approx { exact }
import ../numeric/matrix { Matrix }
import ../numeric/rows
import ./components { Component }
import ./meeting { Meeting }
import ./region { Measure }
import ./weights { Weights }

// A smaller gain than this fraction could be rounding, and wouldn't pay for the margin that it
// adds.
const least_gain = 1e-12

pub data Plan {
  weights: Weights,

  // What's left of a u once it has been corrected toward the measurement. It's built a direction at
  // a time, since subtracting the correction would leave noise for a large weight to magnify.
  squeeze: Matrix,
}

// A direction in u that a constraint squeezes, and the part of the region's trace that's along it.
data Measured { component: Component, unit: List<F64>, trace: F64 }

// The directions that are squeezed, and the projection onto the rest, with its rank and its trace.
data Split { measured: List<Measured>, rest: Matrix, rest_rank: Size, rest_trace: F64 }

// Returns none if no weights would make the region smaller.
pub fn choose(meeting: Meeting, measure: Measure) -> Plan? {
  claim if result is some(chosen) { chosen.squeeze.holds_itself() }

  split = Split(meeting)
  weights = Weights.minimizing((a, b) => split.size(measure, a, b, meeting.depth(a, b)))
  (a, b) = weights.squares()
  size = split.size(measure, a, b, meeting.depth(a, b))

  is_smaller = match measure {
    :trace => size < meeting.region.trace() * (1.0 - least_gain)
    :volume => size < -least_gain or split.measured.any(each => each.is_sliced())
  }

  if is_smaller { Plan { weights, squeeze: split.squeeze(a, b) } } else { none }
}

fn Split.new(meeting: Meeting) -> Split {
  axes = meeting.region.axes
  rank = axes.width

  // The widest come first, since their directions are the most accurate.
  seen = meeting.constraints.map(each => each.component).filter(each => each.first_square > 0.0)
  widest_first = seen.sorted_by(each => -each.first_square)
  components = widest_first.first_items(rank)
  units = rows.orthonormalize_in_order(components.map(each => each.first))
  measured = List.filled_by(components.size, i => {
    trace = axes.apply(units[i].map(exact)).sum(x => x.value * x.value)
    Measured { component: components[i], unit: units[i], trace }
  })

  rest_rank = rank - measured.size
  rest = Matrix.filled_by(rank, rank, (i, j) => {
    if rest_rank == 0 { return exact(0.0) }
    exact(F64(Int(i == j)) - units.sum(unit => unit[i] * unit[j]))
  })

  Split { measured, rest, rest_rank, rest_trace: axes.times(rest).sum_of_squares() }
}

// Takes the squares of the weights. Returns the result's trace, or else the logarithm of the square
// of the factor by which its volume changes, in the directions that it keeps.
fn Split.size(self, measure: Measure, a: F64, b: F64, depth: F64) -> F64 {
  scale = a * max(1.0 - depth, F64.epsilon())
  match measure {
    :trace => scale * (@rest_trace + @measured.sum(each => each.trace * each.fraction_left(a, b)))
    :volume => F64(@rest_rank) * scale.ln() + @measured.sum(each => {
      if each.is_sliced() { 0.0 } else { (scale * each.fraction_left(a, b)).ln() }
    })
  }
}

fn Split.squeeze(self, a: F64, b: F64) -> Matrix {
  claim result.holds_itself()

  Matrix.filled_by(@rest.height, @rest.width, (i, j) => {
    left = @measured.sum(each => each.unit[i] * each.unit[j] * each.fraction_left(a, b))
    exact(@rest.at(i, j).value + left)
  })
}

// Whether the measurement is exact along this direction, so that the result loses an axis.
fn Measured.is_sliced(self) -> Bool { @component.second_square == 0.0 }

fn Measured.fraction_left(self, a: F64, b: F64) -> F64 {
  b * @component.second_square / @component.spread(a, b)
}
