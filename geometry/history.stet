// Chooses the weights for a sum of two margins. This works in plain floats, and only proposes
// answers.
//
// A sum stretches one margin's shape by 1 + p, and the other's by 1 + 1/p. A direction widens by
// just what's added to it only if p is the ratio of the two margins there. If p stays larger than
// that, a direction that no measurement shrinks is multiplied at every step.
import ../numeric/approx { Approx }
import ../numeric/matrix { Matrix }
import ../numeric/tiny { least_length }
import ./weights { Weights }

// A coordinate that's smaller than this share of the largest may only be passing through 0, with
// the ordinary rounding of larger numbers in its margin.
const least_share = 0.01

// A margin may be only underflow, or its region may have shrunk to nothing. These keep the ratio of
// two widths from magnifying the underflow in a coordinate that's exact.
const min_width = 1e-6
const max_width = 1e12

// Returns about what one rounding adds to each coordinate's margin, where `coarseness` is any more
// than a float's that it loses of each number. Even a 0 has a margin, from underflow.
pub fn usual_roundings(center: [Approx], axes: Matrix, coarseness: F64 = 0.0) -> List<F64> {
  require axes.height == center.size

  List.filled_by(center.size, i => {
    size = center[i].value.abs() + axes.row(i).sum(x => x.value * x.value).sqrt()
    (coarseness + 4.0 * F64.epsilon()) * size + least_length
  })
}

pub data History {
  // How many usual roundings the margin is as wide as, where it's widest.
  width: F64,

  // How many could have built up in some coordinate, one at a time. Any more came all at once.
  age: F64,
}

// Takes the diagonal of a margin's shape, and the count of the roundings that led to it.
pub fn History.new(square: fn(Int) -> F64, roundings: Int, usual: [F64]) -> History {
  least = least_unit(usual)
  var age = 0.0, width = 0.0
  for i, one in usual {
    radius = square(i).sqrt()
    age = max(age, min(radius / one, F64(roundings)))
    width = max(width, radius / max(one, least))
  }

  // However small a coordinate is, its first rounding counts.
  History { width: max(width, min(age, 1.0)).clamp(min_width, max_width), age }
}

// A width counts each coordinate in its usual roundings, or in this if that's more.
pub fn least_unit(usual: [F64]) -> F64 { least_share * (usual.max() else 0.0) }

pub fn weights(first: History, second: History) -> Weights {
  Weights.of_ratio(
    if first.age >= second.age { ratio(first, second) } else { 1.0 / ratio(second, first) }
  )
}

// Returns the p by which to stretch the older margin.
fn ratio(older: History, newer: History) -> F64 {
  // With this ratio, the widths just add up. It has to do for two margins that have both built up,
  // which may well be the same roundings twice.
  by_width = newer.width / older.width
  by_age = max(min(newer.age, newer.width), 1.0) / older.age
  if by_age > 0.5 { return by_width }

  // A margin that came all at once has narrow directions too, where so small a ratio would magnify
  // each new rounding. This shares the loss evenly between those and the wide ones.
  shared = max(by_width, (by_width * by_width / older.age).cbrt())

  // However wide the newer margin is, the directions that it leaves alone mustn't be multiplied.
  min(shared, by_age)
}
