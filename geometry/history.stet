// Chooses the weights for a sum of two margins. This works in plain floats, and only proposes
// answers.
//
// A sum stretches one margin's shape by 1 + p, and the other's by 1 + 1/p. A direction widens by
// just what's added to it only if p is the ratio of the two margins there. If p stays larger than
// that, a direction that no measurement shrinks is multiplied at every step.
import ./weights { Weights }

// Two margins have both built up if the newer is more than this share of the older's age. It only
// has to tell one step's rounding from a run's, so it's a round figure.
const built_up_share = 0.5

// How a margin came to be as wide as it is, in the usual roundings of a `Grain`.
pub data History {
  // How many usual roundings the margin is as wide as, where it's widest.
  width: F64,

  // How many could have built up in some coordinate, one at a time. Any more came all at once.
  age: F64,
}

pub fn weights(first: History, second: History) -> Weights {
  Weights.of_ratio(
    if first.age >= second.age { ratio(first, second) } else { 1.0 / ratio(second, first) }
  )
}

// Returns the p by which to stretch the older margin.
fn ratio(older: History, newer: History) -> F64 {
  // With this ratio, the widths just add up. It has to do for two margins that have both built up,
  // which may well be the same roundings twice.
  by_width = newer.width / older.width
  by_age = max(min(newer.age, newer.width), 1.0) / older.age
  if by_age > built_up_share { return by_width }

  // A margin that came all at once has narrow directions too, where so small a ratio would magnify
  // each new rounding. This shares the loss evenly between those and the wide ones.
  shared = max(by_width, (by_width * by_width / older.age).cbrt())

  // However wide the newer margin is, the directions that it leaves alone mustn't be multiplied.
  min(shared, by_age)
}
