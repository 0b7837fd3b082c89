// The family of enclosing ellipsoids that every operation chooses from.
//
// If u and v are in unit balls, and 1/a² + 1/b² <= 1, then the vector that joins u/a and v/b is in
// a unit ball too. So two ellipsoids, stretched by a and b, can be treated as one. Every such pair
// of weights gives a true enclosure, and the choice only decides how tight it is.
part proofs/balance

import ../exact/matrices { Linear }
import ../exact/reals { Real }
import ../exact/vectors { Vector }
import ../numeric/approx { exact }
import ../numeric/matrix { Matrix }

// The search covers ratios from e^-44 to e^44. Beyond those, the smaller weight is 1 as a float.
const grid_reach = 11
const grid_step = 4.0

// Each of these narrows the search by the golden ratio, so they find a ratio to eight digits.
const golden_steps = 40
const golden_fraction = 0.6180339887498949

pub type Weights { pub readonly first: F64, pub readonly second: F64 }
  claim are_balanced(@first, @second)

// Returns the weights for which a² = 1 + ratio and b² = 1 + 1/ratio.
pub fn Weights.of_ratio(ratio: F64) -> Weights {
  require not (ratio < 0.0)

  proof ratio_balances(ratio)
  Weights { first: weight(ratio), second: weight(approx.round_up(1.0 / ratio)) }
}

fn weight(excess: F64) -> F64 { approx.sqrt_bound(exact(1.0).plus(exact(excess))) }

// Returns the weights for which `join` has the least sum of squares.
pub fn Weights.for_least_trace(first: Matrix, second: Matrix) -> Weights {
  Weights.of_ratio(size_bound(second) / size_bound(first))
}

// This is never 0, so that the ratio of two is a number.
fn size_bound(matrix: Matrix) -> F64 { approx.sqrt_bound(exact(matrix.sum_of_squares())) }

// Returns the weights whose squares have the least cost. As the ratio rises, the cost has to fall
// and then rise, though either part may be missing.
pub fn Weights.minimizing(cost: fn(F64, F64) -> F64) -> Weights {
  best = minimize(log_ratio => {
    ratio = log_ratio.exp()
    cost(1.0 + ratio, 1.0 + 1.0 / ratio)
  })

  Weights.of_ratio(best.exp())
}

// A cost is often level toward the ends, which would mislead a golden-section search. So a grid
// finds the valley first.
fn minimize(cost: fn(F64) -> F64) -> F64 {
  var best = 0.0, least = cost(0.0)
  for step in -grid_reach..=grid_reach {
    x = F64(step) * grid_step
    found = cost(x)
    if found < least { (best, least) = (x, found) }
  }

  // The minimum is between `near` and `far`. The next probe goes between `best` and `far`.
  var near = best - grid_step, far = best + grid_step
  for _ in 0..golden_steps {
    probe = far + (best - far) * golden_fraction
    found = cost(probe)
    if found < least {
      (near, best, least) = (best, probe, found)
    } else {
      (near, far) = (probe, near)
    }
  }

  best
}

pub fn Weights.squares(self) -> (F64, F64) { (@first * @first, @second * @second) }

// Returns the weighted columns of both matrices, side by side.
pub fn Weights.join(self, first: Matrix, second: Matrix) -> Matrix {
  require first.height == second.height

  claim every a: Linear, b: Linear {
    if first.holds(a) and second.holds(b) { result.holds(@joined(a, b)) }
  }

  first.scaled(@first).beside(second.scaled(@second))
}

// Returns the exact matrix that `join` holds.
pub spec fn Weights.joined(self, first: Linear, second: Linear) -> Linear {
  first.scaled(@exact_first()).beside(second.scaled(@exact_second()))
}

// Returns the vector that joins u/a and v/b.
pub spec fn Weights.merged(self, u: Vector, v: Vector) -> Vector {
  u.scaled(@exact_first().inverse()).joined(v.scaled(@exact_second().inverse()))
}
