// The proofs assume `floats_round_correctly`. If it were false, they would say nothing.
import random { Rng }

// Returns a float from anywhere in the range, with its last digits or its first ones often zero.
fn draw(edit rng: Rng, exponent: Int) -> F64 {
  digits = [rng.between(0, 8), 1 << 52, (1 << 53) - 1, rng.between(0, 1 << 53)][rng.below(4)]
  F64(if rng.chance(0.5) { digits } else { -digits }).ldexp(exponent)
}

test "floats round as the proofs assume" (seed: u64) {
  var rng = random.new(seed)
  for exponent in [-1074, -1060, -590, -52, 460, 970, rng.between(-1074, 970)] {
    (x, y) = (draw(edit rng, exponent), draw(edit rng, exponent + rng.between(-60, 0)))
    for found in [x + y, x * y, 1.0 / x, x.sqrt()] {
      next = found.nextafter(F64.infinity())
      claim round_correctly(x, y, next)
    }
  }
}

test "floats at the edges of their range round as the proofs assume" (
  x: F64,
  y: F64,
  other: F64,
  count: Int,
) {
  claim round_correctly(x, y, other) and converts_exactly(count)
}
