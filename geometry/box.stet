// Interval arithmetic on a low and a high bound for each coordinate. Nothing here checks its input.
part proofs/boxes

import ../exact/floats { floats_round_correctly, is_number, real }
import ../exact/matrices { Linear }
import ../exact/reals { Real }
import ../exact/vectors { Vector, partial_dot }
import ../numeric/approx { bounds }
import ../numeric/decimals { Digits }
import ../numeric/limit { Limit }

// The numbers x for which x is within `above`, and -x is within `below`. There may be none.
pub data Side { above: Limit, below: Limit }

pub spec fn Side.holds(self, x: Real) -> Bool { @above.holds(x) and @below.holds(x.negated()) }

// Whether x is from low to high, taking an end that isn't a number as no bound.
pub spec fn is_within(x: Real, low: F64, high: F64) -> Bool {
  bounds(high, x) and (not is_number(low) or real(low).is_at_most(x))
}

pub spec fn Side.is_finite(self) -> Bool { @low().is_finite() and @high().is_finite() }

pub spec fn Side.is_inside(self, other: Side) -> Bool {
  other.low() <= @low() and @high() <= other.high()
}

pub fn Side.new(low: F64, high: F64) -> Side {
  claim if low.is_finite() and high.is_finite() { result.low() == low and result.high() == high }
  claim every x: Real {
    if is_within(x, low, high) { result.holds(x) }
  } by {
    negation_flips(low, x)
  }

  Side { above: Limit(high), below: Limit(-low) }
}

pub fn Side.low(self) -> F64 { -@below.upper() }

pub fn Side.high(self) -> F64 { @above.upper() }

fn Side.is_empty(self) -> Bool {
  claim every x: Real {
    if floats_round_correctly() and @holds(x) { not result }
  } by {
    ends_hold(self, x)
    reals_keep_order(@low(), @high())
    compare(real(@low()), real(@high()))
  }

  @low() > @high()
}

fn Side.negated(self) -> Side {
  claim every x: Real {
    if @holds(x) { result.holds(x.negated()) }
  } by {
    compare(x.negated().negated(), x)
  }

  Side { above: @below, below: @above }
}

fn Side.plus(self, other: Side) -> Side {
  claim every x: Real, y: Real {
    if @holds(x) and other.holds(y) { result.holds(x.plus(y)) }
  } by {
    compare(x.plus(y).negated(), x.negated().plus(y.negated()))
  }

  Side { above: @above.plus(other.above), below: @below.plus(other.below) }
}

pub fn Side.times(self, factor: F64) -> Side {
  claim every x: Real {
    if factor.is_finite() and @holds(x) { result.holds(real(factor).times(x)) }
  } by {
    signs_of_product(factor, x)
  }

  if factor == 0.0 { return Side(0.0, 0.0) }
  scaled = Side { above: @above.times(factor.abs()), below: @below.times(factor.abs()) }
  if factor > 0.0 { scaled } else { scaled.negated() }
}

pub fn Side.over(self, divisor: F64) -> Side {
  claim every x: Real {
    if divisor.is_finite() and @holds(real(divisor).times(x)) { result.holds(x) }
  } by {
    signs_of_product(divisor, x)
  }

  scaled = Side { above: @above.over(divisor.abs()), below: @below.over(divisor.abs()) }
  if divisor > 0.0 { scaled } else { scaled.negated() }
}

fn Side.overlap(self, other: Side) -> Side {
  claim result.low() == max(@low(), other.low()) and result.high() == min(@high(), other.high())
  claim every x: Real {
    if @holds(x) and other.holds(x) { result.holds(x) }
  }

  Side { above: @above.least(other.above), below: @below.least(other.below) }
}

// Returns what this shares with an extent, or else the extent's nearer end.
pub fn Side.clamped(self, extent: Side) -> Side {
  claim if extent.is_finite() { result.is_finite() and result.low() <= result.high() }
  claim if extent.is_finite() { result.is_inside(extent) or result.low() == result.high() }
  claim every x: Real {
    if @holds(x) and extent.holds(x) { result.holds(x) }
  }

  shared = @overlap(extent)
  if not shared.is_empty() { return shared }
  end = if @low() > extent.high() { extent.high() } else { extent.low() }
  Side(end, end)
}

pub data Box { sides: List<Side> }

pub spec fn Box.holds(self, x: Vector) -> Bool {
  x.size() == @sides.size and every i in 0..@sides.size { @sides[i].holds(x.at(i)) }
}

// Whether every bound is finite, and no low is above its high.
pub spec fn Box.is_proper(self) -> Bool {
  every side in @sides { side.is_finite() and side.low() <= side.high() }
}

pub spec fn Box.is_inside(self, other: Box) -> Bool {
  @sides.size == other.sides.size
    and every i in 0..@sides.size { @sides[i].is_inside(other.sides[i]) }
}

// Whether each side is inside the other's, or else a single number.
pub spec fn Box.is_no_wider(self, other: Box) -> Bool {
  @sides.size == other.sides.size and every i in 0..@sides.size {
    @sides[i].is_inside(other.sides[i]) or @sides[i].low() == @sides[i].high()
  }
}

pub fn Box.point(position: [F64]) -> Box {
  claim result.holds(Vector.of(position))

  Box { sides: position.map(x => Side(x, x)) }
}

pub fn Box.dimension(self) -> Size { @sides.size }

pub fn Box.is_empty(self) -> Bool {
  claim every x: Vector {
    if floats_round_correctly() and @holds(x) { not result }
  }

  @sides.any(side => side.is_empty())
}

pub fn Box.contains(self, position: [F64]) -> Bool {
  require position.size == @dimension()

  claim if floats_round_correctly() and are_finite(position) and @holds(Vector.of(position)) {
    result
  }

  for i, side in @sides {
    proof float_is_between(side, position[i])
    if position[i] < side.low() or side.high() < position[i] { return false }
  }

  true
}

// Returns the range of the direction's dot product with the box's points.
pub fn Box.along(self, direction: [F64]) -> Side {
  require direction.size == @dimension()

  claim every x: Vector {
    if are_finite(direction) and @holds(x) { result.holds(Vector.of(direction).dot(x)) }
  }

  var total = Side(0.0, 0.0)
  proof is_zero(0.0)
  for i, side in @sides {
    invariant every x: Vector {
      if are_finite(direction) and @holds(x) {
        total.holds(partial_dot(Vector.of(direction), x, i))
      }
    }

    total = total.plus(side.times(direction[i]))
  }

  total
}

pub fn Box.map(self, matrix: [List<F64>]) -> Box {
  require matrix.all(row => row.size == @dimension())

  claim every x: Vector {
    if (every row in matrix { are_finite(row) }) and @holds(x) {
      result.holds(Linear.of(matrix, @dimension()).apply(x))
    }
  }

  Box { sides: matrix.map(row => @along(row)) }
}

pub fn Box.sum(self, other: Box) -> Box {
  require other.dimension() == @dimension()

  claim every x: Vector, y: Vector {
    if @holds(x) and other.holds(y) { result.holds(x.plus(y)) }
  }

  Box { sides: List.filled_by(@dimension(), i => @sides[i].plus(other.sides[i])) }
}

// Returns the smallest box that holds the points whose dot product with the direction is in the
// strip.
pub fn Box.cut(self, direction: [F64], strip: Side) -> Box {
  require direction.size == @dimension()

  claim result.is_inside(self)
  claim every x: Vector {
    if are_finite(direction) and @holds(x) and strip.holds(Vector.of(direction).dot(x)) {
      result.holds(x)
    }
  }

  Box { sides: List.filled_by(@dimension(), i => @side_within(i, direction, strip)) }
}

fn Box.side_within(self, i: Int, direction: [F64], strip: Side) -> Side {
  require direction.size == @dimension(), 0 <= i < @dimension()

  claim result.is_inside(@sides[i])
  claim every x: Vector {
    if are_finite(direction) and @holds(x) and strip.holds(Vector.of(direction).dot(x)) {
      result.holds(x.at(i))
    }
  }

  if direction[i] == 0.0 { return @sides[i] }

  // The other terms are added afresh. Taking a wide one from the total would leave its rounding.
  others = List.filled_by(direction.size, j => if j == i { 0.0 } else { direction[j] })
  prove every x: Vector {
    Vector.of(direction).dot(x).minus(Vector.of(others).dot(x)) == real(direction[i]).times(x.at(i))
  } by {
    is_zero(0.0)
    leaves_one_term(Vector.of(direction), Vector.of(others), x, i, direction.size)
  }

  @sides[i].overlap(strip.plus(@along(others).negated()).over(direction[i]))
}

// Rounds each bound outward, to a count of digits.
pub fn Box.rounded(self, digits: Digits) -> Box {
  claim result.dimension() == @dimension()
  claim every x: Vector {
    if @holds(x) { result.holds(x) }
  }

  Box {
    sides: @sides.map(side => Side {
      above: side.above.rounded(digits),
      below: side.below.rounded(digits),
    }),
  }
}

// A box as the plain numbers that its text shows. Each bound is further out by its excess, and the
// lows' excesses come before the highs'.
pub data Ends { lows: List<F64>, highs: List<F64>, excesses: List<F64> }
  where highs.size == lows.size and excesses.size == 2 * lows.size

pub fn Box.ends(self) -> Ends {
  Ends {
    // Negating a 0 would give -0, which is written with its sign. Subtracting it from 0 doesn't.
    lows: @sides.map(side => 0.0 - side.below.value),
    highs: @sides.map(side => side.above.value),
    excesses: @sides.map(side => side.below.excess) + @sides.map(side => side.above.excess),
  }
}

pub fn Box.of_ends(ends: Ends) -> Box {
  claim result.dimension() == ends.lows.size

  Ends { lows, highs, excesses } = ends
  Box {
    sides: List.filled_by(lows.size, i => Side {
      above: Limit.of_parts(highs[i], excesses[lows.size + i]),
      below: Limit.of_parts(-lows[i], excesses[i]),
    }),
  }
}

pub fn Box.clamped(self, extents: Box) -> Box {
  require extents.dimension() == @dimension()

  claim every x: Vector {
    if @holds(x) and extents.holds(x) { result.holds(x) }
  }

  Box { sides: List.filled_by(@dimension(), i => @sides[i].clamped(extents.sides[i])) }
}

pub fn Box.overlap(self, other: Box) -> Box {
  require other.dimension() == @dimension()

  claim result.is_inside(self) and result.is_inside(other)
  claim every x: Vector {
    if @holds(x) and other.holds(x) { result.holds(x) }
  }

  Box { sides: List.filled_by(@dimension(), i => @sides[i].overlap(other.sides[i])) }
}

spec fn are_finite(numbers: [F64]) -> Bool {
  every x in numbers { x.is_finite() }
}
