// Interval arithmetic on a low and a high bound for each coordinate. Nothing here checks its input.
import ../numeric/limit { Limit }

// The numbers x for which x is within `above`, and -x is within `below`. There may be none.
pub type Side { above: Limit, below: Limit }
pub Side is Equal

pub fn Side.new(low: F64, high: F64) -> Side { Side { above: Limit(high), below: Limit(-low) } }

pub fn Side.low(self) -> F64 { -@below.upper() }

pub fn Side.high(self) -> F64 { @above.upper() }

fn Side.is_empty(self) -> Bool { @low() > @high() }

fn Side.negated(self) -> Side { Side { above: @below, below: @above } }

fn Side.plus(self, other: Side) -> Side {
  Side { above: @above.plus(other.above), below: @below.plus(other.below) }
}

fn Side.times(self, factor: F64) -> Side {
  if factor == 0.0 { return Side(0.0, 0.0) }
  scaled = Side { above: @above.times(factor.abs()), below: @below.times(factor.abs()) }
  if factor > 0.0 { scaled } else { scaled.negated() }
}

fn Side.over(self, divisor: F64) -> Side {
  scaled = Side { above: @above.over(divisor.abs()), below: @below.over(divisor.abs()) }
  if divisor > 0.0 { scaled } else { scaled.negated() }
}

fn Side.overlap(self, other: Side) -> Side {
  Side { above: @above.least(other.above), below: @below.least(other.below) }
}

// Returns what this shares with an extent, or else the extent's nearer end.
pub fn Side.clamped(self, extent: Side) -> Side {
  shared = @overlap(extent)
  if not shared.is_empty() { return shared }
  end = if @low() > extent.high() { extent.high() } else { extent.low() }
  Side(end, end)
}

pub data Box { sides: List<Side> }

pub fn Box.point(position: [F64]) -> Box { Box { sides: position.map(x => Side(x, x)) } }

pub fn Box.dimension(self) -> Size { @sides.size }

pub fn Box.is_empty(self) -> Bool { @sides.any(side => side.is_empty()) }

pub fn Box.contains(self, position: [F64]) -> Bool {
  require position.size == @dimension()

  for i, side in @sides {
    if position[i] < side.low() or side.high() < position[i] { return false }
  }

  true
}

// Returns the range of the direction's dot product with the box's points.
pub fn Box.along(self, direction: [F64]) -> Side {
  require direction.size == @dimension()

  var total = Side(0.0, 0.0)
  for i, side in @sides { total = total.plus(side.times(direction[i])) }
  total
}

pub fn Box.map(self, matrix: [List<F64>]) -> Box {
  require matrix.all(row => row.size == @dimension())

  Box { sides: matrix.map(row => @along(row)) }
}

pub fn Box.sum(self, other: Box) -> Box {
  require other.dimension() == @dimension()

  Box { sides: List.filled_by(@dimension(), i => @sides[i].plus(other.sides[i])) }
}

// Returns the smallest box that holds the points whose dot product with the direction is in the
// strip.
pub fn Box.cut(self, direction: [F64], strip: Side) -> Box {
  require direction.size == @dimension()

  Box { sides: List.filled_by(@dimension(), i => @side_within(i, direction, strip)) }
}

fn Box.side_within(self, i: Int, direction: [F64], strip: Side) -> Side {
  require direction.size == @dimension(), 0 <= i < @dimension()

  if direction[i] == 0.0 { return @sides[i] }

  // The other terms are added afresh. Taking a wide one from the total would leave its rounding.
  others = List.filled_by(direction.size, j => if j == i { 0.0 } else { direction[j] })
  @sides[i].overlap(strip.plus(@along(others).negated()).over(direction[i]))
}

pub fn Box.clamped(self, extents: Box) -> Box {
  require extents.dimension() == @dimension()

  Box { sides: List.filled_by(@dimension(), i => @sides[i].clamped(extents.sides[i])) }
}

pub fn Box.overlap(self, other: Box) -> Box {
  require other.dimension() == @dimension()

  Box { sides: List.filled_by(@dimension(), i => @sides[i].overlap(other.sides[i])) }
}
