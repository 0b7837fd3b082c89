// The intervals that callers see. A box has sides instead, whose arithmetic rounds outward.
part of ellipsoid

// The numbers from `low` to `high`, including both.
pub data Interval { low: F64, high: F64 }

pub fn Interval.misses(self, other: Interval) -> Bool { @high < other.low or other.high < @low }

fn side_of(interval: Interval) -> Side {
  claim every x: Real {
    if interval.holds(x) or not floats_round_correctly() { result.holds(x) }
  }

  Side(interval.low, interval.high)
}

fn interval_of(side: Side) -> Interval {
  claim every x: Real {
    if floats_round_correctly() and side.holds(x) { result.holds(x) }
  } by {
    ends_hold(side, x)
  }

  Interval { low: side.low(), high: side.high() }
}
