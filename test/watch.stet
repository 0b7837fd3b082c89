// What the long runs share. Their true states are whole numbers of a small unit, which keeps them
// exact however many steps pass.
import ellipsoid { Ellipsoid, Measure }
import random { Rng }

pub const steps = 1_000_000

// The number of small units in 1.
pub const one = 1 << 30

// An estimate, and the true state that it has to hold.
pub data Watch { region: Ellipsoid, state: List<Int>, measure: Measure, step: Int = 0 }

pub fn to_float(units: Int) -> F64 { F64(units) / F64(one) }

// Cuts the region with a gauge on the first coordinate. The true state is at one edge of its strip.
pub fn Watch.read_gauge(edit self, edit rng: Rng, width: F64) {
  level = to_float(@state[0])
  low = if rng.chance(0.5) { level } else { level - width }
  @region = @region.cut(@coordinate(0), low, low + width, @measure) else {
    panic("step {@step}: a true reading was said to miss")
  }
}

// Checks that the state is still held, and counts a step.
pub fn Watch.finish_step(edit self) {
  position = @state.map(to_float)
  for i, x in position {
    extent = @region.extent(@coordinate(i))
    @check(extent.low <= x <= extent.high, "the extents hold the true state")
  }

  if @step % 100 == 0 {
    @check(@region.contains(position), "the region holds the true state")
  }

  @step += 1
}

pub fn Watch.check(self, holds: Bool, rule: Str) {
  if not holds { panic("step {@step}: it's no longer true that {rule}") }
}

fn Watch.coordinate(self, i: Int) -> List<F64> {
  List.filled_by(@state.size, j => F64(Int(i == j)))
}
