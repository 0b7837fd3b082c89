// An estimator's run on the three tanks, which each test varies in its own way.
import ellipsoid { Ellipsoid, Measure }
import ./helpers { Digits, coordinate, read_gauge, reread }
import ./three_tanks

pub data TankRun {
  start: Ellipsoid = three_tanks.first_guess(),
  flow: List<List<F64>> = three_tanks.flow,
  sloshing: Ellipsoid = three_tanks.sloshing(),
  is_sloshing_first: Bool = false,

  // The coordinates that are read, in turn. Each strip reaches this far above the center.
  gauges: List<Int> = [0],
  gauge_width: F64 = 0.05,

  // With a count of digits, the run restarts from a line after each step.
  restart_digits: Digits? = none,
}

// Returns the region after this many steps.
pub fn TankRun.after(self, steps: Int, measure: Measure) -> Ellipsoid {
  var region = @start
  for step in 0..steps {
    moved = region.map(@flow)
    predicted = if @is_sloshing_first {
      @sloshing.sum(moved, measure)
    } else {
      moved.sum(@sloshing, measure)
    }

    gauge = coordinate(@gauges[step % @gauges.size], region.dimension())
    region = read_gauge(predicted, gauge, 0.0, @gauge_width, measure)
    if @restart_digits is some(digits) { region = reread(region, digits) }
  }

  region
}

// Gives each row a fourth coordinate of 0.
pub fn with_fourth(rows: [List<F64>]) -> List<List<F64>> { rows.map(row => row + [0.0]) }
