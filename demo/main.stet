// Tracks a cart on a rail. Gusts push it by an unknown but bounded amount, and a sensor reads its
// position to within half a meter. Its speed is never measured, but its bounds tighten all the
// same.
import ellipsoid { Ellipsoid, Interval }
import random

const sensor_error = 0.5
const strongest_gust = 0.05

// In each second, the position grows by the speed.
const motion: List<List<F64>> = [[1.0, 1.0], [0.0, 1.0]]

// What a gust of 1 m/s² does to the position and the speed in that second.
const gust_effect: List<F64> = [0.5, 1.0]

fn describe(truth: F64, bounds: Interval) -> Text {
  [truth, bounds.low, bounds.high].map(x => x.to_fixed(2).pad_start(8)).join("")
}

fn main() {
  gusts = Ellipsoid.from_axes([0.0, 0.0], [gust_effect.map(x => x * strongest_gust)])

  // At first we only know that it's within 10 m of the station, and no faster than 3 m/s.
  var region = Ellipsoid.around_box([0.0, 0.0], [10.0, 3.0])
  var position = 4.0, speed = 1.5, rng = random.new(1)

  Console.print("second  position    from      to   speed    from      to")
  for second in 1..=12 {
    gust = strongest_gust * (2.0 * rng.float() - 1.0)
    (position, speed) = (position + speed + gust * gust_effect[0], speed + gust * gust_effect[1])
    region = region.map(motion).sum(gusts, :volume)

    // At second 8 the sensor glitches. The region shows that the reading is impossible.
    reading = if second == 8 { 0.0 } else { position + sensor_error * (2.0 * rng.float() - 1.0) }
    var remark = ""
    match region.cut([1.0, 0.0], reading - sensor_error, reading + sensor_error, :volume) {
      some(narrowed) => region = narrowed
      none => remark = "  (a reading of {reading} can't be right)"
    }

    columns =
      describe(position, region.extent([1.0, 0.0])) + describe(speed, region.extent([0.0, 1.0]))
    Console.print("{"{second}".pad_start(6)}  {columns}{remark}")
  }
}
