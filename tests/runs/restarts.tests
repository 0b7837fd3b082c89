// Runs that restart from a line, and what that does to the quantities and bounds that no step
// moves.
import ellipsoid { Ellipsoid, Measure }
import random
import ../support/drifting { constant, drift, read_x, signal }
import ../support/helpers { Digits, between, bounded, has_margin_within, narrowed, reread, spans }
import ../support/tank_runs { TankRun, with_fourth }
import ../support/three_tanks
import ../support/trials { Sensors, Source, Start, Trial }

test "restarts at 12 digits leave a constant as it was" {
  set_time_limit(120s)
  (measure, (steps, period)) = (each(Measure.all), each((2000, 1), (20_000, 100)))
  var region = constant()
  for step in 1..=steps {
    region = read_x(region.sum(drift(), measure), signal(step) - 0.1, signal(step) + 0.1, measure)
    if step % period == 0 { region = reread(region, 12) }
  }

  trips = F64(steps / period)
  expect region.rank() == 1 and spans(region, [0.0, 1.0], 2.0, 2.0, 2e-11 * trips)
}

test "restarts don't cost three tanks with an exact gauge their total" {
  set_time_limit(120s)
  run = TankRun {
    flow: [[0.75, 0.5, 0.125], [0.125, 0.25, 0.25], [0.125, 0.25, 0.625]],
    sloshing: three_tanks.sloshing(1),
    gauge_width: 0.0,
    restart_digits: 17,
  }

  region = run.after(500, each(Measure.all))
  expect region.rank() <= 1 and spans(region, [1.0; 3], 30.0, 30.0, 1e-9)
}

test "a thousand restarts at 17 digits don't cost three tanks their total" {
  set_time_limit(120s)

  // The fourth coordinate has a gauge of its own, which keeps its margin slight.
  pipes = with_fourth(three_tanks.pipes) + [[0.0, 0.0, 0.0, 0.125]]
  run = TankRun {
    start: Ellipsoid.point([10.0; 4]),
    flow: with_fourth(three_tanks.flow) + [[0.0, 0.0, 0.0, 0.5]],
    sloshing: Ellipsoid.from_axes([0.0; 4], pipes),
    gauges: [0, 3],
    restart_digits: 17,
  }

  region = run.after(1000, each(Measure.all))
  expect region.rank() == 3 and spans(region, [1.0, 1.0, 1.0, 0.0], 30.0, 30.0, 1e-9)
}

test "with restarts, what no step moves widens by about what the steps and the trips bring" (
  seed: u64,
  measure: Measure,
  start: Start,
  source: Source,
  sensors: Sensors,
) {
  set_time_limit(120s)
  var rng = random.new(seed)
  digits = rng.between(12, 17)
  trial = Trial { ..Trial.draw(edit rng, measure, start, source, sensors), restart_digits: digits }
  expect trial.widening(trial.run()) <= 30.0
}

test "writing a region that was read adds its rounding, and doesn't multiply the margin" (
  seed: u64,
) {
  set_time_limit(120s)
  var rng = random.new(seed)
  draw = List.filled_by(4, _ => List.filled_by(3, _ => 2.0 * rng.float() - 1.0))
  var region = Ellipsoid.from_axes(draw[0], draw[1..rng.between(1, 4)])
  digits = rng.between(12, 17)
  for _ in 0..100 { region = reread(region, digits) }
  expect has_margin_within(region, 100.0 * (F64(10).powi(1 - digits) + 1e-13))
}

test "restarts round a bias's bounds outward once at most" {
  set_time_limit(120s)
  (digits, limit) = each((6, 1.00001), (3, 1.01))
  box = [between(-10.0, 10.0), between(-1.0, 1.0)]
  var region = bounded(Ellipsoid.around_box([0.0, 0.0], [10.0, 1.0]), box, :volume)
  for _ in 0..1000 {
    region = reread(narrowed(region.sum(drift(), :volume), [1.0, 1.0], 4.0, 5.0, :volume), digits)
  }

  bias = region.bounds()[1]
  expect -limit <= bias.low <= -1.0 and 1.0 <= bias.high <= limit
}

type Drift = made | mapped | read_from_line

test "restarts round any bound that no step moves outward once at most, at any count of digits" (
  seed: u64,
  digits: Digits,
  source: Drift,
  measure: Measure,
) {
  set_time_limit(120s)
  var rng = random.new(seed)
  ends = List
    .filled_by(2, _ => [0.0, 1.0, -1.0, 0.1, rng.normal(), 1e-9 * rng.normal()][rng.below(6)])
    .sorted()
  box = [between(-1.0, 1.0), between(ends[0], ends[1])]
  var region = bounded(Ellipsoid.ball([0.0, 0.0], 20.0), box, measure)
  disturbance = match source {
    :made => drift()
    :mapped => Ellipsoid.ball([0.0], 0.1).map([[1.0], [0.0]])
    :read_from_line => reread(drift(), 12)
  }

  for _ in 0..20 {
    predicted = region.map([[0.5, 0.0], [0.0, 1.0]]).shift([0.1, 0.0]).sum(disturbance, measure)
    region = reread(narrowed(predicted, [1.0, 0.0], -1.0, 1.0, measure), digits)
  }

  // The drift's margin may cost a bound one rounding of a float too.
  (bias, unit) = (region.bounds()[1], F64(10).powi(1 - digits) + 1e-15)
  expect ends[0] - unit * ends[0].abs() - 1e-130 <= bias.low <= ends[0]
  expect ends[1] <= bias.high <= ends[1] + unit * ends[1].abs() + 1e-130
}

test "restarts don't multiply a bound's excess, even at one digit" {
  set_time_limit(120s)
  still = Ellipsoid.point([0.0])
  var region = bounded(Ellipsoid.ball([0.0], 2.0), [between(0.0, 1.0)], :volume)
  for _ in 0..3000 { region = reread(region.sum(still, :volume), 1) }
  expect region.bounds()[0].low >= -1e-130 and region.bounds()[0].high <= 1.0 + 1e-15
}
