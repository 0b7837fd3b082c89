// Runs in which one quantity is known exactly, and no step moves it.
import ellipsoid { Ellipsoid, Measure }
import ../support/helpers { narrowed, overlapped, read_gauge, reread, spans }
import ../support/tank_runs { TankRun }
import ../support/three_tanks

// Here x drifts, and y is exactly 2.
fn constant() -> Ellipsoid { Ellipsoid.from_radii([0.0, 2.0], [1.0, 0.0]) }

fn drift() -> Ellipsoid { Ellipsoid.from_radii([0.0, 0.0], [0.1, 0.0]) }

fn signal(step: Int) -> F64 { (F64(step) / 20.0).sin() }

fn read_x(region: Ellipsoid, low: F64, high: F64, measure: Measure) -> Ellipsoid {
  narrowed(region, [1.0, 0.0], low, high, measure)
}

test "fusing two sensors leaves a constant as it was" {
  set_time_limit(120s)
  measure = each(Measure.all)
  var region = constant()
  for step in 1..=2000 {
    (predicted, s) = (region.sum(drift(), measure), signal(step))
    first = read_x(predicted, s - 0.15, s + 0.05, measure)
    second = read_x(predicted, s - 0.05, s + 0.15, measure)
    region = overlapped(first, second, measure)
  }

  expect region.rank() == 1 and spans(region, [0.0, 1.0], 2.0, 2.0, 1e-9)
  expect spans(region, [1.0, 0.0], signal(2000) - 0.05, signal(2000) + 0.05, 1e-6)
}

// Two tanks hold 2 in all.
fn tanks(guess: F64 = 1.0) -> Ellipsoid { Ellipsoid.from_axes([1.0, 1.0], [[guess, -guess]]) }

fn slosh(amount: F64) -> Ellipsoid { Ellipsoid.from_axes([0.0, 0.0], [[amount, -amount]]) }

fn sloshed(region: Ellipsoid, disturbance: Ellipsoid, measure: Measure) -> Ellipsoid {
  read_x(region.sum(disturbance, measure), 0.9, 1.1, measure)
}

fn keeps_total(region: Ellipsoid, tolerance: F64) -> Bool {
  region.rank() == 1 and spans(region, [1.0, 1.0], 2.0, 2.0, tolerance)
}

test "a flow that earlier calls worked out doesn't cost the tanks their total" {
  set_time_limit(120s)
  measure = each(Measure.all)
  var region = tanks(), flow = Ellipsoid.ball([0.0], 0.05)
  for _ in 0..10_000 {
    flow = flow.map([[0.9]]).sum(Ellipsoid.ball([0.0], 0.01), measure)
    region = sloshed(region, flow.map([[1.0], [-1.0]]), measure)
  }

  expect keeps_total(region, 1e-8)
}

test "a slosh that was read from a line doesn't cost the tanks their total" {
  set_time_limit(120s)
  (disturbance, measure) = (reread(slosh(0.1 / 3.0), 10), each(Measure.all))
  var region = tanks()
  for _ in 0..2000 { region = sloshed(region, disturbance, measure) }
  expect keeps_total(region, 1e-7)
}

test "the margin from a vague first guess, or a singular shape, stays as it was" {
  set_time_limit(120s)
  measure = each(Measure.all)
  var region = each(tanks(1e7), Ellipsoid.from_shape([1.0, 1.0], [[1.0, -1.0], [-1.0, 1.0]]))
  for _ in 0..2000 { region = sloshed(region, slosh(0.1), measure) }
  expect keeps_total(region, 2e-7)
}

test "a slosh that's worked out from the tanks' own levels doesn't cost them their total" {
  set_time_limit(120s)
  measure = each(Measure.all)
  var region = tanks()
  for _ in 0..2000 {
    leak = region.map([[-0.1, 0.1], [0.1, -0.1]])
    region = sloshed(region, leak.sum(slosh(0.1), measure), measure)
  }

  expect keeps_total(region, 1e-9)
}

test "a slosh that a line has tilted doesn't thicken a much longer region" {
  (measure, guess) = (each(Measure.all), each(5.0, 1e4))
  disturbance = reread(Ellipsoid.from_axes([0.0, 0.0], [[0.2 / 3.0, -0.1 / 3.0]]), 10)
  region = Ellipsoid.from_axes([1.0, 1.0], [[2.0 * guess, -guess]])
  for total in [region.sum(disturbance, measure), disturbance.sum(region, measure)] {
    expect total.rank() == 1 and spans(total, [1.0, 2.0], 3.0, 3.0, 1e-10 + 1e-13 * guess)
  }
}

test "fusing two exact gauges doesn't cost three tanks their total" {
  set_time_limit(120s)
  measure = each(Measure.all)
  sloshing = three_tanks.sloshing()
  var region = Ellipsoid.point(three_tanks.levels)
  for _ in 0..500 {
    predicted = region.sum(sloshing, measure)
    first = narrowed(predicted, [1.0, 1.0, 0.0], 20.0, 20.0, measure)
    second = narrowed(predicted, [0.0, 1.0, 1.0], 20.0, 20.0, measure)
    region = overlapped(first, second, measure)
  }

  expect region.rank() == 0 and spans(region, [1.0; 3], 30.0, 30.0, 1e-9)
}

test "fusing two exact gauges doesn't lose a conserved quantity that mixes all the coordinates" {
  set_time_limit(120s)
  measure = each(Measure.all)
  flow: List<List<F64>> = [[1.25, -0.5, 0.25], [1.0, 0.0, 0.0], [0.75, -0.5, 0.75]]
  gust = Ellipsoid.from_axes([0.0; 3], [[0.5, 0.125, -0.375], [-0.25, -1.25, -1.0]])
  var region = Ellipsoid.point([30.0, 40.0, 20.0])
  for _ in 0..100 {
    predicted = region.map(flow).sum(gust, measure)
    first = read_gauge(predicted, [1.0, 0.0, -1.0], 0.0, 0.0, measure)
    second = read_gauge(predicted, [-1.0, 1.0, 0.0], 0.0, 0.0, measure)
    region = overlapped(first, second, measure)
  }

  expect region.rank() == 0 and spans(region, [1.0, -1.0, 1.0], 10.0, 10.0, 1e-8)
}

test "restarts at 12 digits leave a constant as it was" {
  set_time_limit(120s)
  (measure, (steps, between)) = (each(Measure.all), each((2000, 1), (20_000, 100)))
  var region = constant()
  for step in 1..=steps {
    region = read_x(region.sum(drift(), measure), signal(step) - 0.1, signal(step) + 0.1, measure)
    if step % between == 0 { region = reread(region, 12) }
  }

  trips = F64(steps / between)
  expect region.rank() == 1 and spans(region, [0.0, 1.0], 2.0, 2.0, 2e-11 * trips)
}

test "restarts don't cost three tanks with an exact gauge their total" {
  set_time_limit(120s)
  run = TankRun {
    flow: [[0.75, 0.5, 0.125], [0.125, 0.25, 0.25], [0.125, 0.25, 0.625]],
    sloshing: three_tanks.sloshing(1),
    gauge_width: 0.0,
    restart_digits: 17,
  }

  region = run.after(500, each(Measure.all))
  expect region.rank() <= 1 and spans(region, [1.0; 3], 30.0, 30.0, 1e-9)
}
