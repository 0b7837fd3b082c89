// Runs in which one quantity is known exactly, and no step moves it: a constant, or the total in
// two or three tanks. Those that restart from a line are in restarts.tests.
import ellipsoid { Ellipsoid, Measure }
import random
import ../support/drifting { constant, drift, read_x, signal }
import ../support/helpers { bounded, narrowed, overlapped, read_gauge, reread, spans, unbounded }
import ../support/samples { Sample, draw_vector, holds }
import ../support/tank_runs { TankRun, with_fourth }
import ../support/three_tanks
import ../support/tracking { Run }

test "fusing two sensors leaves a constant as it was" {
  set_time_limit(120s)
  measure = each(Measure.all)
  var region = constant()
  for step in 1..=2000 {
    (predicted, s) = (region.sum(drift(), measure), signal(step))
    first = read_x(predicted, s - 0.15, s + 0.05, measure)
    second = read_x(predicted, s - 0.05, s + 0.15, measure)
    region = overlapped(first, second, measure)
  }

  expect region.rank() == 1 and spans(region, [0.0, 1.0], 2.0, 2.0, 1e-9)
  expect spans(region, [1.0, 0.0], signal(2000) - 0.05, signal(2000) + 0.05, 1e-6)
}

test "a faint disturbance doesn't multiply a flat region's margin at each step" {
  var disc = Ellipsoid.from_radii([0.0, 0.0, 1e6], [1.0, 1.0, 0.0])
  faint = Ellipsoid.from_radii([0.0; 3], [0.0, 0.0, 1e-13])
  for _ in 0..200 { disc = disc.sum(faint, :volume) }

  // REFERENCE.md says that a step adds about 1e-14 of its numbers.
  expect spans(disc, [0.0, 0.0, 1.0], 1e6, 1e6, 200.0 * 1e-14 * 1e6)
}

// Two tanks hold 2 in all.
fn tanks(guess: F64 = 1.0) -> Ellipsoid { Ellipsoid.from_axes([1.0, 1.0], [[guess, -guess]]) }

fn slosh(amount: F64) -> Ellipsoid { Ellipsoid.from_axes([0.0, 0.0], [[amount, -amount]]) }

fn sloshed(region: Ellipsoid, disturbance: Ellipsoid, measure: Measure) -> Ellipsoid {
  read_x(region.sum(disturbance, measure), 0.9, 1.1, measure)
}

fn keeps_total(region: Ellipsoid, tolerance: F64) -> Bool {
  region.rank() == 1 and spans(region, [1.0, 1.0], 2.0, 2.0, tolerance)
}

test "a flow that earlier calls worked out doesn't cost the tanks their total" {
  set_time_limit(120s)
  measure = each(Measure.all)
  var region = tanks(), flow = Ellipsoid.ball([0.0], 0.05)
  for _ in 0..10_000 {
    flow = flow.map([[0.9]]).sum(Ellipsoid.ball([0.0], 0.01), measure)
    region = sloshed(region, flow.map([[1.0], [-1.0]]), measure)
  }

  expect keeps_total(region, 1e-8)
}

test "a slosh that was read from a line doesn't cost the tanks their total" {
  set_time_limit(120s)
  (disturbance, measure) = (reread(slosh(0.1 / 3.0), 10), each(Measure.all))
  var region = tanks()
  for _ in 0..2000 { region = sloshed(region, disturbance, measure) }
  expect keeps_total(region, 1e-7)
}

test "the margin from a vague first guess, or a singular shape, stays as it was" {
  set_time_limit(120s)
  measure = each(Measure.all)
  var region = each(tanks(1e7), Ellipsoid.from_shape([1.0, 1.0], [[1.0, -1.0], [-1.0, 1.0]]))
  for _ in 0..2000 { region = sloshed(region, slosh(0.1), measure) }
  expect keeps_total(region, 2e-7)
}

test "a slosh from a singular shape soon thickens the tanks, and one from its axis doesn't" {
  set_time_limit(120s)
  measure = each(Measure.all)
  singular = Ellipsoid.from_shape([0.0, 0.0], [[0.01, -0.01], [-0.01, 0.01]])
  var region = tanks()
  for _ in 0..141 { region = sloshed(region, singular, measure) }
  expect region.rank() == 1 and sloshed(region, singular, measure).rank() == 2

  region = tanks()
  for _ in 0..10_000 { region = sloshed(region, slosh(0.1), measure) }
  expect keeps_total(region, 1e-10)
}

test "a slosh that's worked out from the tanks' own levels doesn't cost them their total" {
  set_time_limit(120s)
  measure = each(Measure.all)
  var region = tanks()
  for _ in 0..2000 {
    leak = region.map([[-0.1, 0.1], [0.1, -0.1]])
    region = sloshed(region, leak.sum(slosh(0.1), measure), measure)
  }

  expect keeps_total(region, 1e-9)
}

test "three tanks that share their water keep their total for a long run" {
  set_time_limit(120s)
  var rng = random.new(1)
  sloshing = Sample { center: [0.0; 3], axes: three_tanks.pipes[..each(1, 2)] }
  gauge_width = each(0.2, 0.0)
  start = Sample { center: three_tanks.levels, axes: three_tanks.guess_axes }

  var run = Run(start, [1.0, 0.0, 0.0], each(Measure.all))
  if each(false, true) {
    run.region = bounded(run.region, [unbounded; 3], run.measure)
  }

  for _ in 0..1000 {
    run.map(three_tanks.flow)
    run.disturb(sloshing, draw_vector(edit rng, [1.0; 3]))
    run.read(edit rng, [1.0, 0.0, 0.0], gauge_width)
    expect run.region.rank() <= 2
  }

  expect holds(run.region, run.state) and run.region.trace() < 2.0
  total = run.region.extent([1.0; 3])
  expect 30.0 - 1e-9 <= total.low <= 30.0 <= total.high <= 30.0 + 1e-9
}

test "a region keeps to its plane when it's the second term of each sum" {
  set_time_limit(120s)
  run = TankRun { sloshing: three_tanks.sloshing(each(1, 2)), is_sloshing_first: true }
  region = run.after(1000, each(Measure.all))
  expect region.rank() == 2 and region.extent([1.0; 3]).high <= 30.0 + 1e-9
}

test "a constant coordinate doesn't cost the tanks their total" {
  set_time_limit(120s)
  (measure, point) = (each(Measure.all), Ellipsoid.point([10.0, 10.0, 10.0, 1.0]))
  run = TankRun {
    start: if each(false, true) { bounded(point, [unbounded; 4], measure) } else { point },
    flow: with_fourth(three_tanks.flow) + [[0.0, 0.0, 0.0, 1.0]],
    sloshing: Ellipsoid.from_axes([0.0; 4], with_fourth(three_tanks.pipes[..1])),
  }

  region = run.after(1000, measure)
  expect region.rank() == 2 and region.extent([1.0, 1.0, 1.0, 0.0]).high <= 30.0 + 1e-9
}

test "a very precise gauge doesn't blur a conserved total" {
  set_time_limit(120s)
  region = TankRun { gauge_width: 1e-12 }.after(1000, each(Measure.all))
  expect spans(region, [1.0; 3], 30.0, 30.0, 2e-10)
}

test "fusing two exact gauges doesn't cost three tanks their total" {
  set_time_limit(120s)
  measure = each(Measure.all)
  sloshing = three_tanks.sloshing()
  var region = Ellipsoid.point(three_tanks.levels)
  for _ in 0..500 {
    predicted = region.sum(sloshing, measure)
    first = narrowed(predicted, [1.0, 1.0, 0.0], 20.0, 20.0, measure)
    second = narrowed(predicted, [0.0, 1.0, 1.0], 20.0, 20.0, measure)
    region = overlapped(first, second, measure)
  }

  expect region.rank() == 0 and spans(region, [1.0; 3], 30.0, 30.0, 1e-9)
}

test "fusing two exact gauges doesn't lose a conserved quantity that mixes all the coordinates" {
  set_time_limit(120s)
  measure = each(Measure.all)
  flow: List<List<F64>> = [[1.25, -0.5, 0.25], [1.0, 0.0, 0.0], [0.75, -0.5, 0.75]]
  gust = Ellipsoid.from_axes([0.0; 3], [[0.5, 0.125, -0.375], [-0.25, -1.25, -1.0]])
  var region = Ellipsoid.point([30.0, 40.0, 20.0])
  for _ in 0..100 {
    predicted = region.map(flow).sum(gust, measure)
    first = read_gauge(predicted, [1.0, 0.0, -1.0], 0.0, 0.0, measure)
    second = read_gauge(predicted, [-1.0, 1.0, 0.0], 0.0, 0.0, measure)
    region = overlapped(first, second, measure)
  }

  expect region.rank() == 0 and spans(region, [1.0, -1.0, 1.0], 10.0, 10.0, 1e-8)
}
