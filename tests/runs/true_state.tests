// Whole runs of an estimator, where small faults in each step would add up.
import ellipsoid { Ellipsoid, Measure }
import random { Rng }
import ../support/exact { Exact }
import ../support/helpers { between, bounded, coordinate_sizes, has_margin_within, unbounded }
import ../support/samples { Sample, along, draw_direction, draw_units, draw_vector, holds }
import ../support/tank_runs { TankRun, with_fourth }
import ../support/three_tanks

// An estimate, and the true state that it has to hold.
data Run { region: Ellipsoid, state: List<Exact>, measure: Measure }

fn Run.new(start: Sample, toward: [F64], measure: Measure) -> Run {
  Run { region: start.region(), state: start.furthest(toward), measure }
}

fn Run.map(edit self, matrix: [List<F64>]) {
  @region = @region.map(matrix)
  @state = matrix.map(row => along(row, @state))
}

// The true disturbance is as strong as it can be.
fn Run.disturb(edit self, disturbance: Sample, toward: [F64]) {
  @region = @region.sum(disturbance.region(), @measure)
  push = disturbance.furthest(toward)
  @state = List.filled_by(push.size, i => @state[i].plus(push[i]))
}

// The true state is at one edge of the strip.
fn Run.read(edit self, edit rng: Rng, direction: [F64], width: F64) {
  (low, high) = along(direction, @state).bracket()
  (from, to) = if rng.chance(0.5) { (low - width, high) } else { (low, high + width) }
  @region = @region.cut(direction, from, to, @measure) else panic("a true reading was said to miss")
}

// The true state is near the edge of the other region, or rounding's width from it if that's flat.
fn Run.confine(edit self, around: Sample, toward: [F64]) {
  rim = around.furthest(toward)
  brackets = List.filled_by(rim.size, i => @state[i].minus(rim[i]).bracket())
  gap = Ellipsoid.around_box(brackets.map(ends => ends.0), brackets.map(ends => ends.1 - ends.0))
  other = around.region().sum(gap, :trace)
  @region = @region.overlap(other, @measure) else panic("a true region was said to miss")
}

// Each of the true state's coordinates is at one of its bounds.
fn Run.bound(edit self, edit rng: Rng, units: [F64]) {
  bounds = List.filled_by(units.size, i => {
    (low, high) = @state[i].bracket()
    width = units[i] * [0.0, 1e-9, 1.0, F64.infinity()][rng.below(4)]
    if rng.chance(0.5) { between(low - width, high) } else { between(low, high + width) }
  })

  @region = bounded(@region, bounds, @measure)
}

test "the true state survives any mix of steps" (seed: u64, measure: Measure) {
  check_mix_of_steps(seed, measure)
}

test "keeping a region in its plane leaves no axis of length 0" {
  check_mix_of_steps(each(824031, 907051, 1345881), :volume)
}

fn check_mix_of_steps(seed: u64, measure: Measure) {
  var rng = random.new(seed)
  units = draw_units(edit rng)
  var run = Run(Sample.draw(edit rng, units), draw_direction(edit rng, units), measure)
  for _ in 0..12 {
    before = run.region
    direction = draw_direction(edit rng, units)
    other = Sample.draw(edit rng, units)
    match rng.below(4) {
      0 => run.map(units.map(unit => draw_vector(edit rng, units.map(each => unit / each))))
      1 => run.disturb(other, direction)
      2 => run.read(edit rng, direction, [0.0, 1e-9, 0.1, 1.0][rng.below(4)])
      else => run.confine(other, direction)
    }

    expect holds(run.region, run.state)

    // A region that comes back unchanged keeps the margin that an earlier step gave it.
    largest = [before, run.region, other.region()].flat_map(coordinate_sizes).max() else 0.0
    expect run.region == before or has_margin_within(run.region, 1.000001e-6 * largest + 1e-130)
  }
}

test "the true state survives any mix of steps on a region with bounds" (
  seed: u64,
  measure: Measure,
) {
  var rng = random.new(seed)
  units = draw_units(edit rng)
  var run = Run(Sample.draw(edit rng, units), draw_direction(edit rng, units), measure)
  run.bound(edit rng, units)
  for _ in 0..12 {
    (direction, other) = (draw_direction(edit rng, units), Sample.draw(edit rng, units))
    matrix = units.map(unit => draw_vector(edit rng, units.map(each => unit / each)))
    (step, width) = (rng.below(5), [0.0, 1e-9, 0.1, 1.0][rng.below(4)])

    // The ellipsoid alone takes the same step, with the same random choices.
    var both = [copy run, Run { ..run, region: run.region.without_bounds() }]
    step_seed = u64(rng.below(1 << 30))
    for edit each in both {
      var choices = random.new(step_seed)
      match step {
        0 => each.map(matrix)
        1 => each.disturb(other, direction)
        2 => each.read(edit choices, direction, width)
        3 => each.confine(other, direction)
        else => each.bound(edit choices, units)
      }
    }

    run = both[0]
    expect holds(run.region, run.state) and run.region.has_bounds()
    expect step == 4 or not both[1].region.is_smaller(run.region, measure)

    extents = run.region.without_bounds().bounds()
    for i, side in run.region.bounds() {
      expect run.state[i].is_between(side.low, side.high)
      expect extents[i].low <= side.low and side.high <= extents[i].high
    }
  }
}

test "three tanks that share their water keep their total for a long run" {
  set_time_limit(120s)
  var rng = random.new(1)
  sloshing = Sample { center: [0.0; 3], axes: three_tanks.pipes[..each(1, 2)] }
  gauge_width = each(0.2, 0.0)
  start = Sample { center: three_tanks.levels, axes: three_tanks.guess_axes }

  var run = Run(start, [1.0, 0.0, 0.0], each(Measure.all))
  if each(false, true) {
    run.region = bounded(run.region, [unbounded; 3], run.measure)
  }

  for _ in 0..1000 {
    run.map(three_tanks.flow)
    run.disturb(sloshing, draw_vector(edit rng, [1.0; 3]))
    run.read(edit rng, [1.0, 0.0, 0.0], gauge_width)
    expect run.region.rank() <= 2
  }

  expect holds(run.region, run.state) and run.region.trace() < 2.0
  total = run.region.extent([1.0; 3])
  expect 30.0 - 1e-9 <= total.low <= 30.0 <= total.high <= 30.0 + 1e-9
}

test "a region keeps to its plane when it's the second term of each sum" {
  set_time_limit(120s)
  run = TankRun { sloshing: three_tanks.sloshing(each(1, 2)), is_sloshing_first: true }
  region = run.after(1000, each(Measure.all))
  expect region.rank() == 2 and region.extent([1.0; 3]).high <= 30.0 + 1e-9
}

test "a constant coordinate doesn't cost the tanks their total" {
  set_time_limit(120s)
  (measure, point) = (each(Measure.all), Ellipsoid.point([10.0, 10.0, 10.0, 1.0]))
  run = TankRun {
    start: if each(false, true) { bounded(point, [unbounded; 4], measure) } else { point },
    flow: with_fourth(three_tanks.flow) + [[0.0, 0.0, 0.0, 1.0]],
    sloshing: Ellipsoid.from_axes([0.0; 4], with_fourth(three_tanks.pipes[..1])),
  }

  region = run.after(1000, measure)
  expect region.rank() == 2 and region.extent([1.0, 1.0, 1.0, 0.0]).high <= 30.0 + 1e-9
}

test "measurements keep an unstable system's margin small" {
  set_time_limit(120s)
  var rng = random.new(2)
  pendulum: List<List<F64>> = [[1.0, 0.125], [1.0, 1.0]]
  gusts = Sample { center: [0.0, 0.0], axes: [[0.0, 0.0625]] }

  var run = Run(Sample { center: [0.0, 0.0], axes: [] }, [0.0, 0.0], each(Measure.all))
  if each(false, true) {
    run.region = bounded(run.region, [unbounded; 2], run.measure)
  }

  for _ in 0..1000 {
    run.map(pendulum)
    run.disturb(gusts, [0.0, rng.normal()])
    run.read(edit rng, [1.0, 0.0], 0.05)

    // The controller acts on the estimate's center.
    [angle, speed] = run.region.center() else panic("there are two coordinates")
    run.disturb(Sample { center: [0.0, -3.0 * angle - 0.75 * speed], axes: [] }, [0.0, 0.0])
  }

  expect holds(run.region, run.state)
  expect run.region.trace() < 1.0 and has_margin_within(run.region, 1e-11)
}
