// Whole runs of an estimator, which have to hold the true state though small faults would add up.
import ellipsoid { Measure }
import random
import ../support/helpers { bounded, coordinate_sizes, has_margin_within, unbounded }
import ../support/samples { Sample, draw_direction, draw_units, draw_vector, holds }
import ../support/tracking { Run }

test "the true state survives any mix of steps" (seed: u64, measure: Measure) {
  check_mix_of_steps(seed, measure)
}

test "keeping a region in its plane leaves no axis of length 0" {
  check_mix_of_steps(each(824031, 907051, 1345881), :volume)
}

fn check_mix_of_steps(seed: u64, measure: Measure) {
  var rng = random.new(seed)
  units = draw_units(edit rng)
  var run = Run(Sample.draw(edit rng, units), draw_direction(edit rng, units), measure)
  for _ in 0..12 {
    before = run.region
    direction = draw_direction(edit rng, units)
    other = Sample.draw(edit rng, units)
    match rng.below(4) {
      0 => run.map(units.map(unit => draw_vector(edit rng, units.map(each => unit / each))))
      1 => run.disturb(other, direction)
      2 => run.read(edit rng, direction, [0.0, 1e-9, 0.1, 1.0][rng.below(4)])
      else => run.confine(other, direction)
    }

    expect holds(run.region, run.state)

    // A region that comes back unchanged keeps the margin that an earlier step gave it.
    largest = [before, run.region, other.region()].flat_map(coordinate_sizes).max() else 0.0
    expect run.region == before or has_margin_within(run.region, 1.000001e-6 * largest + 1e-130)
  }
}

test "the true state survives any mix of steps on a region with bounds" (
  seed: u64,
  measure: Measure,
) {
  var rng = random.new(seed)
  units = draw_units(edit rng)
  var run = Run(Sample.draw(edit rng, units), draw_direction(edit rng, units), measure)
  run.bound(edit rng, units)
  for _ in 0..12 {
    (direction, other) = (draw_direction(edit rng, units), Sample.draw(edit rng, units))
    matrix = units.map(unit => draw_vector(edit rng, units.map(each => unit / each)))
    (step, width) = (rng.below(5), [0.0, 1e-9, 0.1, 1.0][rng.below(4)])

    // The ellipsoid alone takes the same step, with the same random choices.
    var both = [copy run, Run { ..run, region: run.region.without_bounds() }]
    step_seed = u64(rng.below(1 << 30))
    for edit each in both {
      var choices = random.new(step_seed)
      match step {
        0 => each.map(matrix)
        1 => each.disturb(other, direction)
        2 => each.read(edit choices, direction, width)
        3 => each.confine(other, direction)
        else => each.bound(edit choices, units)
      }
    }

    run = both[0]
    expect holds(run.region, run.state) and run.region.has_bounds()
    expect step == 4 or not both[1].region.is_smaller(run.region, measure)

    extents = run.region.without_bounds().bounds()
    for i, side in run.region.bounds() {
      expect run.state[i].is_between(side.low, side.high)
      expect extents[i].low <= side.low and side.high <= extents[i].high
    }
  }
}

test "measurements keep an unstable system's margin small" {
  set_time_limit(120s)
  var rng = random.new(2)
  pendulum: List<List<F64>> = [[1.0, 0.125], [1.0, 1.0]]
  gusts = Sample { center: [0.0, 0.0], axes: [[0.0, 0.0625]] }

  var run = Run(Sample { center: [0.0, 0.0], axes: [] }, [0.0, 0.0], each(Measure.all))
  if each(false, true) {
    run.region = bounded(run.region, [unbounded; 2], run.measure)
  }

  for _ in 0..1000 {
    run.map(pendulum)
    run.disturb(gusts, [0.0, rng.normal()])
    run.read(edit rng, [1.0, 0.0], 0.05)

    // The controller acts on the estimate's center.
    [angle, speed] = run.region.center() else panic("there are two coordinates")
    run.disturb(Sample { center: [0.0, -3.0 * angle - 0.75 * speed], axes: [] }, [0.0, 0.0])
  }

  expect holds(run.region, run.state)
  expect run.region.trace() < 1.0 and has_margin_within(run.region, 1e-11)
}
