// A cart drifts, and a biased sensor reads it. Nothing tells the bias from the
// position, so by volume only its bounds keep the ellipsoid from growing until it overflows.
import ellipsoid { Ellipsoid, Interval }
import random
import ./watch { Watch, one, to_float }

// A million steps take over a minute, so slow/bias_in_full.stet runs those.
fn main() { check_bias(400_000) }

pub fn check_bias(steps: Int) {
  var rng = random.new(3)
  damping: List<List<F64>> = [[0.5, 0.0], [0.0, 1.0]]
  drift = Ellipsoid.from_axes([0.0, 0.0], [[4.0, 0.0]])
  bounds = [Interval { low: -10.0, high: 10.0 }, Interval { low: -1.0, high: 1.0 }]
  start = Ellipsoid.around_box([0.0, 0.0], [10.0, 1.0]).with_bounds(bounds, :volume)
    else panic("the box is in its ellipsoid")

  // The true bias is at its bound. The drift's margin costs that bound one rounding, and no more.
  var run = Watch { region: start, state: [0, one], measure: :volume }
  var bias = Interval { low: -1.0 - F64.epsilon(), high: 1.0 + F64.epsilon() }

  while run.step < steps {
    // The position stays even, so that halving it is exact.
    run.state[0] = run.state[0] / 4 * 2 + 2 * rng.between(-one, one)

    reading = to_float(run.state[0] + run.state[1])
    low = if rng.chance(0.5) { reading } else { reading - 1.0 }
    predicted = run.region.map(damping).sum(drift, run.measure)
    run.region = predicted.cut([1.0, 1.0], low, low + 1.0, run.measure) else {
      panic("step {run.step}: a true reading was said to miss")
    }

    run.finish_step()

    found = run.region.bounds()[1]
    run.check(bias.low <= found.low and found.high <= bias.high, "the bias never gets wider")
    bias = found

    run.check(run.region.trace() < 100.0, "the ellipsoid is tight")
    run.check(run.region.margin().all(radius => radius < 1e-6), "the margin is small")
  }
}
