// A controller balances a pendulum for a million steps. Left alone, its rounding would grow by a
// third at each step, so only the measurements keep the margin small.
import ellipsoid { Ellipsoid }
import random
import ./watch { Watch, one, steps, to_float }

fn main() {
  var rng = random.new(2)
  swing: List<List<F64>> = [[1.0, 0.125], [1.0, 1.0]]
  gusts = Ellipsoid.from_axes([0.0, 0.0], [[0.0, 0.0625]])
  var run = Watch { region: Ellipsoid.point([0.0, 0.0]), state: [0, 0], measure: :trace }

  while run.step < steps {
    // The controller acts on the estimate's center.
    center = run.region.center()
    push = (F64(one) * (-3.0 * center[0] - 1.75 * center[1])).to_int_clamped()

    // The gust is as strong as it can be, while the speed stays a multiple of 8.
    calm = run.state[0] + run.state[1] + push
    speed = if rng.chance(0.5) {
      (calm + one / 16).floor_div(8)
    } else {
      (calm - one / 16).ceil_div(8)
    }

    run.state = [run.state[0] + run.state[1] / 8, speed * 8]

    run.region = run.region.map(swing).sum(gusts, run.measure).shift([0.0, to_float(push)])
    run.read_gauge(edit rng, 0.0625)
    run.finish_step()

    run.check(run.region.trace() < 1.0, "the region is tight")
    run.check(run.region.margin().all(radius => radius < 1e-9), "the margin is small")
  }
}
