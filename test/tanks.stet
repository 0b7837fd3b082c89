// Three tanks share their water for a million steps. The total is conserved, so the region is a
// tilted disc, and no measurement shrinks its margin across that disc.
import math { tau }
import random
import ../tests/support/three_tanks
import ./watch { Watch, one, steps }

// Returns nearly that fraction of the strongest slosh, leaving room to round the levels.
fn slosh(fraction: F64) -> Int { (fraction * F64(one / 8 - 16)).to_int_clamped() }

fn main() {
  var rng = random.new(1)
  sloshing = three_tanks.sloshing()
  var run = Watch {
    region: three_tanks.first_guess(),
    state: [15 * one, 5 * one, 10 * one],
    measure: :volume,
  }

  while run.step < steps {
    // Each level stays a multiple of 8, so that the flow is exact.
    angle = tau * rng.float()
    first = ((6 * run.state[0] + run.state[1]) / 8 + slosh(angle.cos())) / 8 * 8
    last = ((run.state[1] + 6 * run.state[2]) / 8 - slosh(angle.sin())) / 8 * 8
    run.state = [first, 30 * one - first - last, last]

    run.region = run.region.map(three_tanks.flow).sum(sloshing, run.measure)
    run.read_gauge(edit rng, 0.25)
    run.finish_step()

    run.check(run.region.rank() == 2, "the region is a disc")
    run.check(run.step < 100 or run.region.trace() < 2.0, "the region is tight")

    // REFERENCE.md says that a step adds about 1e-14 of its numbers, which here are about 10.
    total = run.region.extent([1.0; 3])
    slack = 1e-13 * F64(run.step + 100)
    run.check(30.0 - slack <= total.low <= 30.0 <= total.high <= 30.0 + slack, "the total is known")
  }
}
