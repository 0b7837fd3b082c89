// Bounds that no step moves, in a run that restarts from a line at every step.
import ellipsoid { Ellipsoid, Measure }
import random
import ../support/helpers { Digits, between, bounded, narrowed, reread }

test "restarts round a bias's bounds outward once at most" {
  set_time_limit(120s)
  (digits, limit) = each((6, 1.00001), (3, 1.01))
  box = [between(-10.0, 10.0), between(-1.0, 1.0)]
  drift = Ellipsoid.from_radii([0.0, 0.0], [0.1, 0.0])
  var region = bounded(Ellipsoid.around_box([0.0, 0.0], [10.0, 1.0]), box, :volume)
  for _ in 0..1000 {
    region = reread(narrowed(region.sum(drift, :volume), [1.0, 1.0], 4.0, 5.0, :volume), digits)
  }

  bias = region.bounds()[1]
  expect -limit <= bias.low <= -1.0 and 1.0 <= bias.high <= limit
}

type Drift = made | mapped | read_from_line

test "restarts round any bound that no step moves outward once at most, at any count of digits" (
  seed: u64,
  digits: Digits,
  source: Drift,
  measure: Measure,
) {
  set_time_limit(120s)
  var rng = random.new(seed)
  ends = List
    .filled_by(2, _ => [0.0, 1.0, -1.0, 0.1, rng.normal(), 1e-9 * rng.normal()][rng.below(6)])
    .sorted()
  box = [between(-1.0, 1.0), between(ends[0], ends[1])]
  var region = bounded(Ellipsoid.ball([0.0, 0.0], 20.0), box, measure)
  drift = match source {
    :made => Ellipsoid.from_radii([0.0, 0.0], [0.1, 0.0])
    :mapped => Ellipsoid.ball([0.0], 0.1).map([[1.0], [0.0]])
    :read_from_line => reread(Ellipsoid.from_radii([0.0, 0.0], [0.1, 0.0]), 12)
  }

  for _ in 0..20 {
    predicted = region.map([[0.5, 0.0], [0.0, 1.0]]).shift([0.1, 0.0]).sum(drift, measure)
    region = reread(narrowed(predicted, [1.0, 0.0], -1.0, 1.0, measure), digits)
  }

  // The drift's margin may cost a bound one rounding of a float too.
  (bias, unit) = (region.bounds()[1], F64(10).powi(1 - digits) + 1e-15)
  expect ends[0] - unit * ends[0].abs() - 1e-130 <= bias.low <= ends[0]
  expect ends[1] <= bias.high <= ends[1] + unit * ends[1].abs() + 1e-130
}

test "restarts don't multiply a bound's excess, even at one digit" {
  set_time_limit(120s)
  drift = Ellipsoid.point([0.0])
  var region = bounded(Ellipsoid.ball([0.0], 2.0), [between(0.0, 1.0)], :volume)
  for _ in 0..3000 { region = reread(region.sum(drift, :volume), 1) }
  expect region.bounds()[0].low >= -1e-130 and region.bounds()[0].high <= 1.0 + 1e-15
}
