// Bounds that no step moves, in a run that restarts from a line at every step.
import ellipsoid { Ellipsoid }
import ./helpers { between, bounded, narrowed, reread }

test "a bias's bounds are rounded outward once at most" {
  set_time_limit(120s)
  (digits, limit) = each((6, 1.00001), (3, 1.01))
  box = [between(-10.0, 10.0), between(-1.0, 1.0)]
  drift = Ellipsoid.from_radii([0.0, 0.0], [0.1, 0.0])
  var region = bounded(Ellipsoid.around_box([0.0, 0.0], [10.0, 1.0]), box, :volume)
  for _ in 0..1000 {
    region = reread(narrowed(region.sum(drift, :volume), [1.0, 1.0], 4.0, 5.0, :volume), digits)
  }

  bias = region.bounds()[1]
  expect -limit <= bias.low <= -1.0 and 1.0 <= bias.high <= limit
}
