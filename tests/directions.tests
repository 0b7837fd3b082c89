// A direction's length only sets the units of a strip or an extent.
import ellipsoid { Ellipsoid }
import ./helpers { narrowed }

test "a cut along a very short direction narrows the region" {
  disc = Ellipsoid.ball([0.0, 0.0], 1.0)
  extent = narrowed(disc, [1e-200, 0.0], 0.0, 1e-201, :volume).extent([1.0, 0.0])
  expect extent.low.is_near(-0.0208, 1e-4) and extent.high.is_near(0.1206, 1e-4)
}
