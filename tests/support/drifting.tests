// A run in which x drifts and is read, and y is exactly 2.
import ellipsoid { Ellipsoid, Measure }
import ./helpers { narrowed }

pub fn constant() -> Ellipsoid { Ellipsoid.from_radii([0.0, 2.0], [1.0, 0.0]) }

pub fn drift() -> Ellipsoid { Ellipsoid.from_radii([0.0, 0.0], [0.1, 0.0]) }

pub fn signal(step: Int) -> F64 { (F64(step) / 20.0).sin() }

pub fn read_x(region: Ellipsoid, low: F64, high: F64, measure: Measure) -> Ellipsoid {
  narrowed(region, [1.0, 0.0], low, high, measure)
}
