// Takes an estimator through steps, beside an exact true state that's as awkward as it can be.
import ellipsoid { Ellipsoid, Measure }
import random { Rng }
import ./exact { Exact }
import ./helpers { between, bounded }
import ./samples { Sample, along }

// An estimate, and the true state that it has to hold.
pub data Run { region: Ellipsoid, state: List<Exact>, measure: Measure }

pub fn Run.new(start: Sample, toward: [F64], measure: Measure) -> Run {
  Run { region: start.region(), state: start.furthest(toward), measure }
}

pub fn Run.map(edit self, matrix: [List<F64>]) {
  @region = @region.map(matrix)
  @state = matrix.map(row => along(row, @state))
}

// The true disturbance is as strong as it can be.
pub fn Run.disturb(edit self, disturbance: Sample, toward: [F64]) {
  @region = @region.sum(disturbance.region(), @measure)
  push = disturbance.furthest(toward)
  @state = List.filled_by(push.size, i => @state[i].plus(push[i]))
}

// The true state is at one edge of the strip.
pub fn Run.read(edit self, edit rng: Rng, direction: [F64], width: F64) {
  (low, high) = along(direction, @state).bracket()
  (from, to) = if rng.chance(0.5) { (low - width, high) } else { (low, high + width) }
  @region = @region.cut(direction, from, to, @measure) else panic("a true reading was said to miss")
}

// The true state is near the edge of the other region, or rounding's width from it if that's flat.
pub fn Run.confine(edit self, around: Sample, toward: [F64]) {
  rim = around.furthest(toward)
  brackets = List.filled_by(rim.size, i => @state[i].minus(rim[i]).bracket())
  gap = Ellipsoid.around_box(brackets.map(ends => ends.0), brackets.map(ends => ends.1 - ends.0))
  other = around.region().sum(gap, :trace)
  @region = @region.overlap(other, @measure) else panic("a true region was said to miss")
}

// Each of the true state's coordinates is at one of its bounds.
pub fn Run.bound(edit self, edit rng: Rng, units: [F64]) {
  bounds = List.filled_by(units.size, i => {
    (low, high) = @state[i].bracket()
    width = units[i] * [0.0, 1e-9, 1.0, F64.infinity()][rng.below(4)]
    if rng.chance(0.5) { between(low - width, high) } else { between(low, high + width) }
  })

  @region = bounded(@region, bounds, @measure)
}
