// Systems that conserve several quantities, each of which keeps the region in a plane.
import ellipsoid { Ellipsoid, Measure }
import random
import ../support/helpers { bounded, overlapped, read_gauge, reread, spans, unbounded }
import ../support/plants { Mixing, Plant }
import ../support/trials { Sensors, Source, Start, Trial, allowance, half_extent, largest_bound }

test "every conserved quantity stays known, whatever rank the run starts from" (
  seed: u64,
  measure: Measure,
) {
  set_time_limit(120s)
  var rng = random.new(seed)
  plant = Plant.draw(edit rng, most_conserved: 3)
  start = plant.mixed(List.filled(plant.size(), 10.0))
  var region = Ellipsoid.from_axes(start, plant.draw_axes(edit rng, 0))
  disturbance = Ellipsoid.from_axes(start.map(_ => 0.0), plant.draw_axes(edit rng, 1))
  if each(false, true) { region = bounded(region, start.map(_ => unbounded), measure) }

  for _ in 0..200 {
    predicted = region.map(plant.flow).sum(disturbance, measure)
    region = read_gauge(predicted, plant.gauge(), 0.25, 0.25, measure)
  }

  expect region.rank() <= plant.moving
  for quantity in plant.quantities() { expect spans(region, quantity, 10.0, 10.0, 1e-8) }
}

test "what no step moves widens by about what the steps bring, wherever their margins come from" (
  seed: u64,
  measure: Measure,
  start: Start,
  source: Source,
  sensors: Sensors,
) {
  set_time_limit(120s)
  var rng = random.new(seed)
  trial = Trial.draw(edit rng, measure, start, source, sensors)
  expect trial.widening(trial.run()) <= 30.0
}

test "with restarts, what no step moves widens by about what the steps and the trips bring" (
  seed: u64,
  measure: Measure,
  start: Start,
  source: Source,
  sensors: Sensors,
) {
  set_time_limit(120s)
  var rng = random.new(seed)
  digits = rng.between(12, 17)
  trial = Trial { ..Trial.draw(edit rng, measure, start, source, sensors), restart_digits: digits }
  expect trial.widening(trial.run()) <= 30.0
}

test "an overlap of two readings knows a conserved quantity as well as they do" (
  seed: u64,
  measure: Measure,
) {
  var rng = random.new(seed)
  moving = rng.between(2, 3)
  mixing = Mixing.draw(edit rng, moving + 1)
  axes = List.filled_by(moving, i => mixing.forward.map(row => row[i]))
  (center, quantity) = (mixing.forward.map(row => row.sum()), mixing.back[moving])

  // A long detour leaves a margin that's far wider than a step's rounding.
  far = center.map(x => 1e5 * x)
  region = Ellipsoid.from_axes(center, axes).shift(far).shift(far.map(x => -x))
  error = [0.0, 0.25][rng.below(2)]
  first = read_gauge(region, mixing.back[0], error, error, measure)
  second = read_gauge(region, mixing.back[1], error, error, measure)
  both = overlapped(first, second, measure)
  before = half_extent(region, quantity)
  brought = 3.0 * 1e-14 * largest_bound(region) * quantity.sum(x => x.abs())
  expect half_extent(both, quantity) <= before + allowance(brought, before)
}

test "a disturbance that a line has tilted leaves a region of any length flat" (
  seed: u64,
  measure: Measure,
) {
  var rng = random.new(seed)
  size = rng.between(2, 4)
  draw = List.filled_by(size - 1, _ => List.filled_by(size, _ => rng.normal()))
  length = F64(10).powi(rng.between(0, 5))
  region = Ellipsoid.from_axes(draw[0], draw.map(axis => axis.map(x => x * length)))
  gust = Ellipsoid.from_axes(draw[0].map(_ => 0.0), [draw[0].map(x => x / 30.0)])
  expect region.sum(reread(gust, rng.between(8, 12)), measure).rank() == size - 1
}
