// The same rules as in conserved.tests, for random plants with up to three conserved quantities.
import ellipsoid { Ellipsoid, Measure }
import random
import ../support/helpers { bounded, read_gauge, spans, unbounded }
import ../support/plants { Plant }
import ../support/trials { Sensors, Source, Start, Trial }

test "every conserved quantity stays known, whatever rank the run starts from" (
  seed: u64,
  measure: Measure,
) {
  set_time_limit(120s)
  var rng = random.new(seed)
  plant = Plant.draw(edit rng, most_conserved: 3)
  start = plant.mixed(List.filled(plant.size(), 10.0))
  var region = Ellipsoid.from_axes(start, plant.draw_axes(edit rng, 0))
  disturbance = Ellipsoid.from_axes(start.map(_ => 0.0), plant.draw_axes(edit rng, 1))
  if each(false, true) { region = bounded(region, start.map(_ => unbounded), measure) }

  for _ in 0..200 {
    predicted = region.map(plant.flow).sum(disturbance, measure)
    region = read_gauge(predicted, plant.gauge(), 0.25, 0.25, measure)
  }

  expect region.rank() <= plant.moving
  for quantity in plant.quantities() { expect spans(region, quantity, 10.0, 10.0, 1e-8) }
}

test "what no step moves widens by about what the steps bring, wherever their margins come from" (
  seed: u64,
  measure: Measure,
  start: Start,
  source: Source,
  sensors: Sensors,
) {
  set_time_limit(120s)
  var rng = random.new(seed)
  trial = Trial.draw(edit rng, measure, start, source, sensors)
  expect trial.widening(trial.run()) <= 30.0
}
