// Draws a run on a plant, runs it, and scores how much its conserved quantities widen.
import ellipsoid { Ellipsoid, Measure }
import random { Rng }
import ./helpers { Digits, infinity, overlapped, read_gauge, reread }
import ./plants { Plant }

pub type Start = plain | vague

pub type Source = fixed | read_from_line | added_up | own_model | fed_back

pub type Sensors = one | exact | two_on_one_gauge | two_gauges

pub data Trial {
  plant: Plant,
  first_guess: Ellipsoid,
  measure: Measure,
  sensors: Sensors,

  // Each step's disturbance is made from the gust, as the source says.
  gust: Ellipsoid,
  source: Source,

  // With a count of digits, the run restarts from a line after each step.
  restart_digits: Digits? = none,
}

// What one step added, and the region before and after its readings.
pub data TrialStep { disturbance: Ellipsoid, predicted: Ellipsoid, region: Ellipsoid }

pub fn Trial.draw(
  edit rng: Rng,
  measure: Measure,
  start: Start,
  source: Source,
  sensors: Sensors,
) -> Trial {
  plant = Plant.draw(edit rng, most_conserved: 2)
  levels = List.filled_by(plant.size() - 1, _ => [0.0, 1.0 / 3.0, 10.0][rng.below(3)])
  center = plant.mixed(levels + [10.0])
  vagueness = if start == :vague { 1e4 } else { 1.0 }
  guess_axes = plant.draw_axes(edit rng, 0).map(axis => axis.map(x => x * vagueness))
  gust_axes = plant.draw_axes(edit rng, 1).map(axis => axis.map(x => x / 30.0))
  first_guess = Ellipsoid.from_axes(center, guess_axes)
  gust = Ellipsoid.from_axes(center.map(_ => 0.0), gust_axes)
  Trial { plant, first_guess, measure, sensors, gust, source }
}

pub fn Trial.run(self) -> List<TrialStep> {
  var region = @first_guess, disturbance = @first_disturbance(), steps = List<TrialStep>()
  for _ in 0..100 {
    match @source {
      :own_model => disturbance = disturbance.map(@plant.moving_part(0.5)).sum(@gust, @measure)
      :fed_back => disturbance = region.map(@plant.moving_part(0.125)).sum(@gust, @measure)
      :fixed | :read_from_line | :added_up => {}
    }

    predicted = region.map(@plant.flow).sum(disturbance, @measure)
    region = @read_sensors(predicted)
    if @restart_digits is some(digits) { region = reread(region, digits) }
    steps.push(TrialStep { disturbance, predicted, region })
  }

  steps
}

fn Trial.first_disturbance(self) -> Ellipsoid {
  if @source == :read_from_line { return reread(@gust, 12) }
  var total = @gust
  if @source == :added_up {
    for _ in 0..30 { total = total.sum(@gust, @measure) }
  }

  total
}

fn Trial.read_sensors(self, predicted: Ellipsoid) -> Ellipsoid {
  error = if @sensors == :exact { 0.0 } else { 0.125 }
  first = read_gauge(predicted, @plant.gauge(), 2.0 * error, error, @measure)
  second_gauge = match @sensors {
    :one | :exact => return first
    :two_on_one_gauge => @plant.gauge()
    :two_gauges => @plant.mixing.back[0][..]
  }

  overlapped(first, read_gauge(predicted, second_gauge, 0.125, 0.25, @measure), @measure)
}

// Returns the most that a conserved quantity widens after the first step, over what REFERENCE.md
// allows it. That's infinite if the region stops being flat.
pub fn Trial.widening(self, steps: [TrialStep]) -> F64 {
  if steps.any(step => step.region.rank() > @plant.moving) { return infinity }

  (first, last) = (steps[0].region, steps[steps.size - 1].region)
  rounding = 1e-14 + (@restart_digits.map(digits => F64(10).powi(1 - digits)) else 0.0)
  ratios = @plant.quantities().map(quantity => {
    brought = steps[1..].sum(step => {
      half_extent(step.disturbance, quantity)
        + rounding * largest_bound(step.predicted) * quantity.sum(x => x.abs())
    })

    growth = half_extent(last, quantity) - half_extent(first, quantity)
    growth / allowance(brought, first.margin().max() else 0.0)
  })

  ratios.max() else 0.0
}

pub fn half_extent(region: Ellipsoid, direction: [F64]) -> F64 {
  extent = region.extent(direction)
  (extent.high - extent.low) / 2.0
}

pub fn largest_bound(region: Ellipsoid) -> F64 {
  region.bounds().map(side => max(-side.low, side.high)).max() else 0.0
}

// REFERENCE.md's figure, for what the steps bring to a quantity and the widest margin beside it.
pub fn allowance(brought: F64, widest: F64) -> F64 { brought + (widest * brought * brought).cbrt() }
