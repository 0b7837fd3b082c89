// Whatever the text, reading it gives a problem, or a region that works in any call.
import ellipsoid { Ellipsoid, Measure }
import random { Rng }
import ../support/helpers { bounded, unbounded }
import ../support/samples { Sample, draw_units }

const odd_numbers: List<Text> = [
  "0", "-0", "1", "-1", "2", "5e-324", "1e-300", "1e-150", "1e-17", "1e17", "1e150", "1e154",
  "-1e300", "1.7976931348623157e308", "1e999", "NaN",
]

// Swaps some of the numbers, which keeps the line in its layout.
fn with_odd_numbers(edit rng: Rng, line: Str) -> Text {
  share = rng.float()
  fields = line[1..line.size - 1].split_text("; ").map(field => {
    field.split(' ')
      .list()
      .map(word => {
        is_swapped = word.to_float() is not none
          and not field.starts_with("rank")
          and rng.chance(share * share)
        if is_swapped { odd_numbers[rng.below(odd_numbers.size)] } else { "{word}" }
      })
      .join(" ")
  })

  "[{fields.join("; ")}]"
}

// Replaces a stretch of the line with another.
fn spliced(edit rng: Rng, line: Str) -> Text {
  (at, from) = (rng.below(line.size), rng.below(line.size))
  line[..at] + line[from..].first_bytes(rng.below(20)) + line[min(at + rng.below(20), line.size)..]
}

fn goes_on(region: Ellipsoid, measure: Measure) -> Bool {
  ones = region.center().map(_ => 1.0)
  extent = region.extent(ones)
  _ = region.cut(ones, extent.low, extent.low + 0.5 * (extent.high - extent.low), measure)
  _ = region.sum(region, measure).map([ones]).shift([1.0])
  _ = region.overlap(region, measure)
  _ = region.to_text(3)
  extent.low <= extent.high and region.semi_axes().join([]).all(x => x.is_finite())
}

test "a damaged line is refused, or gives a region that works" (seed: u64, measure: Measure) {
  var rng = random.new(seed)
  units = draw_units(edit rng)
  var region = Sample.draw(edit rng, units).region()
  if rng.chance(0.5) { region = bounded(region, units.map(_ => unbounded), measure) }
  line = region.to_text(rng.between(1, 17))
  for _ in 0..10 {
    for damaged in [with_odd_numbers(edit rng, line), spliced(edit rng, line)] {
      found = Ellipsoid.from_text(damaged) catch _ { continue }
      works = goes_on(found, measure) catch problem { problem == :overflow }
      expect works
    }
  }
}

test "bounds at the least float give a region that works" {
  found = Ellipsoid.from_text("[center 1e-300; rank 0; margin -0; low 5e-324; high 5e-324]")
  expect goes_on(found, each(Measure.all))
}

test "nothing but blanks can come before a line or after it" (extra: Text) {
  line = "[center 1; rank 0; margin 0]"
  text = each(extra + line, line + extra)
  if extra.bytes.all(byte => byte is ' ' | '\r' | '\n') {
    expect Ellipsoid.from_text(text) == Ellipsoid.from_text(line)
  } else {
    expect Ellipsoid.from_text(text) fails _
  }
}
