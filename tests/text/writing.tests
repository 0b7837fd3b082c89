// Writing a region as a line, and reading it back.
import ellipsoid { Ellipsoid, Measure }
import ../support/helpers { are_near, between, bounded, reread, spans }

fn oval() -> Ellipsoid { Ellipsoid.from_radii([1.5, -2.0], [3.0, 0.25]) }

fn level_segment() -> Ellipsoid { Ellipsoid.from_axes([0.0, 1.0], [[2.0, 0.0]]) }

fn clipped_disc(measure: Measure) -> Ellipsoid {
  bounded(Ellipsoid.ball([0.0, 0.0], 5.0), [between(-4.0, 4.0); 2], measure)
}

test "an oval comes back at 6 digits" {
  expect oval().to_text(6).bytes.all(byte => ' ' <= byte <= '~')

  back = reread(oval(), 6)
  expect back.center() == [1.5, -2.0] and back.rank() == 2 and not back.has_bounds()
  expect spans(back, [1.0, 0.0], -1.5, 4.5) and spans(back, [0.0, 1.0], -2.25, -1.75)
}

test "a region that was read goes on through a map" {
  (sheared, reach) = (reread(oval(), 17).map([[1.0, 1.0], [0.0, 1.0]]), F64(9.0625).sqrt())
  expect spans(sheared, [1.0, 0.0], -0.5 - reach, -0.5 + reach)
}

test "bounds come back from a line, and still count" {
  measure = each(Measure.all)
  back = reread(clipped_disc(measure), 6)
  expect back.has_bounds() and back.bounds() == [between(-4.0, 4.0); 2]
  expect spans(back, [1.0, 1.0], -F64(50).sqrt(), F64(50).sqrt())
  expect back.contains([3.5, 3.5])
  expect not back.contains([3.75, 3.75]) and not back.contains([4.5, 0.0])
  expect back.cut([1.0, 0.0], 4.5, 5.0, measure) is none
}

test "a segment, a point and a region with no coordinates come back as they were" {
  flat = reread(level_segment(), 12)
  expect flat.rank() == 1
  expect spans(flat, [1.0, 0.0], -2.0, 2.0) and spans(flat, [0.0, 1.0], 1.0, 1.0)

  point = reread(Ellipsoid.point([3.0, -4.0, 0.5]), 12)
  expect point.rank() == 0 and point.center() == [3.0, -4.0, 0.5]
  expect are_near(point.margin(), [0.0; 3], 1e-100)

  nothing = each(Ellipsoid.point([]), bounded(Ellipsoid.point([]), [], :volume))
  expect reread(nothing, 12).dimension() == 0
  expect reread(nothing, 12).has_bounds() == nothing.has_bounds()
}

test "a count of digits outside 1 to 17 is refused" {
  points = [Ellipsoid.point([3.0, -4.0, 0.5]), Ellipsoid.point([])]
  for region in [oval(), clipped_disc(:volume), level_segment(), points[0], points[1]] {
    expect region.to_text(each(0, 18, -1, Int.max_value())) fails :invalid_digits
  }
}

test "blanks around a line are ignored, but it can't be cut short or doubled" {
  line = clipped_disc(each(Measure.all)).to_text(6)
  expect Ellipsoid.from_text("  {line}{each("\n", "\r\n")}") == Ellipsoid.from_text(line)
  for size in 0..line.size { expect Ellipsoid.from_text(line[..size]) fails :invalid_text }

  for text in [line + line, "{line} {line}", "{line}\n{line}", "{line}; {line}", "", "hello"] {
    expect Ellipsoid.from_text(text) fails :invalid_text
  }
}

test "a line is refused if its center isn't a number, or its bounds are swapped" {
  line = clipped_disc(each(Measure.all)).to_text(6)
  expect Ellipsoid.from_text(line.replace("center 0", "center NaN")) fails :not_finite
  expect Ellipsoid.from_text(line.replace("center 0", "center 1e999")) fails :overflow

  swapped = line.replace("low -4", "low 4").replace("high 4", "high -4")
  expect Ellipsoid.from_text(swapped) fails :reversed_bounds
}

test "a line rounds the center and the axes to the nearest, and the bounds outward" {
  interval = bounded(Ellipsoid.ball([1.0 / 3.0], 2.0 / 3.0), [between(-0.3331, 0.9991)], :trace)
  expect interval.to_text(3)
    == "[center 0.333; rank 1; axis 0.666; margin 1.01e-8; low -0.334; high 1]"
}

// Returns the numbers of the line's field that has this name.
fn numbers_in(line: Str, name: Str) -> List<F64>? {
  field = try line[1..line.size - 1].split_text("; ").first_where(each => each.starts_with(name))
  field.words().filter_map(word => word.to_float())
}

test "a flat region's line gives the plane that it has kept to" {
  line = Ellipsoid.from_axes([0.0, 1.0], [[2.0, 2.0]]).shift([1.0, 1.0]).to_text(6)
  expect line.starts_with("[center 1 2; rank 1; axis 2 2; margin ")
  expect line.ends_with("; plane -1 1]")
}

test "a line only counts its margin's roundings once there are many" {
  var interval = Ellipsoid.ball([0.0], 1.0)
  expect numbers_in(interval.to_text(6), "roundings") is none

  for _ in 0..20 { interval = interval.shift([0.5]) }
  line = interval.to_text(6)
  expect line.starts_with("[center 10; rank 1; axis 1; margin ")
  expect numbers_in(line, "roundings") is some([count]) and count >= 20.0
}

test "the largest count of roundings is rounded up to a line's digits" {
  region = Ellipsoid.from_text("[center 1; rank 0; margin 1e-30; roundings 1e300]")
  expect numbers_in(region.to_text(17), "roundings") == [4294967296.0]
  expect numbers_in(region.to_text(1), "roundings") == [5e9]
}

test "a low bound of 0 is written with no minus sign and no excess" {
  line = bounded(Ellipsoid.ball([0.0], 2.0), [between(0.0, 1.0)], :volume).to_text(3)
  expect line.ends_with("; low 0; high 1]")
}

test "a line has an excess just for the bounds that a disturbance left alone" {
  box = [between(-10.0, 10.0), between(-1.0, 1.0)]
  start = bounded(Ellipsoid.around_box([0.0, 0.0], [10.0, 1.0]), box, :volume)
  line = start.sum(Ellipsoid.from_radii([0.0, 0.0], [0.1, 0.0]), :volume).to_text(3)
  expect line.contains("; low -10.2 -1; high 10.2 1; excess ")

  some([x_low, y_low, x_high, y_high]) = numbers_in(line, "excess") else panic("there are four")
  expect x_low == 0.0 and x_high == 0.0
  expect 0.0 < y_low < 1e-140 and 0.0 < y_high < 1e-140
}

test "an oval with bounds gives the line that the example of a line shows" {
  wide = Ellipsoid.from_radii([1.0 / 3.0, -2.0], [3.0, 0.25])
  line = bounded(wide, [between(-2.5, 3.0), between(-3.0, 0.0)], :volume).to_text(4)
  expect line
    == "[center 0.3333 -2; rank 2; axis 0 0.25; axis 3 0; margin 2.223e-9 0 6.974e-28; "
      + "low -2.5 -2.251; high 3 -1.749]"
  expect "{Ellipsoid.from_text(line).center()}" == "[0.3333, -2]"
}

test "a line that couldn't be read back is an overflow" {
  far = Ellipsoid.point([each(1.2345e300, F64.max_value())])
  expect far.to_text(each(1, 3)) fails :overflow
  expect reread(far, 17).center() == far.center()
}
