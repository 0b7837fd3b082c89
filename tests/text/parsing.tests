// Reading lines that were written by hand, in the layout that REFERENCE.md gives.
import ellipsoid { Ellipsoid }
import ../support/helpers { between, has_margin_within, is_bounded, spans }

const line = "[center 1 2; rank 2; axis 3 0; axis 0 0.5; margin 0 0 0; low -1 1.75; high 2 2.25]"

fn read_with(part: Str, replacement: Str) -> Ellipsoid {
  if not line.contains(part) { panic("the line has no {part}") }
  Ellipsoid.from_text(line.replace(part, replacement))
}

test "a line gives a center, axes and any bounds" {
  region = Ellipsoid.from_text(line)
  expect region.center() == [1.0, 2.0] and region.rank() == 2
  expect region.bounds() == [between(-1.0, 2.0), between(1.75, 2.25)]

  alone = read_with("; low -1 1.75; high 2 2.25", "")
  expect alone == region.without_bounds()
  expect spans(alone, [1.0, 0.0], -2.0, 4.0) and spans(alone, [0.0, 1.0], 1.5, 2.5)
}

test "a line may have fewer axes than coordinates, or no coordinates" {
  segment = Ellipsoid.from_text("[center 0 1; rank 1; axis 2 2; margin 0 0 0]")
  expect segment.rank() == 1 and spans(segment, [1.0, -1.0], -1.0, -1.0)
  expect Ellipsoid.from_text("[center 7; rank 0; margin 0]").rank() == 0
  expect not Ellipsoid.from_text("[center; rank 0; margin]").has_bounds()
  expect Ellipsoid.from_text("[center; rank 0; margin; low; high]").has_bounds()
}

test "a line's margin is a shape matrix, which becomes part of the ellipsoid if it's over its limit" {
  slight = Ellipsoid.from_text("[center 1 1; rank 0; margin 9e-14 -6e-14 16e-14]")
  reach = F64(13e-14).sqrt()
  expect slight.rank() == 0 and spans(slight, [1.0, 1.0], 2.0 - reach, 2.0 + reach)

  wide = Ellipsoid.from_text("[center 1; rank 0; margin 0.0625]")
  expect wide.rank() == 1 and has_margin_within(wide, 1e-14)

  // Adding reading's own rounding stretches a wide margin by up to a millionth of itself.
  expect spans(wide, [1.0], 0.75, 1.25, 0.25e-6)
}

test "a line may count its margin's roundings, which changes nothing that it holds" {
  counted = read_with("; low", "; roundings {each("1", "5000", "1e300")}; low")
  expect counted.bounds() == Ellipsoid.from_text(line).bounds()
  expect spans(counted.without_bounds(), [1.0, 0.0], -2.0, 4.0)
  expect read_with(
    "; low",
    "; roundings{each("", " 0", " -9", " 9 9", " 9; roundings 9")}; low",
  ) fails :invalid_text
  expect read_with("; low", "; roundings NaN; low") fails :not_finite
}

test "a line may give a flat region's planes, and wrong ones do no harm" {
  plane = each("1 -1", "1 0", "0 0", "1e-200 0", "1 -1; plane 1 1")
  segment = Ellipsoid.from_text("[center 0 1; rank 1; axis 2 2; margin 0 0 0; plane {plane}]")
  moved = segment.shift([1.0, 1.0])
  expect moved.rank() == 1 and spans(moved, [1.0, -1.0], -1.0, -1.0)
  expect spans(moved, [1.0, 0.0], -1.0, 3.0)

  planes =
    each("plane 1", "plane 1 0 0", "plane 1 0; roundings 9", "plane 1 0; plane 0 1; plane 1 1")
  expect read_with("; low", "; {planes}; low") fails :invalid_text
}

test "an excess moves each low, and then each high, outward" {
  region = read_with("2.25]", "2.25; excess 0.5 0 0 0.125]")
  expect is_bounded(region, 0, -1.5, 2.0) and is_bounded(region, 1, 1.75, 2.375)

  extra =
    each("excess 0 0", "excess 0 0 0 -1e-150", "excess 0 0 0 0; excess 0 0 0 0", "high 0 0 0 0")
  expect read_with("2.25]", "2.25; {extra}]") fails :invalid_text
  expect read_with("low -1 1.75; high 2 2.25", "excess 0 0 0 0") fails :invalid_text
}

test "a line that an earlier version wrote holds all that it did" {
  region = Ellipsoid.from_text(
    "[center -0.503099126409 2; rank 1; axis 0.083407924008 0; margin 4.45311e-25 0 2.01946e-16]"
  )
  expect region.rank() == 1 and spans(region, [0.0, 1.0], 2.0 - 1.42107e-8, 2.0 + 1.42107e-8)
  expect spans(region, [1.0, 0.0], -0.586507050417, -0.419691202401, 1e-11)
}

test "a line's bounds narrow to the extents, or go to the nearer end of one that they miss" {
  expect is_bounded(read_with("low -1", "low -100"), 0, -2.0, 2.0)

  missed = read_with("low -1 1.75; high 2", "low 8 1.75; high 9")
  end = missed.without_bounds().bounds()[0].high
  expect missed.bounds()[0] == between(end, end)
}

test "a line that isn't in the layout is refused" {
  (part, replacement) = each(
    ("[", ""),
    ("[", "x["),
    ("]", "]]"),
    ("]", "]\t"),
    ("]", " ]"),
    ("]", "; ]"),
    ("center", "centre"),
    ("center 1", "center 1 1"),
    ("center 1", "center  1"),
    ("axis 3 0", "axis 3"),
    ("axis 3 0", "axis 3 0 0"),
    ("axis 3 0", "axis 3 zero"),
    ("axis 3 0", "axis 3 0x0"),
    ("axis 3 0", "axis 3 ０"),
    ("rank 2; ", ""),
    ("rank 2", "rank 1"),
    ("rank 2", "rank -2"),
    ("rank 2", "rank 9223372036854775807"),
    ("rank 2", "rank 3; axis 1 1"),
    ("axis 3 0; ", ""),
    ("axis 3 0; ", "axis 3 0; axis 3 0; "),
    ("margin 0", "margin"),
    ("margin 0", "margin 0 0"),
    ("; margin", ";\nmargin"),
    ("; margin 0 0 0", ""),
    ("; high 2 2.25", ""),
    ("low -1 1.75; high 2 2.25", "high 2 2.25; low -1 1.75"),
  )

  expect read_with(part, replacement) fails :invalid_text
}

test "a bad number is refused wherever it is in a line" {
  part = each("center 1", "axis 3", "margin 0", "low -1", "high 2")
  (name, _) = part.cut(' ')
  expect read_with(part, "{name} {each("NaN", "nan", "inf", "-Infinity")}") fails :not_finite
  expect read_with(part, "{name} {each("1e999", "-1e99999999999999999999")}") fails :overflow
}

test "a line is refused for a margin that's no shape, reversed bounds or lengths that overflow" {
  expect read_with(
    "margin 0 0 0",
    each("margin -1e-9 0 0", "margin 1e-20 2e-20 1e-20"),
  ) fails :invalid_shape
  expect read_with("low -1", "low 3") fails :reversed_bounds
  expect read_with("axis 3", "axis 1e200") fails :overflow
  expect read_with("margin 0 0 0", "margin 1e308 0 1e308") fails :overflow
}

test "a short line can't ask for a huge region" {
  zeros = " 0".repeat(100_000)
  expect Ellipsoid.from_text("[center{zeros}; rank 0; margin{zeros}]") fails :invalid_text

  axes = "; axis".repeat(100_000)
  expect Ellipsoid.from_text("[center{zeros}; rank 100000{axes}; margin]") fails :invalid_text
}
