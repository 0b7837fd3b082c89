// Reading lines that were written by hand, in the layout that README.md gives.
import ellipsoid { Ellipsoid, Problem }
import ./helpers { between, has_margin_within, is_bounded, spans }

const line = "[center 1 2; axis 3 0; axis 0 0.5; margin 0 0; low -1 1.75; high 2 2.25]"

fn read_with(part: Str, replacement: Str) -> Ellipsoid {
  if not line.contains(part) { panic("the line has no {part}") }
  Ellipsoid.from_text(line.replace(part, replacement))
}

test "a line gives a center, axes and any bounds" {
  region = Ellipsoid.from_text(line)
  expect region.center() == [1.0, 2.0] and region.rank() == 2
  expect region.bounds() == [between(-1.0, 2.0), between(1.75, 2.25)]

  alone = read_with("; low -1 1.75; high 2 2.25", "")
  expect alone == region.without_bounds()
  expect spans(alone, [1.0, 0.0], -2.0, 4.0) and spans(alone, [0.0, 1.0], 1.5, 2.5)
}

test "a flat region has fewer axes, and a region may have no coordinates" {
  segment = Ellipsoid.from_text("[center 0 1; axis 2 2; flat 0 0; margin 0 0]")
  expect segment.rank() == 1 and spans(segment, [1.0, -1.0], -1.0, -1.0)
  expect Ellipsoid.from_text("[center 7; flat 0; margin 0]").rank() == 0
  expect not Ellipsoid.from_text("[center; margin]").has_bounds()
  expect Ellipsoid.from_text("[center; margin; low; high]").has_bounds()
}

test "the margin is an ellipsoid, which becomes part of the region's if it's over its limit" {
  slight = Ellipsoid.from_text("[center 1 1; flat 0 0; flat 0 0; margin 3e-7 4e-7]")
  expect slight.rank() == 0 and spans(slight, [1.0, 1.0], 2.0 - 5e-7, 2.0 + 5e-7)

  wide = Ellipsoid.from_text("[center 1; flat 0; margin 0.25]")
  expect wide.rank() == 1 and has_margin_within(wide, 1e-14)

  // Adding reading's own rounding stretches a wide margin by up to a millionth of itself.
  expect spans(wide, [1.0], 0.75, 1.25, 0.25e-6)
}

test "bounds narrow to the ellipsoid's extents, or go to the nearer end of one that they miss" {
  expect is_bounded(read_with("low -1", "low -100"), 0, -2.0, 2.0)

  missed = read_with("low -1 1.75; high 2", "low 8 1.75; high 9")
  end = missed.without_bounds().bounds()[0].high
  expect missed.bounds()[0] == between(end, end)
}

test "what isn't in the layout is refused" {
  (part, replacement) = each(
    ("[", ""),
    ("[", "x["),
    ("]", "]]"),
    ("]", " ]"),
    ("]", "; ]"),
    ("center", "centre"),
    ("center 1", "center 1 1"),
    ("center 1", "center  1"),
    ("axis 3 0", "axis 3"),
    ("axis 3 0", "axis 3 0 0"),
    ("axis 3 0", "axis 3 zero"),
    ("axis 3 0", "axis 3 0x0"),
    ("axis 3 0", "axis 3 ０"),
    ("axis 3 0", "flat 0 0"),
    ("axis 3 0; ", ""),
    ("axis 3 0; ", "axis 3 0; axis 3 0; "),
    ("axis 0 0.5", "flat 0 0.5"),
    ("; margin", ";\nmargin"),
    ("; margin 0 0", ""),
    ("; high 2 2.25", ""),
    ("low -1 1.75; high 2 2.25", "high 2 2.25; low -1 1.75"),
  )

  expect read_with(part, replacement) fails :invalid_text
  expect "{Problem.invalid_text}".contains("cut short")
}

test "a bad number is refused wherever it is" {
  part = each("center 1", "axis 3", "margin 0", "low -1", "high 2")
  (name, _) = part.cut(' ')
  expect read_with(part, "{name} {each("NaN", "nan", "inf", "-Infinity")}") fails :not_finite
  expect read_with(part, "{name} {each("1e999", "-1e99999999999999999999")}") fails :overflow
}

test "so are a negative margin, reversed bounds and lengths that overflow" {
  expect read_with("margin 0", "margin -1e-9") fails :negative_radius
  expect read_with("low -1", "low 3") fails :reversed_bounds
  expect read_with("axis 3", "axis 1e200") fails :overflow
  expect read_with("margin 0", "margin 1e200") fails :overflow
}

test "a short line can't ask for a huge region" {
  zeros = " 0".repeat(100_000)
  expect Ellipsoid.from_text("[center{zeros}; margin{zeros}]") fails :invalid_text

  flats = "; flat".repeat(100_000)
  expect Ellipsoid.from_text("[center{zeros}{flats}; margin{zeros}]") fails :invalid_text
}
