// A region as a line of text, whose layout is in REFERENCE.md.
part of ellipsoid

import ./geometry/box { Ends }
import ./geometry/outline { Count, Outline, few_roundings }
import ./numeric/decimals { Digits }

// Returns one line of ASCII, whose numbers have up to this many significant digits, from 1 to 17.
// Only a bound's tiny `excess` may have more. The line's margin covers the rounding, and its bounds
// round outward, so no point is lost.
pub fn Ellipsoid.to_text(self, digits: Int) -> Text fails Problem {
  claim (succeeds or fails :overflow) == (1 <= digits <= 17)
  claim if succeeds {
    Ellipsoid.from_text(result) returns back
      and back.dimension() == @dimension()
      and back.has_bounds() == @has_bounds()
  }

  claim every x: Vector {
    if succeeds and @holds(x) { Ellipsoid.from_text(result) returns back and back.holds(x) }
  }

  line = Line.of(self, Digits.of(digits) else fail :invalid_digits)
  text = line.text()

  // Only an overflow can keep the line from being read. It's reported now, and not after a restart,
  // when the line is all that's left.
  parsed = Line.parse(text) catch problem {
    if problem == :not_finite { fail :overflow }
    panic("a line wasn't written in its layout")
  }

  if parsed != line { panic("a line didn't read back as its own numbers") }
  prove every x: Vector {
    if line.holds(x) { parsed.holds(x) }
  } by {
    equal_lines_hold(line, parsed, x)
  }

  _ = parsed.region() catch _ { fail :overflow }
  text
}

// Reads a region from a line. Spaces and line breaks at either end are ignored.
pub fn Ellipsoid.from_text(text: Str) -> Ellipsoid fails Problem {
  claim terminates

  Line.parse(text).region()
}

// The numbers in a line.
data Line { outline: Outline, box: Box? }
  where box is not some(given) or given.sides.size == outline.center.size

spec fn Line.holds(self, x: Vector) -> Bool {
  @outline.holds(x) and (if @box is some(box) { box.holds(x) } else { true })
}

fn Line.of(region: Ellipsoid, digits: Digits) -> Line {
  claim result.outline.center.size == region.dimension()
  claim (result.box is not none) == region.has_bounds()
  claim every x: Vector {
    if region.holds(x) { result.holds(x) }
  }

  Line {
    outline: Outline.of(region.region, digits),
    box: region.box.map(box => box.rounded(digits)),
  }
}

fn Line.region(self) -> Ellipsoid fails Problem {
  claim if succeeds {
    result.dimension() == @outline.center.size and result.has_bounds() == (@box is not none)
  }

  claim every x: Vector {
    if succeeds and @holds(x) { result.holds(x) }
  }

  if cholesky.roots(@outline.margin) is none { fail :invalid_shape }
  alone = checked_region(@outline.region())
  box = @box else return alone
  for side in box.sides { check_strip(interval_of(side)) }
  alone.bare_boxed(box)
}

fn Line.text(self) -> Text {
  Outline { center, axes, margin, roundings, normals } = @outline
  var fields: List<Text> = [field_of("center", center), "rank {axes.size}"]
  fields += axes.map(axis => field_of("axis", axis))
  fields.push(
    field_of("margin", List.filled_by(margin.size, i => copy margin[i][..i + 1]).join([]))
  )
  if roundings != few_roundings { fields.push(field_of("roundings", [F64(roundings)])) }
  fields += normals.map(normal => field_of("plane", normal))
  if @box is some(box) {
    Ends { lows, highs, excesses } = box.ends()
    fields += [field_of("low", lows), field_of("high", highs)]
    if excesses.any(excess => excess != 0.0) { fields.push(field_of("excess", excesses)) }
  }

  line_of(fields)
}

fn Line.parse(text: Str) -> Line fails Problem {
  claim never panics

  var fields = Fields(text)
  if fields.left() < 2 { fail :invalid_text }
  center = fields.numbers("center")
  (size, rank) = (center.size, fields.whole_number("rank"))
  if rank > size or rank >= fields.left() { fail :invalid_text }

  outline = Outline {
    center,
    axes: fields.vectors("axis", rank, size),
    margin: parse_margin(edit fields, size),
    roundings: parse_roundings(edit fields),
    normals: parse_planes(edit fields, size),
  }

  box = parse_box(edit fields, size)
  if fields.left() > 0 { fail :invalid_text }
  Line { outline, box }
}

// A region's memory goes by the square of its dimension. So does this field's length, which keeps a
// short line from asking for more memory than there is.
fn parse_margin(edit fields: Fields, size: Size) -> List<List<F64>> fails Problem {
  claim if succeeds {
    result.size == size and every row in result { row.size == size }
  }

  numbers = fields.numbers("margin")
  var rest = numbers[..], triangle = List<List<F64>>()
  for i in 0..size {
    invariant triangle.size == i and every k in 0..i { triangle[k].size == k + 1 }

    if rest.size <= i { fail :invalid_text }
    triangle.push(rest[..i + 1])
    rest = rest[i + 1..]
  }

  if not rest.is_empty() { fail :invalid_text }
  List.filled_by(size, i => List.filled_by(size, j => triangle[max(i, j)][min(i, j)]))
}

fn parse_roundings(edit fields: Fields) -> Count fails Problem {
  if fields.count("roundings") == 0 { return few_roundings }
  roundings = fields.vector("roundings", 1)[0]
  if roundings < 1.0 { fail :invalid_text }
  roundings.to_int_clamped(low: 1)
}

fn parse_planes(edit fields: Fields, size: Size) -> List<List<F64>> fails Problem {
  claim if succeeds { result.all(normal => normal.size == size) }

  count = fields.count("plane")
  if count > size { fail :invalid_text }
  fields.vectors("plane", count, size)
}

fn parse_box(edit fields: Fields, size: Size) -> Box? fails Problem {
  claim if succeeds and result is some(box) { box.sides.size == size }

  if fields.left() == 0 { return none }
  if not (2 <= fields.left() <= 3) { fail :invalid_text }
  (lows, highs) = (fields.vector("low", size), fields.vector("high", size))
  excesses = if fields.count("excess") == 0 {
    lows.map(_ => 0.0) + highs.map(_ => 0.0)
  } else {
    fields.vector("excess", 2 * size)
  }

  if excesses.any(excess => excess < 0.0) { fail :invalid_text }
  Box.of_ends(Ends { lows, highs, excesses })
}
