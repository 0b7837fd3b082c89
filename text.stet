// A region as a line of text, whose layout is in README.md.
part of ellipsoid

import ./geometry/outline { Outline, few_roundings }
import ./numeric/decimals { Digits }
import ./numeric/limit { Limit }

const blank = ascii_set(" \r\n")

// Returns one line of ASCII, whose numbers have up to this many significant digits, from 1 to 17.
// The line's margin covers that rounding, and its bounds round outward, so no point is lost.
pub fn Ellipsoid.to_text(self, digits: Int) -> Text fails Problem {
  claim (succeeds or fails :overflow) == (1 <= digits <= 17)
  claim if succeeds {
    Ellipsoid.from_text(result) returns back
      and back.dimension() == @dimension()
      and back.has_bounds() == @has_bounds()
  }

  claim every x: Vector {
    if succeeds and @holds(x) { Ellipsoid.from_text(result) returns back and back.holds(x) }
  }

  line = Line.of(self, Digits.of(digits) else fail :invalid_digits)
  text = line.text()

  // Only an overflow can keep the line from being read. It's reported now, and not after a restart,
  // when the line is all that's left.
  parsed = Line.parse(text) catch problem {
    if problem == :not_finite { fail :overflow }
    panic("a line wasn't written in its layout")
  }

  if parsed != line { panic("a line didn't read back as its own numbers") }
  prove every x: Vector {
    if line.holds(x) { parsed.holds(x) }
  } by {
    equal_lines_hold(line, parsed, x)
  }

  _ = parsed.region() catch _ { fail :overflow }
  text
}

// Reads a region from a line. Spaces and line breaks at either end are ignored.
pub fn Ellipsoid.from_text(text: Str) -> Ellipsoid fails Problem {
  claim terminates

  Line.parse(text).region()
}

// The numbers in a line.
data Line { outline: Outline, box: Box? }
  where box is not some(given) or given.sides.size == outline.center.size

spec fn Line.holds(self, x: Vector) -> Bool {
  @outline.holds(x) and (if @box is some(box) { box.holds(x) } else { true })
}

fn Line.of(region: Ellipsoid, digits: Digits) -> Line {
  claim result.outline.center.size == region.dimension()
  claim (result.box is not none) == region.has_bounds()
  claim every x: Vector {
    if region.holds(x) { result.holds(x) }
  }

  Line {
    outline: Outline.of(region.region, digits),
    box: region.box.map(box => box.rounded(digits)),
  }
}

fn Line.region(self) -> Ellipsoid fails Problem {
  claim if succeeds {
    result.dimension() == @outline.center.size and result.has_bounds() == (@box is not none)
  }

  claim every x: Vector {
    if succeeds and @holds(x) { result.holds(x) }
  }

  if cholesky.roots(@outline.margin) is none { fail :invalid_shape }
  alone = checked_region(@outline.region())
  box = @box else return alone
  for side in box.sides { check_strip(interval_of(side)) }
  alone.bare_boxed(box)
}

fn Line.text(self) -> Text {
  Outline { center, axes, margin, roundings, normals } = @outline
  var fields: List<Text> = [field_of("center", center), "rank {axes.size}"]
  fields += axes.map(axis => field_of("axis", axis))
  fields.push(
    field_of("margin", List.filled_by(margin.size, i => copy margin[i][..i + 1]).join([]))
  )
  if roundings != few_roundings { fields.push(field_of("roundings", [roundings])) }
  fields += normals.map(normal => field_of("plane", normal))
  if @box is some(box) {
    fields.push(field_of("low", box.sides.map(side => 0.0 - side.below.value)))
    fields.push(field_of("high", box.sides.map(side => side.above.value)))
    excesses = box.sides.map(side => side.below.excess) + box.sides.map(side => side.above.excess)
    if excesses.any(excess => excess != 0.0) { fields.push(field_of("excess", excesses)) }
  }

  "[{fields.join("; ")}]"
}

fn field_of(name: Str, numbers: [F64]) -> Text { name + numbers.map(x => " {x}").join("") }

fn Line.parse(text: Str) -> Line fails Problem {
  claim never panics

  inside = text.trim_chars(blank).strip_prefix("[")?.strip_suffix("]") else fail :invalid_text
  fields = inside.split_text("; ")
  [first, second, ..] = fields else fail :invalid_text
  center = parse_field(first, "center")
  rank = second.strip_prefix("rank ")?.parse_digits(10) else fail :invalid_text
  if rank > center.size or fields.size < rank + 3 { fail :invalid_text }

  axes = fields[2..rank + 2].map(field => parse_vector(field, "axis", center.size))
  margin = parse_margin(fields[rank + 2], center.size)
  var rest = fields[rank + 3..], roundings = few_roundings
  if rest.first() is some(field) and field.starts_with("roundings") {
    roundings = parse_vector(field, "roundings", 1)[0]
    if roundings < 1.0 { fail :invalid_text }
    rest = rest[1..]
  }

  plane_count = rest.find_where(field => not field.starts_with("plane")) else rest.size
  if plane_count > center.size { fail :invalid_text }
  normals = rest[..plane_count].map(field => parse_vector(field, "plane", center.size))
  outline = Outline { center, axes, margin, roundings, normals }
  Line { outline, box: parse_box(rest[plane_count..], center.size) }
}

// A region's memory goes by the square of its dimension. So does this field's length, which keeps a
// short line from asking for more memory than there is.
fn parse_margin(field: Str, size: Size) -> List<List<F64>> fails Problem {
  claim if succeeds {
    result.size == size and every row in result { row.size == size }
  }

  numbers = parse_field(field, "margin")
  var rest = numbers[..], triangle = List<List<F64>>()
  for i in 0..size {
    invariant triangle.size == i and every k in 0..i { triangle[k].size == k + 1 }

    if rest.size <= i { fail :invalid_text }
    triangle.push(rest[..i + 1])
    rest = rest[i + 1..]
  }

  if not rest.is_empty() { fail :invalid_text }
  List.filled_by(size, i => List.filled_by(size, j => triangle[max(i, j)][min(i, j)]))
}

fn parse_box(fields: [Str], size: Size) -> Box? fails Problem {
  claim if succeeds and result is some(box) { box.sides.size == size }

  if fields.is_empty() { return none }
  if not (2 <= fields.size <= 3) { fail :invalid_text }
  (lows, highs) = (parse_vector(fields[0], "low", size), parse_vector(fields[1], "high", size))
  excesses = if fields.size == 3 {
    parse_field(fields[2], "excess")
  } else {
    lows.map(_ => 0.0) + highs.map(_ => 0.0)
  }

  if excesses.size != 2 * size or excesses.any(excess => excess < 0.0) { fail :invalid_text }
  Box {
    sides: List.filled_by(size, i => Side {
      above: Limit.of_parts(highs[i], excesses[size + i]),
      below: Limit.of_parts(-lows[i], excesses[i]),
    }),
  }
}

fn parse_vector(field: Str, name: Str, size: Size) -> List<F64> fails Problem {
  claim if succeeds { result.size == size }

  numbers = parse_field(field, name)
  if numbers.size != size { fail :invalid_text }
  numbers
}

fn parse_field(field: Str, name: Str) -> List<F64> fails Problem {
  (word, rest) = field.cut(' ')
  if word != name { fail :invalid_text }
  numbers = rest else return []
  numbers.split(' ').list().map(number => parse_number(number))
}

fn parse_number(word: Str) -> F64 fails Problem {
  if word.bytes.to_inf_or_nan() is not none { fail :not_finite }
  word.parse_float() catch problem {
    match problem {
      :malformed => fail :invalid_text
      :too_large => fail :overflow
    }
  }
}
