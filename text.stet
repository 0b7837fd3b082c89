// A region as a line of text, whose layout is in README.md.
part of ellipsoid

import ./geometry/outline { Outline }
import ./numeric/decimals { Digits }

const blank = ascii_set(" \r\n")

// Returns one line of ASCII, whose numbers have up to this many significant digits, from 1 to 17.
// The line's margin covers that rounding, and its bounds round outward, so no point is lost.
pub fn Ellipsoid.to_text(self, digits: Int) -> Text fails Problem {
  line = Line.of(self, Digits.of(digits) else fail :invalid_digits)

  // An overflow is reported now, and not after a restart, when the line is all that's left.
  text = line.text()
  _ = Ellipsoid.from_text(text) catch :not_finite { fail :overflow }
  text
}

// Reads a region from a line. Spaces and line breaks at either end are ignored.
pub fn Ellipsoid.from_text(text: Str) -> Ellipsoid fails Problem { Line.parse(text).region() }

// The numbers in a line.
data Line { outline: Outline, bounds: List<Interval>? }
  where bounds is not some(sides) or sides.size == outline.center.size

fn Line.of(region: Ellipsoid, digits: Digits) -> Line {
  bounds = region.box.map(box => box.sides.map(side => rounded_outward(interval_of(side), digits)))
  Line { outline: Outline.of(region.region, digits), bounds }
}

fn rounded_outward(strip: Interval, digits: Digits) -> Interval {
  Interval { low: decimals.at_most(strip.low, digits), high: decimals.at_least(strip.high, digits) }
}

fn Line.region(self) -> Ellipsoid fails Problem {
  if cholesky.roots(@outline.margin) is none { fail :invalid_shape }
  alone = checked_region(@outline.region())
  bounds = @bounds else return alone
  for strip in bounds { check_strip(strip) }
  alone.boxed(Box { sides: bounds.map(side_of) })
}

fn Line.text(self) -> Text {
  Outline { center, axes, margin } = @outline
  var fields: List<Text> = [field_of("center", center), "rank {axes.size}"]
  fields += axes.map(axis => field_of("axis", axis))
  fields.push(
    field_of("margin", List.filled_by(margin.size, i => copy margin[i][..i + 1]).join([]))
  )
  if @bounds is some(sides) {
    fields.push(field_of("low", sides.map(side => side.low)))
    fields.push(field_of("high", sides.map(side => side.high)))
  }

  "[{fields.join("; ")}]"
}

fn field_of(name: Str, numbers: [F64]) -> Text { name + numbers.map(x => " {x}").join("") }

fn Line.parse(text: Str) -> Line fails Problem {
  inside = text.trim_chars(blank).strip_prefix("[")?.strip_suffix("]") else fail :invalid_text
  fields = inside.split_text("; ")
  [first, second, ..] = fields else fail :invalid_text
  center = parse_field(first, "center")
  rank = second.strip_prefix("rank ")?.parse_digits(10) else fail :invalid_text
  if rank > center.size or fields.size < rank + 3 { fail :invalid_text }

  axes = fields[2..rank + 2].map(field => parse_vector(field, "axis", center.size))
  outline = Outline { center, axes, margin: parse_margin(fields[rank + 2], center.size) }
  Line { outline, bounds: parse_bounds(fields[rank + 3..], center.size) }
}

// A region's memory goes by the square of its dimension. So does this field's length, which keeps a
// short line from asking for more memory than there is.
fn parse_margin(field: Str, size: Size) -> List<List<F64>> fails Problem {
  numbers = parse_field(field, "margin")
  var rest = numbers[..], triangle = List<List<F64>>()
  for i in 0..size {
    if rest.size <= i { fail :invalid_text }
    triangle.push(rest[..i + 1])
    rest = rest[i + 1..]
  }

  if not rest.is_empty() { fail :invalid_text }
  List.filled_by(size, i => List.filled_by(size, j => triangle[max(i, j)][min(i, j)]))
}

fn parse_bounds(fields: [Str], size: Size) -> List<Interval>? fails Problem {
  if fields.is_empty() { return none }
  [low, high] = fields else fail :invalid_text
  (lows, highs) = (parse_vector(low, "low", size), parse_vector(high, "high", size))
  List.filled_by(size, i => Interval { low: lows[i], high: highs[i] })
}

fn parse_vector(field: Str, name: Str, size: Size) -> List<F64> fails Problem {
  numbers = parse_field(field, name)
  if numbers.size != size { fail :invalid_text }
  numbers
}

fn parse_field(field: Str, name: Str) -> List<F64> fails Problem {
  (word, rest) = field.cut(' ')
  if word != name { fail :invalid_text }
  numbers = rest else return []
  numbers.split(' ').list().map(number => parse_number(number))
}

fn parse_number(word: Str) -> F64 fails Problem {
  if word.bytes.to_inf_or_nan() is not none { fail :not_finite }
  word.parse_float() catch problem {
    match problem {
      :malformed => fail :invalid_text
      :too_large => fail :overflow
    }
  }
}
