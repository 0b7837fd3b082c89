// A region as a line of text, whose layout is in README.md.
part of ellipsoid

import ./geometry/outline { Outline }
import ./numeric/decimals { Digits }

const blank = ascii_set(" \r\n")

// Returns one line of ASCII, whose numbers have up to this many significant digits, from 1 to 17.
// The line's margin covers that rounding, and its bounds round outward, so no point is lost.
pub fn Ellipsoid.to_text(self, digits: Int) -> Text fails Problem {
  line = Line.of(self, Digits.of(digits) else fail :invalid_digits)

  // An overflow is reported now, and not after a restart, when the line is all that's left.
  text = line.text()
  _ = Ellipsoid.from_text(text) catch :not_finite { fail :overflow }
  text
}

// Reads a region from a line. Spaces and line breaks at either end are ignored.
pub fn Ellipsoid.from_text(text: Str) -> Ellipsoid fails Problem { Line.parse(text).region() }

// The numbers in a line.
data Line { outline: Outline, bounds: List<Interval>? }
  where bounds is not some(sides) or sides.size == outline.center.size

fn Line.of(region: Ellipsoid, digits: Digits) -> Line {
  bounds = region.box.map(box => box.sides.map(side => rounded_outward(interval_of(side), digits)))
  Line { outline: Outline.of(region.region, digits), bounds }
}

fn rounded_outward(strip: Interval, digits: Digits) -> Interval {
  Interval { low: decimals.at_most(strip.low, digits), high: decimals.at_least(strip.high, digits) }
}

fn Line.region(self) -> Ellipsoid fails Problem {
  check_radii(@outline.margin, @outline.center.size)
  alone = checked_region(@outline.region())
  bounds = @bounds else return alone
  for strip in bounds { check_strip(strip) }
  alone.boxed(Box { sides: bounds.map(side_of) })
}

fn Line.text(self) -> Text {
  Outline { center, axes, margin } = @outline
  var fields: List<Text> = [field_of("center", center)]
  fields += axes.map(axis => field_of("axis", axis))
  fields += List.filled(center.size - axes.size, flat_field(center.size))
  fields.push(field_of("margin", margin))
  if @bounds is some(sides) {
    fields.push(field_of("low", sides.map(side => side.low)))
    fields.push(field_of("high", sides.map(side => side.high)))
  }

  "[{fields.join("; ")}]"
}

fn field_of(name: Str, numbers: [F64]) -> Text { name + numbers.map(x => " {x}").join("") }

fn Line.parse(text: Str) -> Line fails Problem {
  inside = text.trim_chars(blank).strip_prefix("[")?.strip_suffix("]") else fail :invalid_text
  fields = inside.split_text("; ")
  size = fields[0].count(" ")
  if fields.size != size + 2 and fields.size != size + 4 { fail :invalid_text }

  center = parse_field(fields[0], "center", size)
  rank = fields[1..size + 1].find_where(field => not field.starts_with("axis")) else size
  axes = fields[1..rank + 1].map(field => parse_field(field, "axis", size))
  flat = flat_field(size)
  if fields[rank + 1..size + 1].any(field => field != flat) { fail :invalid_text }

  outline = Outline { center, axes, margin: parse_field(fields[size + 1], "margin", size) }
  [low, high] = fields[size + 2..] else return Line { outline, bounds: none }
  (lows, highs) = (parse_field(low, "low", size), parse_field(high, "high", size))
  Line { outline, bounds: List.filled_by(size, i => Interval { low: lows[i], high: highs[i] }) }
}

// Stands in for an axis that a flat region lacks. A region's memory goes by the square of its
// dimension, so without these a short line could ask for more than there is.
fn flat_field(size: Size) -> Text { "flat" + " 0".repeat(size) }

fn parse_field(field: Str, name: Str, size: Size) -> List<F64> fails Problem {
  words = field.split(' ').list()
  if words.size != size + 1 or words[0] != name { fail :invalid_text }
  words[1..].map(word => parse_number(word))
}

fn parse_number(word: Str) -> F64 fails Problem {
  if word.bytes.to_inf_or_nan() is not none { fail :not_finite }
  word.parse_float() catch problem {
    match problem {
      :malformed => fail :invalid_text
      :too_large => fail :overflow
    }
  }
}
