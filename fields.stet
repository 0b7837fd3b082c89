// The fields that a line is made of, each a name and its numbers. text.stet says which there are.
part of ellipsoid

const blank = ascii_set(" \r\n")

fn field_of(name: Str, numbers: [F64]) -> Text { name + numbers.map(x => " {x}").join("") }

fn line_of(fields: [Text]) -> Text { "[{fields.join("; ")}]" }

// A line's fields, which are read from first to last.
type Fields { all: List<Str>, done: Size = 0 } where done <= all.size

fn Fields.new(line: Str) -> Fields fails Problem {
  inside = line.trim_chars(blank).strip_prefix("[")?.strip_suffix("]") else fail :invalid_text
  Fields { all: inside.split_text("; ") }
}

fn Fields.left(self) -> Size { @all.size - @done }

// Returns how many fields in a row, from the next one on, begin with this name.
fn Fields.count(self, name: Str) -> Size {
  @all[@done..].find_where(field => not field.starts_with(name)) else @left()
}

// Reads the next field, which has to have this name. Returns what follows the name, if anything.
fn Fields.next(edit self, name: Str) -> Str? fails Problem {
  if @left() == 0 { fail :invalid_text }
  (word, rest) = @all[@done].cut(' ')
  if word != name { fail :invalid_text }
  @done += 1
  rest
}

fn Fields.whole_number(edit self, name: Str) -> Int fails Problem {
  claim if succeeds { result >= 0 }

  @next(name)?.parse_digits(10) else fail :invalid_text
}

fn Fields.numbers(edit self, name: Str) -> List<F64> fails Problem {
  words = @next(name) else return []
  words.split(' ').list().map(word => parse_number(word))
}

fn Fields.vector(edit self, name: Str, size: Int) -> List<F64> fails Problem {
  claim if succeeds { result.size == size }

  numbers = @numbers(name)
  if numbers.size != size { fail :invalid_text }
  numbers
}

fn Fields.vectors(edit self, name: Str, count: Int, size: Size) -> List<List<F64>> fails Problem {
  claim if succeeds { result.all(vector => vector.size == size) }

  var vectors = List<List<F64>>()
  for _ in 0..count { vectors.push(@vector(name, size)) }

  vectors
}

fn parse_number(word: Str) -> F64 fails Problem {
  if word.bytes.to_inf_or_nan() is not none { fail :not_finite }
  word.parse_float() catch problem {
    match problem {
      :malformed => fail :invalid_text
      :too_large => fail :overflow
    }
  }
}
