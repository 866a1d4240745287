// Reads the text form of STL. Its names needn't be UTF-8, so it's read as bytes.
import ./grid { Point }
import ./mesh { Triangle, farthest }

pub type Problem =
  | unexpected(line: Int, expected: Keyword)
  | cut_short(line: Int)
  | short_normal(line: Int)
  | bad_coordinate(line: Int)

pub table Keyword | word: Str {
  solid           | "solid"
  facet           | "facet"
  normal          | "normal"
  outer           | "outer"
  corners         | "loop"
  vertex          | "vertex"
  end_corners     | "endloop"
  end_facet       | "endfacet"
  end_solid       | "endsolid"
}

pub Problem is Shown {
  fn text(self) -> LogLine {
    match self {
      :unexpected(line, :facet) => "line {line}: expected facet or endsolid"
      :unexpected(line, keyword) => "line {line}: expected {keyword.word}"
      :cut_short(line) => "line {line}: the mesh is cut short, with no endsolid"
      :short_normal(line) => "line {line}: a normal needs three numbers"
      :bad_coordinate(line) => "line {line}: a coordinate isn't a number from -100,000 to 100,000"
    }
  }
}

const blank = ascii_set(" \t\r\n\u{b}\u{c}")
const line_ends = ascii_set("\r\n")
const digits = ascii_set("0123456789")

// `at` is just past the last word that was read.
type Words { text: [u8], at: Int = 0 }

fn Words.line_at(self, at: Int) -> Int { 1 + @text[..at].count(byte => byte == '\n') }

fn Words.are_finished(self) -> Bool { @text.skip(@at, blank) == @text.size }

fn Words.skip_until(edit self, ends: AsciiSet) {
  @at += @text[@at..].find_in(ends) else (@text.size - @at)
}

fn Words.next(edit self) -> [u8] {
  start = @text.skip(@at, blank)
  if start == @text.size { fail Problem.cut_short(@line_at(@at)) }
  @at = start
  @skip_until(blank)
  @text[start..@at]
}

fn Keyword.matches(self, word: [u8]) -> Bool { word.equals_no_case_ascii(@word) }

fn Words.pass(edit self, keyword: Keyword) {
  if not keyword.matches(@next()) { fail Problem.unexpected(@line_at(@at), keyword) }
}

fn without_sign(number: [u8]) -> [u8] {
  number.strip_prefix("-") else number.strip_prefix("+") else number
}

fn are_digits(text: [u8]) -> Bool { text.skip(0, digits) == text.size }

// An exponent beyond a u32 moves every digit of any file out of range or out of sight, so all of
// those are alike.
fn exponent(text: [u8]) -> Int? {
  figures = without_sign(text)
  if figures.is_empty() or not are_digits(figures) { return none }
  size = min(figures.parse_digits(10) else Int.max_value(), Int(u32.max_value()))
  if text.starts_with("-") { -size } else { size }
}

// Reads a number as millionths, with halves away from zero, or returns none if it's out of range.
// Going through a float would round it twice.
fn coordinate(word: [u8]) -> Int? {
  (mantissa, shift) = match word.find_where(byte => byte is 'e' | 'E') {
    some(at) => (word[..at], try exponent(word[at + 1..]))
    none => (word, 0)
  }

  (whole, after_point) = without_sign(mantissa).cut('.')
  fraction = after_point else ""
  if whole.size + fraction.size == 0 or not are_digits(whole) or not are_digits(fraction) {
    return none
  }

  // This takes in the seventh decimal place, which decides the rounding.
  var tenths = 0
  for place in 0..whole.size + shift + 7 {
    digit = whole.get(place) else fraction.get(place - whole.size)
    if digit is none and tenths == 0 { break }
    tenths = 10 * tenths + Int((digit else '0') - '0')
    if (tenths + 5) / 10 > farthest { return none }
  }

  millionths = (tenths + 5) / 10
  if word.starts_with("-") { -millionths } else { millionths }
}

fn Words.vertex(edit self) -> Point {
  @pass(:vertex)
  start = @at
  var found = [0; 3]
  for edit number in found {
    number = coordinate(@next()) else fail Problem.bad_coordinate(@line_at(start))
  }

  Point(found[0], found[1], found[2])
}

// Reads what follows the word `facet`.
fn Words.facet(edit self) -> Triangle {
  @pass(:normal)
  start = @at
  for _ in 0..3 {
    if Keyword.outer.matches(@next()) { fail Problem.short_normal(@line_at(start)) }
  }

  @pass(:outer)
  @pass(:corners)
  triangle = [@vertex(), @vertex(), @vertex()]
  @pass(:end_corners)
  @pass(:end_facet)
  triangle
}

// Returns the triangles of all the file's solids together.
pub fn parse(text: [u8]) -> List<Triangle> {
  var words = Words { text }, triangles = List<Triangle>()
  while not words.are_finished() {
    words.pass(:solid)
    words.skip_until(line_ends)
    loop {
      word = words.next()
      if Keyword.end_solid.matches(word) { break }
      if not Keyword.facet.matches(word) {
        fail Problem.unexpected(words.line_at(words.at), :facet)
      }

      triangles.push(words.facet())
    }

    words.skip_until(line_ends)
  }

  triangles
}
