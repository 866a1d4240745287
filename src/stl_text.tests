const facet = """
  facet normal 0 0 1
  outer loop
  vertex 0 0 0
  vertex 1.5e+01 0 0
  vertex 0 -2 0.25
  endloop
  endfacet

  """

const sample = "solid a part\n" + facet + "endsolid a part\n"
const triangle: Triangle = [Point(0, 0, 0), Point(15_000_000, 0, 0), Point(0, -2_000_000, 250_000)]

test "a file may hold several solids" {
  expect parse(sample) == [triangle]
  expect parse(sample + "solid\nendsolid\n" + sample) == [triangle, triangle]
}

test "spacing, letter case, names and normals change nothing" {
  untidy = each(
    sample.replace("\n", "\r\n\t "),
    sample.replace("\n", "\r"),
    sample.upper_ascii().trim(),
    sample.replace("a part", "facet endsolid"),
    sample.replace("0 0 1", "nan -1.#IND00 1e999"),
    "solid\n{facet.replace("\n", " ")}endsolid",
  )
  expect parse(untidy) == [triangle]
}

test "a mistake is reported with its line" {
  expect parse(sample.replace("outer loop", "outer")) fails Problem.unexpected(4, :corners)
  expect parse(sample.replace("vertex 0 0 0\n", "")) fails Problem.unexpected(6, :vertex)
  expect parse(sample.replace("0.25", "0.25 7")) fails Problem.unexpected(6, :end_corners)
  expect parse(sample.replace("endsolid", "solid")) fails Problem.unexpected(9, :facet)
  expect parse(sample + "\nmore") fails Problem.unexpected(11, :solid)
  expect parse(sample.replace("0 0 1", "0 0")) fails Problem.short_normal(2)
  expect parse(sample.replace("0.25", each("", "nan", "1e6"))) fails Problem.bad_coordinate(6)
}

test "a file that's cut short anywhere is refused" {
  expect parse("solid\n" + facet + "\n") fails Problem.cut_short(8)
  for size in 1..sample.size - " a part\n".size {
    expect parse(sample.bytes[..size]) fails Problem(_)
  }
}

test coordinate {
  "1.5e+01"                       => 15_000_000
  "-.5E-1"                        => -50_000
  "+7."                           => 7_000_000
  "0.0000005"                     => 1
  "-5e-7"                         => -1
  "5e-8"                          => 0
  "1.00000049999999999999999999"  => 1_000_000
  "0000000000000000000000001"     => 1_000_000
  "1000000000000000000000000e-24" => 1_000_000
  "0e99999999999999999999"        => 0
  "1e-99999999999999999999"       => 0
  "-100000.0000004"               => -100_000_000_000
  "100000.0000005"                => none
  "1e99999999999999999999"        => none
}

test "a word that isn't a decimal number is no coordinate" {
  word = each("", ".", "-", "e5", "1e", "1e+", "1e1.5", "--1", "1.2.3", "1,5", "inf", "0x10", "1_0")
  expect coordinate(word) is none
}

type Billionths = Int where -1001 * farthest <= it <= 1001 * farthest

test "a number is rounded alike wherever its point is" (number: Billionths, moved: u8) {
  rounded = number.sign() * ((number.abs() + 500) / 1000)
  expected = if rounded.abs() <= farthest { some(rounded) } else { none }
  (sign, figures) = (if number < 0 { "-" } else { "" }, number.abs().zero_pad(15))
  point = Int(moved) % 16
  expect coordinate("{sign}{figures[..point]}.{figures[point..]}e{6 - point}") == expected
}
