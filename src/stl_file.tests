// Two triangles that are alike, under this title.
fn binary(title: Str, x: F32 = 15.0) -> List<u8> {
  facet = Facet { normal: [F32.nan(); 3], corners: [[0.0; 3], [x, 0.0, 0.0], [0.0, -2.0, 0.25]] }
  written = format(add => {
    for _ in 0..2 { add(facet) }
  })

  concat([title, written[title.size..]])
}

const triangle: Triangle = [Point(0, 0, 0), Point(15_000_000, 0, 0), Point(0, -2_000_000, 250_000)]

test "a binary file is told by its length, whatever its title" {
  bytes = binary(each("", "solid part\nfacet normal", "##\n", "; a comment"))
  expect bytes.size == 184 and bytes.le32(80) == 2
  expect parse(bytes) == [triangle, triangle]
}

test "a binary file that's cut short or runs on is refused" {
  bytes = binary(each("", "solid part\n", "# a part"))
  for size in 84..184 {
    expect parse(bytes[..size]) fails Problem.wrong_size(size, 184)
  }

  expect parse(bytes[..83]) fails Problem.no_count
  expect parse(bytes + [0]) fails Problem.wrong_size(185, 184)
}

test "a binary coordinate that's out of range, or no number, is refused" {
  x = each(F32.nan(), F32.infinity(), -F32.max_value(), 100_000.01)
  expect parse(binary("", x)) fails Problem.bad_coordinate(1)
}

test millionths {
  0.0078125  => 7813
  -0.0078125 => -7813
  1.9        => 1_900_000
  100.1      => 100_099_998
  -100_000.0 => -100_000_000_000
}

test "text is told by its first word" {
  start = each("", "\r\n  ", "\u{feff}")
  expect parse("{start}{each("solid", "SOLID")} empty\nendsolid\n") == List<Triangle>()
}

test "a typed part is no mesh, whatever its comments hold" {
  expect parse(each("", "#.\n", "#?\n", "; solid\n#\n", "; \u{0}\n\n#\r\n", "a letter")) is none
}
