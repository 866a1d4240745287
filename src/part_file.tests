import ./shapes { carved }

test "layers, rows and columns are z, y and x" {
  solid = parse("#..\n...\n\n...\n..#\n")
  expect solid.size == Point(3, 2, 2)
  expect solid.cells.count(filled => filled) == 2
  expect solid.cells[solid.index(Point(0, 0, 0))] and solid.cells[solid.index(Point(2, 1, 1))]
}

test "comments, spare blank lines and other editors' line endings change nothing" {
  untidy = concat([byte_order_mark, "; a clip\r\n\r\n#. \r\n; its tip\r\n##\r\n\r\n \r\n..\r\n.#"])
  expect parse(untidy) == parse("#.\n##\n\n..\n.#\n")
}

test "a mistake is reported with its line" {
  expect parse("##\n#x\n") fails Problem.bad_character(2, 2)
  expect parse("##\n\n###\n") fails Problem.uneven_row(3, 3, 2)
  expect parse("#\n#\n\n#\n\n#\n#\n") fails Problem.uneven_layer(4, 1, 2)
  expect parse(each("", "; nothing\n", "..\n..\n")) fails Problem.no_cubes
}

test "a part that's written reads back the same" (seed: u64) {
  var solid = carved(seed, 6, shortest: 1)
  solid.cells[0] = true
  expect parse(format(solid)) == solid
}
