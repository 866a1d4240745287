test "each slice goes through the chosen cube, with the top at the top" {
  through = Point(9, 10, 1)
  drawn = draw(Bounds { low: Point(8, 9, 0), high: Point(11, 10, 2) }, through, cube => {
    if cube == through { '@' } else if cube.z == 0 { '#' } else { '.' }
  })

  expect drawn.lines() == [
    "",
    "  z = 1, x from 8 to 11    y = 10, x from 8 to 11    x = 9, y from 9 to 10",
    "   y 8901                  z 8901                    z 90",
    "   9 ....                  2 ....                    2 ..",
    "  10 .@..                  1 .@..                    1 .@",
    "                           0 ####                    0 ##",
  ]
}

test "wide slices are stacked, and not cut off" {
  drawn = draw(Bounds { low: Point(0, 0, 0), high: Point(119, 0, 0) }, Point(0, 0, 0), _ => '#')
  expect drawn.lines().count(line => line == "  0 {"#".repeat(120)}") == 2
  expect drawn.ends_with("\n\n  x = 0, y from 0 to 0\n  z 0\n  0 #\n")
}
