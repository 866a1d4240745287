// What `check` reports for a typed part.
import server/scenarios { CommandResult, run_command }
import ../grid { Point }
import ../main { leading_count, with_tool }
import ../part_file
import ../shapes { carved, shape }

const checked: Str = embed "../../test/golden/check.txt"
const knob = ".#.\n###\n.#.\n\n###\n###\n###\n\n.#.\n###\n.#.\n"

// Adds up the cubes of the spots that a report lists under one name.
fn listed_cubes(printed: Str, name: Str) -> Int {
  var total = 0
  lines = printed.lines()
  for at, line in lines {
    if line.starts_with(name) { total += leading_count(lines[at + 1]) }
  }

  total
}

test "check lists each kind of trouble, and exits with 1" with scenarios {
  with_tool(() => {
    expect run_command("check bracket --min 2 --max 4")
      == CommandResult { exit_code: 1, stdout: checked }
  })
}

test "check passes a part that's exactly at its limits, in the cube's unit" with scenarios {
  expected = """
    784 cubes in a grid of 22 x 10 x 8, with walls from 0.1 to 0.8 thick.
    0 heavy lumps, 0 thin webs, 0 abrupt changes.

    """
  with_tool(() => {
    expect run_command("check bracket --cube 0.1 --min 0.1 --max 0.8 --ratio 4")
      == CommandResult { stdout: expected }
  })
}

test "a heading rounds away from a limit that it would otherwise reach or cross" with scenarios {
  expected = """
    19 cubes in a grid of 3 x 3 x 3, with walls from 1 to 1.73 thick.
    1 heavy lump, 0 thin webs, 0 abrupt changes.

    heavy lump 1: 1.74 thick at (1, 1, 1), above the maximum of 1.731
      1 cube in (1, 1, 1) to (1, 1, 1)

    """
  with_tool(() => {
    expect run_command("check - --min 0.5 --max 1.731 --slices 0", input: knob)
      == CommandResult { exit_code: 1, stdout: expected }
  })
}

test "check draws each kind of trouble, in a part with comments and CRLF line ends" with scenarios {
  expected = """
    432 cubes in a grid of 11 x 6 x 8, with walls from 3 to 6 thick.
    1 heavy lump, 1 thin web, 1 abrupt change.
    In the slices: . air, # sound, H heavy, t thin, ! abrupt, @ the spot's worst cube.

    heavy lump 1: 6 thick at (5, 2, 3), above the maximum of 5.5
      410 cubes in (0, 0, 0) to (10, 5, 6)

      z = 3, x from 0 to 10    y = 2, x from 0 to 10    x = 5, y from 0 to 5
      y 01234567890            z 01234567890            z 012345
      0 HHHHHHHHHHH            7 ....#t#....            7 tttttt
      1 HHHHHHHHHHH            6 ....H#H....            6 Ht##tH
      2 HHHHH@HHHHH            5 HHHHHHHHHHH            5 HHHHHH
      3 HHHHHHHHHHH            4 HHHHHHHHHHH            4 HHHHHH
      4 HHHHHHHHHHH            3 HHHHH@HHHHH            3 HH@HHH
      5 HHHHHHHHHHH            2 HHHHHHHHHHH            2 HHHHHH
                               1 HHHHHHHHHHH            1 HHHHHH
                               0 HHHHHHHHHHH            0 HHHHHH

    thin web 1: 3 thick at (5, 2, 7), below the minimum of 4
      12 cubes in (4, 0, 6) to (6, 5, 7)

      z = 7, x from 1 to 9    y = 2, x from 1 to 9    x = 5, y from 0 to 5
      y 123456789             z 123456789             z 012345
      0 ...ttt...             7 ...#@#...             7 tt@ttt
      1 ...#t#...             6 ...H#H...             6 Ht##tH
      2 ...#@#...             5 HHHHHHHHH             5 HHHHHH
      3 ...#t#...             4 HHHHHHHHH             4 HHHHHH
      4 ...#t#...             3 HHHHHHHHH             3 HHHHHH
      5 ...ttt...

    abrupt change 1: 3 thick at (5, 2, 7), near a wall of 6, which is over 1.5 times that
      12 cubes in (4, 0, 6) to (6, 5, 7)

      z = 7, x from 1 to 9    y = 2, x from 1 to 9    x = 5, y from 0 to 5
      y 123456789             z 123456789             z 012345
      0 ...!!!...             7 ...#@#...             7 !!@!!!
      1 ...#!#...             6 ...H#H...             6 H!##!H
      2 ...#@#...             5 HHHHHHHHH             5 HHHHHH
      3 ...#!#...             4 HHHHHHHHH             4 HHHHHH
      4 ...#!#...             3 HHHHHHHHH             3 HHHHHH
      5 ...!!!...

    """
  ribbed = shape(Point(11, 6, 8), cube => cube.z < 6 or 4 <= cube.x <= 6)
  typed = "; a plate with a low rib\n{part_file.format(ribbed)}".replace("\n", "\r\n")
  with_tool(() => {
    command = "check - --min 4 --max 5.5 --ratio 1.5 --slices 1"
    expect run_command(command, input: typed) == CommandResult { exit_code: 1, stdout: expected }
  })
}

test "--slices limits the pictures, but every spot is still listed" with scenarios {
  count = each(0, 1, 2)
  with_tool(() => {
    printed = run_command("check - --min 2 --max 4 --slices {count}", input: "#.#.#").stdout
    expect printed.count("below the minimum") == 3 and printed.count("z = 0") == count
  })
}

test "check lists as many heavy and thin cubes as measure shows" (seed: u64) with scenarios {
  part = part_file.format(carved(seed, 12, shortest: 6))
  if not part.has('#') { return }
  with_tool(() => {
    rows = run_command("measure -", input: part).stdout
    walls = rows.lines().filter_map(row => row.cut_last(',').1?.to_int())
    expect walls.size == part.count("#")
    found = run_command("check - --min 1.5 --max 2.5 --cube 0.5 --ratio 99", input: part)
    expect listed_cubes(found.stdout, "thin web") == walls.count(wall => wall < 9)
    expect listed_cubes(found.stdout, "heavy lump") == walls.count(wall => wall > 25)
    expect found.exit_code == if walls.all(wall => 9 <= wall <= 25) { 0 } else { 1 }
  })
}
