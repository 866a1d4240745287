// Which shapes `check` calls thin: bumps, ribs, necks and floors.
import server/scenarios { CommandResult, run_command }
import ../grid { Point }
import ../main { no_trouble, run_on, with_tool }
import ../part_file
import ../shapes { shape }

const check_3_to_8 = "check - --min 3 --max 8 --slices 0"

// Whether a cube is within a round section, whose middle is that of a grid `side` cubes across.
fn is_in_circle(a: Int, b: Int, side: Int, across: Int) -> Bool {
  (2 * a + 1 - side).pow(2) + (2 * b + 1 - side).pow(2) <= across * across
}

test "a solid ball has no thin web" with scenarios {
  with_tool(() => {
    checked_ball = run_on("check - --min 4 --max 12 --slices 0", Point(11, 11, 11), cube => {
      cube.squared_distance(Point(5, 5, 5)) <= 25
    })

    summary = "515 cubes in a grid of 11 x 11 x 11, with walls from 8.66 to 8.66 thick.\n"
    expect checked_ball == CommandResult { stdout: summary + no_trouble }
  })
}

test "check judges a ridge that's one cube proud by its wall" with scenarios {
  summary = "440 cubes in a grid of 9 x 8 x 7, with walls from 6 to 6 thick.\n"
  with_tool(() => {
    expect run_on(check_3_to_8, Point(9, 8, 7), cube => cube.z < 6 or cube.x == 4)
      == CommandResult { stdout: summary + no_trouble }
  })
}

test "check judges a ridge by its wall where it grazes a pad in an inside corner" with scenarios {
  summary = "2,273 cubes in a grid of 14 x 14 x 14, with walls from 6 to 7 thick.\n"
  with_tool(() => {
    found = run_on(check_3_to_8, Point(14, 14, 14), cube => {
      is_pad = cube.x == 6 and 7 <= cube.y <= 12 and cube.z >= 8
      is_ridge = 6 <= cube.x <= 10 and cube.y == 6 and cube.z == 7
      min(cube.x, min(cube.y, cube.z)) < 6 or is_pad or is_ridge
    })

    expect found == CommandResult { stdout: summary + no_trouble }
  })
}

test "a rib that's three cubes proud is found, down to its foot" with scenarios {
  expected = """
    456 cubes in a grid of 9 x 8 x 9, with walls from 1 to 6 thick.
    0 heavy lumps, 1 thin web, 1 abrupt change.

    thin web 1: 1 thick at (4, 3, 7), below the minimum of 3
      24 cubes in (4, 0, 6) to (4, 7, 8)

    abrupt change 1: 1 thick at (4, 3, 6), near a wall of 6, which is over 2 times that
      8 cubes in (4, 0, 6) to (4, 7, 6)

    """
  with_tool(() => {
    found = run_on(check_3_to_8, Point(9, 8, 9), cube => cube.z < 6 or cube.x == 4)
    expect found == CommandResult { exit_code: 1, stdout: expected }
  })
}

test "a wide low rib reads its width" with scenarios {
  summary = "17,120 cubes in a grid of 40 x 40 x 14, with walls from 7 to 11 thick.\n"
  ribbed = part_file.format(shape(Point(40, 40, 14), cube => cube.z < 10 or 16 <= cube.x <= 22))
  with_tool(() => {
    expect run_command("check - --min 7 --max 25 --slices 0", input: ribbed)
      == CommandResult { stdout: summary + no_trouble }
    found = run_command("check - --min 9 --max 25 --slices 0", input: ribbed)
    expect found.exit_code == 1 and found.stdout.contains("0 heavy lumps, 1 thin web,")
  })
}

test "a hinge is found" with scenarios {
  expected = """
    438 cubes in a grid of 13 x 6 x 6, with walls from 1 to 6 thick.
    0 heavy lumps, 1 thin web, 1 abrupt change.

    thin web 1: 1 thick at (6, 2, 0), below the minimum of 3
      6 cubes in (6, 0, 0) to (6, 5, 0)

    abrupt change 1: 1 thick at (6, 2, 0), near a wall of 6, which is over 2 times that
      6 cubes in (6, 0, 0) to (6, 5, 0)

    """
  with_tool(() => {
    found = run_on(check_3_to_8, Point(13, 6, 6), cube => cube.x != 6 or cube.z == 0)
    expect found == CommandResult { exit_code: 1, stdout: expected }
  })
}

test "a neck between two blocks is found" with scenarios {
  expected = """
    444 cubes in a grid of 13 x 6 x 12, with walls from 1 to 6 thick.
    0 heavy lumps, 1 thin web, 1 abrupt change.

    thin web 1: 1 thick at (6, 2, 5), below the minimum of 3
      12 cubes in (6, 0, 5) to (6, 5, 6)

    abrupt change 1: 1 thick at (6, 2, 5), near a wall of 6, which is over 2 times that
      12 cubes in (6, 0, 5) to (6, 5, 6)

    """
  with_tool(() => {
    found = run_on(check_3_to_8, Point(13, 6, 12), cube => {
      if cube.x == 6 { 5 <= cube.z <= 6 } else { (cube.x < 6) == (cube.z < 6) }
    })

    expect found == CommandResult { exit_code: 1, stdout: expected }
  })
}

test "a neck that has no length is found, where two plates overlap by a cube" with scenarios {
  with_tool(() => {
    found = run_on("check - --min 4 --max 8 --slices 0", Point(12, 6, 11), cube => {
      if cube.x < 6 { cube.z < 6 } else { cube.z >= 5 }
    })

    expect found.exit_code == 1
    expect found.stdout.contains("0 heavy lumps, 1 thin web,")
    expect found.stdout.contains("below the minimum of 4\n  8 cubes in (5, 1, 5) to (6, 4, 5)\n")
  })
}

test "a join of one cube reads as its ball" with scenarios {
  summary = "640 cubes in a grid of 19 x 8 x 8, with walls from 3 to 4 thick.\n"
  with_tool(() => {
    expect run_on(check_3_to_8, Point(19, 8, 8), cube => {
      if cube.z < 4 { cube.x < 10 } else { cube.x >= 9 }
    }) == CommandResult { stdout: summary + no_trouble }
  })
}

test "a round neck under a narrow groove is a thin web" with scenarios {
  with_tool(() => {
    found = run_on("check - --min 8 --max 16 --ratio 9 --slices 0", Point(16, 16, 34), cube => {
      is_in_circle(cube.x, cube.y, 16, if 16 <= cube.z < 18 { 6 } else { 16 })
    })

    expect found.exit_code == 1 and found.stdout.starts_with("6,720 cubes")
    expect found.stdout.contains("0 heavy lumps, 1 thin web,")
  })
}

test "a round neck's heading rounds down, where the nearest figure would be the minimum"
    with scenarios {
  expected = """
    6,720 cubes in a grid of 16 x 16 x 34, with walls from 5.66 to 15.23 thick.
    0 heavy lumps, 4 thin webs, 0 abrupt changes.

    thin web 1: 5.65 thick at (6, 5, 16), below the minimum of 5.66
      4 cubes in (5, 5, 16) to (6, 6, 17)

    thin web 2: 5.65 thick at (9, 5, 16), below the minimum of 5.66
      4 cubes in (9, 5, 16) to (10, 6, 17)

    thin web 3: 5.65 thick at (5, 9, 16), below the minimum of 5.66
      4 cubes in (5, 9, 16) to (6, 10, 17)

    thin web 4: 5.65 thick at (10, 9, 16), below the minimum of 5.66
      4 cubes in (9, 9, 16) to (10, 10, 17)

    """
  with_tool(() => {
    command = "check - --min 5.66 --max 16 --ratio 9 --slices 0"
    found = run_on(command, Point(16, 16, 34), cube => {
      is_in_circle(cube.x, cube.y, 16, if 16 <= cube.z < 18 { 6 } else { 16 })
    })

    expect found == CommandResult { exit_code: 1, stdout: expected }
  })
}

test "a round neck that's 12 across fails a minimum of 16, and passes one of 8" with scenarios {
  (least, exit_code) = each((16, 1), (8, 0))
  with_tool(() => {
    command = "check - --min {least} --max 24 --ratio 9 --slices 0"
    found = run_on(command, Point(52, 24, 24), cube => {
      is_in_circle(cube.y, cube.z, 24, if 24 <= cube.x < 28 { 12 } else { 24 })
    })

    expect found.exit_code == exit_code and found.stdout.starts_with("21,952 cubes")
  })
}

test "the floor of a hole is found" with scenarios {
  expected = """
    1,160 cubes in a grid of 14 x 14 x 6, with walls from 2 to 6 thick.
    0 heavy lumps, 1 thin web, 1 abrupt change.

    thin web 1: 2 thick at (6, 6, 0), below the minimum of 3
      8 cubes in (6, 6, 0) to (7, 7, 1)

    abrupt change 1: 2 thick at (6, 6, 0), near a wall of 6, which is over 2 times that
      8 cubes in (6, 6, 0) to (7, 7, 1)

    """
  with_tool(() => {
    found = run_on(check_3_to_8, Point(14, 14, 6), cube => {
      cube.z < 2 or not (6 <= cube.x <= 7 and 6 <= cube.y <= 7)
    })

    expect found == CommandResult { exit_code: 1, stdout: expected }
  })
}
