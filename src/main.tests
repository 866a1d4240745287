// These tests run the real main on a simulated machine.
import server/scenarios {
  CommandResult, check_all_or_nothing, read_file, read_file_bytes, run_command,
}
import ./bodies { as_text, box_mesh, inside_out, moved, prism }
import ./grid { Point }
import ./mesh { Mesh, Triangle }
import ./stl_file
import ./shapes { carved, shape }

const bracket: Str = embed "../samples/bracket.txt"
const checked: Str = embed "../test/golden/check.txt"
const hollowed: Str = embed "../test/golden/hollow.txt"

fn with_tool(scene: fn()) {
  scenarios.run(
    main,
    autostart: false,
    files: [("bracket", bracket), ("pair", "#.\n\n.#\n")],
    scene,
  )
}

test "measure lists the cubes of a file or of standard input" with scenarios {
  listing = CommandResult {
    stdout: "x,y,z,depth_squared,ball_squared,wall_squared\n0,0,0,1,1,1\n1,0,1,1,1,1\n",
  }

  with_tool(() => {
    expect run_command("measure pair") == listing
    expect run_command("measure -", input: "#.\n\n.#\n") == listing
  })
}

test "measure tells a corner's depth, ball and wall apart" with scenarios {
  block = ("###\n".repeat(3) + "\n").repeat(3)
  with_tool(() => {
    expect run_command("measure -", input: block).stdout.contains("\n2,0,0,1,4,9\n")
  })
}

fn refusal(message: Str) -> CommandResult {
  CommandResult { exit_code: 2, stderr: "walls: {message}\n" }
}

test "a part that can't be read is refused" with scenarios {
  with_tool(() => {
    expect run_command("measure lost") == refusal("\"lost\": no such file or folder")
    expect run_command("measure -", input: "#?") == refusal("line 1, column 2: expected # or .")
    expect run_command("measure -", input: "#\n##")
      == refusal("line 2: this row's length is 2, but the first row's is 1")
    expect run_command("measure -", input: "#\n\n#\n#")
      == refusal("line 3: this layer's row count is 2, but the first layer's is 1")
    expect run_command("measure -", input: ".") == refusal("the part has no filled cubes")
  })
}

test "check lists each kind of trouble, and exits with 1" with scenarios {
  with_tool(() => {
    expect run_command("check bracket --min 2 --max 4")
      == CommandResult { exit_code: 1, stdout: checked }
  })
}

test "check passes a part that's exactly at its limits, in the cube's unit" with scenarios {
  expected = """
    784 cubes in a grid of 22 x 10 x 8, with walls from 0.1 to 0.8 thick.
    0 heavy lumps, 0 thin webs, 0 abrupt changes.

    """
  with_tool(() => {
    expect run_command("check bracket --cube 0.1 --min 0.1 --max 0.8 --ratio 4")
      == CommandResult { stdout: expected }
  })
}

const knob = ".#.\n###\n.#.\n\n###\n###\n###\n\n.#.\n###\n.#.\n"

test "a heading rounds away from a limit that it would otherwise reach or cross" with scenarios {
  expected = """
    19 cubes in a grid of 3 x 3 x 3, with walls from 1 to 1.73 thick.
    1 heavy lump, 0 thin webs, 0 abrupt changes.

    heavy lump 1: 1.74 thick at (1, 1, 1), above the maximum of 1.731
      1 cube in (1, 1, 1) to (1, 1, 1)

    """
  with_tool(() => {
    expect run_command("check - --min 0.5 --max 1.731 --slices 0", input: knob)
      == CommandResult { exit_code: 1, stdout: expected }
  })
}

test "limits that make no sense are refused" with scenarios {
  (options, message) = each(
    ("--min 3 --max 2", "--min is above --max"),
    ("--min 0 --max 2", "has to be more than 0"),
    ("--min 1 --max 2 --cube 0", "has to be more than 0"),
    ("--min 1 --max 2 --ratio 0.5", "has to be at least 1"),
    ("--min 1", "--max is needed"),
  )
  with_tool(() => {
    refused = run_command("check bracket {options}")
    expect refused.exit_code == 2 and refused.stdout == "" and refused.stderr.contains(message)
  })
}

test "--slices limits the pictures, but every spot is still listed" with scenarios {
  count = each(0, 1, 2)
  with_tool(() => {
    printed = run_command("check - --min 2 --max 4 --slices {count}", input: "#.#.#").stdout
    expect printed.count("below the minimum") == 3 and printed.count("z = 0") == count
  })
}

fn run_on(command: Str, size: Point, is_filled: fn(Point) -> Bool) -> CommandResult {
  run_command(command, input: part_file.format(shape(size, is_filled)))
}

const check_3_to_8 = "check - --min 3 --max 8 --slices 0"
const no_trouble = "0 heavy lumps, 0 thin webs, 0 abrupt changes.\n"

test "a solid ball has no thin web" with scenarios {
  with_tool(() => {
    checked_ball = run_on("check - --min 4 --max 12 --slices 0", Point(11, 11, 11), cube => {
      cube.squared_distance(Point(5, 5, 5)) <= 25
    })

    summary = "515 cubes in a grid of 11 x 11 x 11, with walls from 8.66 to 8.66 thick.\n"
    expect checked_ball == CommandResult { stdout: summary + no_trouble }
  })
}

test "check judges a ridge that's one cube proud by its wall" with scenarios {
  summary = "440 cubes in a grid of 9 x 8 x 7, with walls from 6 to 6 thick.\n"
  with_tool(() => {
    expect run_on(check_3_to_8, Point(9, 8, 7), cube => cube.z < 6 or cube.x == 4)
      == CommandResult { stdout: summary + no_trouble }
  })
}

test "check judges a ridge by its wall where it grazes a pad in an inside corner" with scenarios {
  summary = "2,273 cubes in a grid of 14 x 14 x 14, with walls from 6 to 7 thick.\n"
  with_tool(() => {
    found = run_on(check_3_to_8, Point(14, 14, 14), cube => {
      is_pad = cube.x == 6 and 7 <= cube.y <= 12 and cube.z >= 8
      is_ridge = 6 <= cube.x <= 10 and cube.y == 6 and cube.z == 7
      min(cube.x, min(cube.y, cube.z)) < 6 or is_pad or is_ridge
    })

    expect found == CommandResult { stdout: summary + no_trouble }
  })
}

test "measure gives a bump its wall, and leaves its depth and its ball" with scenarios {
  expected = """
    x,y,z,depth_squared,ball_squared,wall_squared
    0,0,0,1,4,9 1,0,0,1,9,9 2,0,0,1,4,9
    0,1,0,1,9,9 1,1,0,1,9,9 2,1,0,1,9,9
    0,2,0,1,4,9 1,2,0,1,9,9 2,2,0,1,4,9
    0,0,1,1,9,9 1,0,1,1,9,9 2,0,1,1,9,9
    0,1,1,1,9,9 1,1,1,9,9,9 2,1,1,1,9,9
    0,2,1,1,9,9 1,2,1,1,9,9 2,2,1,1,9,9
    0,0,2,1,4,9 1,0,2,1,9,9 2,0,2,1,4,9
    0,1,2,1,9,9 1,1,2,2,9,9 2,1,2,1,9,9
    0,2,2,1,4,9 1,2,2,1,9,9 2,2,2,1,4,9
    1,1,3,1,1,9

    """
  with_tool(() => {
    expect run_on("measure -", Point(3, 3, 4), cube => cube.z < 3 or cube == Point(1, 1, 3))
      == CommandResult { stdout: expected.replace(" ", "\n") }
  })
}

test "hollow judges a ridge that's one cube proud by its wall" with scenarios {
  with_tool(() => {
    lines = run_on("hollow - --min 3 --max 6 --from bottom --slices 0", Point(9, 9, 10), cube => {
      cube.z < 9 or cube.x == 4
    }).stdout.lines()

    expect lines[1] == "1 heavy lump, 0 thin webs, 0 abrupt changes."
    expect lines.last() == "0 heavy lumps, 0 thin webs, 0 abrupt changes."
  })
}

test "a rib that's three cubes proud is found, down to its foot" with scenarios {
  expected = """
    456 cubes in a grid of 9 x 8 x 9, with walls from 1 to 6 thick.
    0 heavy lumps, 1 thin web, 1 abrupt change.

    thin web 1: 1 thick at (4, 3, 7), below the minimum of 3
      24 cubes in (4, 0, 6) to (4, 7, 8)

    abrupt change 1: 1 thick at (4, 3, 6), near a wall of 6, which is over 2 times that
      8 cubes in (4, 0, 6) to (4, 7, 6)

    """
  with_tool(() => {
    found = run_on(check_3_to_8, Point(9, 8, 9), cube => cube.z < 6 or cube.x == 4)
    expect found == CommandResult { exit_code: 1, stdout: expected }
  })
}

test "a wide low rib reads its width" with scenarios {
  summary = "17,120 cubes in a grid of 40 x 40 x 14, with walls from 7 to 11 thick.\n"
  ribbed = part_file.format(shape(Point(40, 40, 14), cube => cube.z < 10 or 16 <= cube.x <= 22))
  with_tool(() => {
    expect run_command("check - --min 7 --max 25 --slices 0", input: ribbed)
      == CommandResult { stdout: summary + no_trouble }
    found = run_command("check - --min 9 --max 25 --slices 0", input: ribbed)
    expect found.exit_code == 1 and found.stdout.contains("0 heavy lumps, 1 thin web,")
  })
}

test "a hinge is found" with scenarios {
  expected = """
    438 cubes in a grid of 13 x 6 x 6, with walls from 1 to 6 thick.
    0 heavy lumps, 1 thin web, 1 abrupt change.

    thin web 1: 1 thick at (6, 2, 0), below the minimum of 3
      6 cubes in (6, 0, 0) to (6, 5, 0)

    abrupt change 1: 1 thick at (6, 2, 0), near a wall of 6, which is over 2 times that
      6 cubes in (6, 0, 0) to (6, 5, 0)

    """
  with_tool(() => {
    found = run_on(check_3_to_8, Point(13, 6, 6), cube => cube.x != 6 or cube.z == 0)
    expect found == CommandResult { exit_code: 1, stdout: expected }
  })
}

test "a neck between two blocks is found" with scenarios {
  expected = """
    444 cubes in a grid of 13 x 6 x 12, with walls from 1 to 6 thick.
    0 heavy lumps, 1 thin web, 1 abrupt change.

    thin web 1: 1 thick at (6, 2, 5), below the minimum of 3
      12 cubes in (6, 0, 5) to (6, 5, 6)

    abrupt change 1: 1 thick at (6, 2, 5), near a wall of 6, which is over 2 times that
      12 cubes in (6, 0, 5) to (6, 5, 6)

    """
  with_tool(() => {
    found = run_on(check_3_to_8, Point(13, 6, 12), cube => {
      if cube.x == 6 { 5 <= cube.z <= 6 } else { (cube.x < 6) == (cube.z < 6) }
    })

    expect found == CommandResult { exit_code: 1, stdout: expected }
  })
}

test "a neck that has no length is found, where two plates overlap by a cube" with scenarios {
  with_tool(() => {
    found = run_on("check - --min 4 --max 8 --slices 0", Point(12, 6, 11), cube => {
      if cube.x < 6 { cube.z < 6 } else { cube.z >= 5 }
    })

    expect found.exit_code == 1
    expect found.stdout.contains("0 heavy lumps, 1 thin web,")
    expect found.stdout.contains("below the minimum of 4\n  8 cubes in (5, 1, 5) to (6, 4, 5)\n")
  })
}

// Whether a cube is within a round section, whose middle is that of a grid `side` cubes across.
fn is_in_circle(a: Int, b: Int, side: Int, across: Int) -> Bool {
  (2 * a + 1 - side).pow(2) + (2 * b + 1 - side).pow(2) <= across * across
}

test "a round neck under a narrow groove is a thin web" with scenarios {
  with_tool(() => {
    found = run_on("check - --min 8 --max 16 --ratio 9 --slices 0", Point(16, 16, 34), cube => {
      is_in_circle(cube.x, cube.y, 16, if 16 <= cube.z < 18 { 6 } else { 16 })
    })

    expect found.exit_code == 1 and found.stdout.starts_with("6,720 cubes")
    expect found.stdout.contains("0 heavy lumps, 1 thin web,")
  })
}

test "a round neck that's 12 across fails a minimum of 16, and passes one of 8" with scenarios {
  (least, exit_code) = each((16, 1), (8, 0))
  with_tool(() => {
    command = "check - --min {least} --max 24 --ratio 9 --slices 0"
    found = run_on(command, Point(52, 24, 24), cube => {
      is_in_circle(cube.y, cube.z, 24, if 24 <= cube.x < 28 { 12 } else { 24 })
    })

    expect found.exit_code == exit_code and found.stdout.starts_with("21,952 cubes")
  })
}

test "a join of one cube reads as its ball" with scenarios {
  summary = "640 cubes in a grid of 19 x 8 x 8, with walls from 3 to 4 thick.\n"
  with_tool(() => {
    expect run_on(check_3_to_8, Point(19, 8, 8), cube => {
      if cube.z < 4 { cube.x < 10 } else { cube.x >= 9 }
    }) == CommandResult { stdout: summary + no_trouble }
  })
}

test "the floor of a hole is found" with scenarios {
  expected = """
    1,160 cubes in a grid of 14 x 14 x 6, with walls from 2 to 6 thick.
    0 heavy lumps, 1 thin web, 1 abrupt change.

    thin web 1: 2 thick at (6, 6, 0), below the minimum of 3
      8 cubes in (6, 6, 0) to (7, 7, 1)

    abrupt change 1: 2 thick at (6, 6, 0), near a wall of 6, which is over 2 times that
      8 cubes in (6, 6, 0) to (7, 7, 1)

    """
  with_tool(() => {
    found = run_on(check_3_to_8, Point(14, 14, 6), cube => {
      cube.z < 2 or not (6 <= cube.x <= 7 and 6 <= cube.y <= 7)
    })

    expect found == CommandResult { exit_code: 1, stdout: expected }
  })
}

const hollow_bracket = "hollow bracket --min 2 --max 4 --from bottom"

test "hollow reports what it withdrew and what stands, and saves the hollowed part" with scenarios {
  with_tool(() => {
    expect run_command("{hollow_bracket} --wall 1 --out cored")
      == CommandResult { stdout: hollowed }
    rechecked = run_command("check cored --min 2 --max 4").stdout.lines()
    expect hollowed.ends_with("After: {rechecked[0]}\n{rechecked[1]}\n")
    expect read_file("bracket") == bracket
  })
}

test "the wall to leave starts at the minimum, rounded up to whole cubes" with scenarios {
  with_tool(() => {
    printed = run_command("hollow bracket --cube 0.5 --min 0.8 --max 2 --from top").stdout
    expect printed.contains(
      "from the top, remove 96 cubes for walls of 1, in (3, 3, 2) to (6, 6, 7)"
    )
    expect not printed.contains("withdrawn")
  })
}

test "hollow says why a lump is left solid, and exits with 1" with scenarios {
  (wall, reason) = each((4, "no room, or no straight way in"), (3, "all were withdrawn"))
  with_tool(() => {
    left = run_command("hollow bracket --min 4 --max 4 --from top --wall {wall}")
    expect left.exit_code == 1
    expect left.stdout.contains("  no hollow from the top: {reason}\n\nAfter: 784 cubes")
  })
}

test "hollow exits with 1 if a lump is hollowed, but is still heavy" with scenarios {
  expected = """
    Before: 1,728 cubes in a grid of 12 x 12 x 12, with walls from 12 to 12 thick.
    1 heavy lump, 0 thin webs, 0 abrupt changes.

    heavy lump 1: 12 thick at (5, 5, 5), above the maximum of 3
      proposed: from the top, remove 128 cubes for walls of 4, in (4, 4, 4) to (7, 7, 11)

    After: 1,600 cubes in a grid of 12 x 12 x 12, with walls from 4 to 5 thick.
    1 heavy lump, 0 thin webs, 0 abrupt changes.

    """
  with_tool(() => {
    command = "hollow - --min 2 --max 3 --wall 4 --from top --slices 0 --out cored"
    expect run_on(command, Point(12, 12, 12), _ => true)
      == CommandResult { exit_code: 1, stdout: expected }
    expect read_file("cored")?.count("#") == 1600
  })
}

const hollow_6_to_12 = "hollow - --min 6 --max 12 --from top --slices 0"

test "hollow leaves no thin lip beside a step that's two cubes deep" with scenarios {
  summary = "7,492 cubes in a grid of 20 x 20 x 20, with walls from 7 to 8.66 thick.\n"
  with_tool(() => {
    found = run_on("{hollow_6_to_12} --out cored", Point(20, 20, 20), cube => {
      cube.x < 19 or cube.z < 18
    })

    expect found.exit_code == 0
    expect found.stdout.contains("for walls of 6 leaves a new wall 5 thick")
    expect found.stdout.contains("for walls of 7, in (7, 7, 7) to (12, 12, 19)")
    expect run_command("check cored --min 6 --max 12 --slices 0")
      == CommandResult { stdout: summary + no_trouble }
  })
}

test "a lip that's one cube high is a bump, and withdraws nothing" with scenarios {
  expected = """
    Before: 7,980 cubes in a grid of 20 x 20 x 20, with walls from 20 to 20 thick.
    1 heavy lump, 0 thin webs, 0 abrupt changes.

    heavy lump 1: 20 thick at (9, 9, 9), above the maximum of 12
      proposed: from the top, remove 896 cubes for walls of 6, in (6, 6, 6) to (13, 13, 19)

    After: 7,084 cubes in a grid of 20 x 20 x 20, with walls from 6 to 7 thick.
    0 heavy lumps, 0 thin webs, 0 abrupt changes.

    """
  with_tool(() => {
    expect run_on(hollow_6_to_12, Point(20, 20, 20), cube => cube.x < 19 or cube.z < 19)
      == CommandResult { stdout: expected }
  })
}

test "hollow withdraws a pocket that leaves a thin rib over a groove" with scenarios {
  set_time_limit(5m)
  with_tool(() => {
    found = run_on("hollow - --min 12 --max 17 --from top --slices 0", Point(72, 40, 18), cube => {
      not (35 <= cube.x <= 37 and cube.z <= 2)
    })

    expect found.exit_code == 1
    for (wall, rib) in [(12, 5), (13, 7)] {
      expect found.stdout.contains("for walls of {wall} leaves a new wall {rib} thick")
    }
  })
}

test "a sleeve's rounded side is no rib" with scenarios {
  set_time_limit(5m)
  expected = """
    Before: 110,880 cubes in a grid of 71 x 71 x 22, with walls from 22 to 22 thick.
    1 heavy lump, 0 thin webs, 0 abrupt changes.

    heavy lump 1: 22 thick at (35, 24, 10), above the maximum of 21
      in the mesh at (35.5, 46.5, 10.5)
      proposed: from the top, remove 3,792 cubes for walls of 16, in (16, 16, 16) to (54, 54, 21)
      in the mesh from (16, 16, 16) to (55, 55, 22)

    After: 107,088 cubes in a grid of 71 x 71 x 22, with walls from 16.55 to 20 thick.
    0 heavy lumps, 0 thin webs, 0 abrupt changes.

    """
  bored = box_mesh(Point(0, 0, 0), Point(350, 710, 220))
    + box_mesh(Point(360, 0, 0), Point(710, 710, 220))
    + box_mesh(Point(350, 0, 0), Point(360, 350, 220))
    + box_mesh(Point(350, 360, 0), Point(360, 710, 220))
  with_tool(() => {
    command = "hollow - --min 15.5 --max 21 --cube 1 --from top --slices 0"
    expect run_command(command, input: in_tenths(bored)) == CommandResult { stdout: expected }
  })
}

test "hollow withdraws a pocket that leaves a thin web on a diagonal" with scenarios {
  (most, exit_code) = each((10, 0), (8, 1))
  with_tool(() => {
    command = "hollow - --min 5 --max {most} --from top --slices 0"
    found = run_on(command, Point(48, 48, 16), cube => {
      not [(12, 12), (23, 20)].any(((x, y)) => 0 <= cube.x - x < 2 and 0 <= cube.y - y < 2)
    })

    expect found.stdout.contains("for walls of 5 leaves a new wall 2.24 thick")
    expect found.stdout.contains("for walls of 6, in") and found.exit_code == exit_code
  })
}

test "hollow withdraws a pocket where kept boxes overlap by a corner, or meet by an edge"
    with scenarios {
  (second, web) = each(("9,9,0,13,13,9", "1.41"), ("10,10,0,14,14,9", "0"))
  with_tool(() => {
    command = "hollow - --min 3 --max 7 --from top --slices 0 --keep 5,5,0,9,9,9 --keep {second}"
    found = run_on(command, Point(20, 20, 10), _ => true)
    expect found.stdout.contains("for walls of 3 leaves a new wall {web} thick")
    expect found.exit_code == 1
  })
}

test "a small step doesn't rule out a hollow" with scenarios {
  set_time_limit(5m)
  with_tool(() => {
    found = run_on(hollow_6_to_12, Point(80, 60, 40), cube => cube.x < 40 or cube.z < 38)
    expect found.exit_code == 0 and not found.stdout.contains("withdrawn")
    expect found.stdout.contains("for walls of 6, in (6, 6, 6) to (73, 53, 39)")
  })
}

test "a part with no lumps needs no hollow" with scenarios {
  with_tool(() => {
    expect run_command("hollow pair --min 1 --max 1 --from left --out same").exit_code == 0
    expect read_file("same") == "; z = 0\n#.\n\n; z = 1\n.#\n"
  })
}

test "--out can't name the original part" with scenarios {
  with_tool(() => {
    expect run_command("{hollow_bracket} --out ./bracket")
      == refusal("--out would overwrite the original part")
    expect read_file("bracket") == bracket
  })
}

test "the hollowed part is saved whole or not at all" with scenarios {
  name = each("cored", "cored.stl")
  with_tool(() => check_all_or_nothing("hollow pair --min 1 --max 1 --from top --out {name}"))
}

test "hollow counts a cube once, even if two stretches of core lie behind it" with scenarios {
  // The pit breaks the core of the lines near it into an upper stretch and a lower one.
  command = "hollow - --min 1 --max 2 --wall 2 --from top --slices 0"
  with_tool(() => {
    printed = run_on(command, Point(6, 8, 7), cube => cube != Point(5, 7, 4)).stdout
    expect printed.contains("Before: 335 cubes") and printed.contains("After: 295 cubes")
    expect printed.contains("remove 40 cubes")
  })
}

// The number at the start of some text, which may have commas in it.
fn leading_count(text: Str) -> Int {
  text.trim().cut(' ').0.replace(",", "").to_int() else panic("no count in {text}")
}

// Adds up the cubes of the spots that a report lists under one name.
fn listed_cubes(printed: Str, name: Str) -> Int {
  var total = 0
  lines = printed.lines()
  for at, line in lines {
    if line.starts_with(name) { total += leading_count(lines[at + 1]) }
  }

  total
}

test "check lists as many heavy and thin cubes as measure shows" (seed: u64) with scenarios {
  part = part_file.format(carved(seed, 12, shortest: 6))
  if not part.has('#') { return }
  with_tool(() => {
    rows = run_command("measure -", input: part).stdout
    walls = rows.lines().filter_map(row => row.cut_last(',').1?.to_int())
    expect walls.size == part.count("#")
    found = run_command("check - --min 1.5 --max 2.5 --cube 0.5 --ratio 99", input: part)
    expect listed_cubes(found.stdout, "thin web") == walls.count(wall => wall < 9)
    expect listed_cubes(found.stdout, "heavy lump") == walls.count(wall => wall > 25)
    expect found.exit_code == if walls.all(wall => 9 <= wall <= 25) { 0 } else { 1 }
  })
}

test "hollow saves the part less the cubes that it reports" (seed: u64, side: Side) with scenarios {
  solid = carved(seed, 12, shortest: 7)
  if not solid.cells.has(true) { return }
  with_tool(() => {
    found = run_command(
      "hollow - --min 2 --max 3 --wall 1 --from {side.name} --out cored",
      input: part_file.format(solid),
    )
    cored = part_file.parse(read_file("cored") else panic("nothing was saved")) catch e {
      panic("{e}")
    }

    expect cored.size == solid.size
    var removed = 0
    for index, is_left in cored.cells {
      expect solid.cells[index] or not is_left
      if is_left or not solid.cells[index] { continue }
      removed += 1
      outer = side.advance(solid.point(index), -1)
      expect not cored.has(outer) or not cored.at(outer)
    }

    counts = found.stdout.lines()
      .filter_map(line => line.cut_text("{side.name}, remove ").1.map(rest => leading_count(rest)))
    expect counts.sum() == removed
  })
}

type Wall = Int where 1 <= it <= 4
type Maximum = Int where 2 <= it <= 6

test "hollow exits with 1 just if measure shows a heavy cube in what it saved" (
  seed: u64,
  side: Side,
  wall: Wall,
  most: Maximum,
) with scenarios {
  part = part_file.format(carved(seed, 12, shortest: 7))
  if not part.has('#') { return }
  with_tool(() => {
    command = "hollow - --min 2 --max {most} --wall {wall} --from {side.name} --out cored"
    found = run_command(command, input: part)
    walls =
      run_command("measure cored").stdout.lines().filter_map(row => row.cut_last(',').1?.to_int())
    expect not walls.is_empty()
    expect found.exit_code == if walls.any(squared => squared > most * most) { 1 } else { 0 }
  })
}

fn in_tenths(triangles: [Triangle]) -> Text {
  as_text(moved(triangles, corner => corner.map(n => n * 100_000)))
}

const brick = box_mesh(Point(0, 0, 0), Point(63, 60, 60))

test "measure takes a mesh, whose first row has the largest y" with scenarios {
  expected = """
    x,y,z,depth_squared,ball_squared,wall_squared
    0,0,0,1,1,1 0,1,0,1,1,1 1,1,0,1,1,1 0,2,0,1,1,1 1,2,0,1,1,1 2,2,0,1,1,1

    """
  with_tool(() => {
    wedge = in_tenths(prism([(0, 30), (0, 0), (30, 0)], 0, 14))
    expect run_command("measure - --cube 1", input: wedge)
      == CommandResult { stdout: expected.replace(" ", "\n") }
    expect run_command("measure pair --cube 7") == run_command("measure pair")
  })
}

test "a mesh's cavity stays empty" with scenarios {
  cavity = inside_out(box_mesh(Point(-30, -30, -30), Point(30, 30, 30)))
  cased = in_tenths(box_mesh(Point(-50, -50, -50), Point(50, 50, 50)) + cavity)
  summary = "6,272 cubes in a grid of 20 x 20 x 20, with walls from 2 to 2.5 thick.\n"
  with_tool(() => {
    input = cased.replace("5000000e-6", "5.000000e+00")
    expect run_command("check - --min 2 --max 3 --cube 0.5 --slices 0", input: input)
      == CommandResult { stdout: summary + no_trouble }
  })
}

test "a mesh that can't be used is refused, and nothing is saved" with scenarios {
  whole = in_tenths(brick)
  specks = in_tenths([[Point(0, 0, 0); 3], [Point(60, 60, 60); 3]])
  (input, message): (List<u8>, Text) = each(
    (
      concat([in_tenths(brick[1..])]),
      "the mesh isn't closed at the edge from (0, 0, 0) to (6.3, 0, 6)",
    ),
    (concat([whole.replace("endloop", "end")]), "line 7: expected endloop"),
    (
      concat([whole.replace("endsolid part", "")]),
      "line 85: the mesh is cut short, with no endsolid",
    ),
    (
      concat([whole.replace("6300000e-6", "nan")]),
      "line 5: a coordinate isn't a number from -100,000 to 100,000",
    ),
    (concat([as_text([])]), "the mesh has no triangles"),
    (concat([specks]), "the mesh fills no cube"),
    (List.filled(84, u8(0)), "the mesh has no triangles"),
    (
      List.filled(80, u8(0)) + [1, 0, 0, 0],
      "the binary mesh is cut short: it has 84 bytes, but its header calls for 134",
    ),
  )
  with_tool(() => {
    limits = "--min 1.5 --max 3 --cube 0.5"
    for command in [
      "measure - --cube 0.5",
      "check - {limits}",
      "hollow - {limits} --from top --out cored",
    ] {
      expect run_command(command, input: input) == refusal(message)
    }

    expect read_file("cored") is none
  })
}

test "a mesh's --cube is refused if it's missing, too coarse or too fine" with scenarios {
  (command, message) = each(
    ("measure -", "a mesh needs --cube"),
    ("check - --min 3 --max 3", "a mesh needs --cube"),
    ("hollow - --min 3 --max 3 --from top", "a mesh needs --cube"),
    (
      "check - --min 1.499999 --max 3 --cube 0.5",
      "for a mesh, --cube can be at most a third of --min",
    ),
    (
      "hollow - --min 1 --max 3 --cube 0.5 --from top",
      "for a mesh, --cube can be at most a third of --min",
    ),
    ("measure - --cube 0.015", "this --cube makes a grid of over 64,000,000 cubes"),
  )
  with_tool(() => {
    expect run_command(command, input: in_tenths(brick)) == refusal(message)
  })
}

test "a mesh's hollow starts from at least the minimum and half a cube" with scenarios {
  (options, kept) = each(
    ("--min 1.5", "2"),
    ("--min 1.75", "2"),
    ("--min 1.750001", "2.5"),
    ("--min 1.5 --wall 0.5", "2"),
    ("--min 1.5 --wall 2.1", "2.5"),
  )
  with_tool(() => {
    command = "hollow - {options} --max 3 --cube 0.5 --from top --slices 0"
    printed = run_command(command, input: in_tenths(brick)).stdout
    expect printed.contains("for walls of {kept}, in") and not printed.contains("withdrawn")
  })
}

test "check says where a spot is in a mesh of several solids" with scenarios {
  expected = """
    2,406 cubes in a grid of 24 x 20 x 10, with walls from 2 to 4.5 thick.
    1 heavy lump, 0 thin webs, 0 abrupt changes.

    heavy lump 1: 4.5 thick at (4, 4, 4), above the maximum of 3
      in the mesh at (12.25, 21.75, -0.75)
      804 cubes in (0, 0, 0) to (9, 9, 9)

    """
  plate = in_tenths(box_mesh(Point(100, 140, -30), Point(220, 240, -10)))
  boss = in_tenths(box_mesh(Point(100, 195, -20), Point(145, 240, 20)))
  with_tool(() => {
    command = "check - --min 1.5 --max 3 --cube 0.5 --ratio 3 --slices 0"
    expect run_command(command, input: plate + boss)
      == CommandResult { exit_code: 1, stdout: expected }
  })
}

test "a hinge that lies between two layers of centers is found" with scenarios {
  expected = """
    469 cubes in a grid of 19 x 7 x 4, with walls from 0.5 to 2 thick.
    0 heavy lumps, 1 thin web, 0 abrupt changes.

    thin web 1: 0.5 thick at (9, 3, 0), below the minimum of 1.5
      in the mesh at (4.75, 1.75, 0.25)
      21 cubes in (8, 0, 0) to (10, 6, 0)

    """
  leaves =
    box_mesh(Point(0, 0, 0), Point(40, 35, 20)) + box_mesh(Point(55, 0, 0), Point(95, 35, 20))
  hinged = in_tenths(leaves + box_mesh(Point(30, 0, 3), Point(65, 35, 5)))
  with_tool(() => {
    command = "check - --min 1.5 --max 3 --cube 0.5 --ratio 9 --slices 0"
    expect run_command(command, input: hinged) == CommandResult { exit_code: 1, stdout: expected }
  })
}

test "smaller cubes don't hide a mesh's rib" with scenarios {
  cube = each("0.2", "0.1")
  ribbed =
    box_mesh(Point(0, 0, 0), Point(60, 60, 16)) + box_mesh(Point(26, 0, 16), Point(34, 60, 20))
  with_tool(() => {
    command = "check - --min 1.2 --max 2.5 --cube {cube} --ratio 9 --slices 0"
    found = run_command(command, input: in_tenths(ribbed))
    expect found.exit_code == 1 and found.stdout.contains("0 heavy lumps, 1 thin web,")
  })
}

const hollow_brick = "hollow - --min 1.5 --max 3 --cube 0.5 --from top --slices 0"
const cored_brick = "1,712 cubes in a grid of 13 x 12 x 12, with walls from 2 to 2.5 thick.\n"

test "hollow says where a lump and its pocket are in the mesh" with scenarios {
  expected = """
    Before: 1,872 cubes in a grid of 13 x 12 x 12, with walls from 6 to 6 thick.
    1 heavy lump, 0 thin webs, 0 abrupt changes.

    heavy lump 1: 6 thick at (6, 5, 5), above the maximum of 3
      in the mesh at (3.15, 3.25, 2.75)
      proposed: from the top, remove 160 cubes for walls of 2, in (4, 4, 4) to (8, 7, 11)
      in the mesh from (1.9, 2, 2) to (4.4, 4, 6)

    After: {cored_brick}{no_trouble}
    """
  with_tool(() => {
    expect run_command(hollow_brick, input: in_tenths(brick)) == CommandResult { stdout: expected }
  })
}

test "smaller cubes don't turn a mesh's step into a reason for no hollow" with scenarios {
  set_time_limit(5m)
  stepped =
    box_mesh(Point(0, 0, 0), Point(300, 200, 100)) + box_mesh(Point(0, 0, 0), Point(150, 200, 105))
  with_tool(() => {
    found = run_command(hollow_brick.replace("0.5", "0.25"), input: in_tenths(stepped))
    expect found.exit_code == 0 and not found.stdout.contains("withdrawn")
  })
}

test "a pocket from the front opens at the mesh's least y" with scenarios {
  with_tool(() => {
    printed = run_command(hollow_brick.replace("top", "front"), input: in_tenths(brick)).stdout
    expect printed.contains("  in the mesh from (1.9, 0, 2) to (4.4, 4, 4)\n")
  })
}

fn saved_extent(name: Str) -> Text {
  bytes = read_file_bytes(name) else panic("nothing was saved")
  saved = Mesh(stl_file.parse(bytes) else panic("it's no STL")) catch e { panic("{e}") }
  "{saved.bounds()}"
}

test "hollow saves a mesh of the cubes that are left, where they lay" with scenarios {
  name = each("cored.stl", "CORED.Stl")
  with_tool(() => {
    printed = run_command(hollow_brick, input: in_tenths(brick))
    for out in [name, "stl", "cored.stl.txt"] {
      expect run_command("{hollow_brick} --out {out}", input: in_tenths(brick)) == printed
    }

    expect run_command("check {name} --min 1.5 --max 3 --cube 0.5 --slices 0")
      == CommandResult { stdout: cored_brick + no_trouble }
    expect saved_extent(name) == "(-100000, 0, 0) to (6400000, 6000000, 6000000)"
    expect read_file("stl")?.count("#") == 1712 and read_file("cored.stl.txt") == read_file("stl")
    expect run_command("measure - --cube 0.5", input: read_file_bytes(name) else [])
      == run_command("measure stl")
  })
}

test "a typed part's mesh starts at the origin" with scenarios {
  with_tool(() => {
    expect run_command("{hollow_bracket} --wall 1 --out cored.stl")
      == CommandResult { stdout: hollowed }
    expect saved_extent("cored.stl") == "(0, 0, 0) to (22000000, 10000000, 8000000)"
    expect run_command("{hollow_bracket} --wall 1 --out cored").exit_code == 0
    expect run_command("measure cored.stl --cube 1") == run_command("measure cored")
  })
}

test "a mesh that wouldn't read back is refused, and the old file is kept" with scenarios {
  far = as_text(box_mesh(Point(99_999_000_000, 0, 0), Point(99_999_012_000, 12_000, 12_000)))
  with_tool(() => {
    scenarios.write_file("cored.stl", "an earlier one")
    expect run_command(
      "hollow - --min 0.003 --max 0.006 --cube 0.001 --from top --out cored.stl",
      input: far,
    )
      == refusal(
        "an STL wouldn't read back as the same cubes: they're too far from the origin, or too many"
      )
    expect read_file("cored.stl") == "an earlier one"
  })
}

const hollow_2_to_5 = "hollow - --min 2 --max 5 --from top"

test "hollow leaves the cubes in a --keep box, and saves the part that's left" with scenarios {
  expected = """
    Before: 512 cubes in a grid of 8 x 8 x 8, with walls from 8 to 8 thick.
    1 heavy lump, 0 thin webs, 0 abrupt changes.

    heavy lump 1: 8 thick at (3, 3, 3), above the maximum of 5
      proposed: from the top, remove 80 cubes for walls of 2, in (2, 2, 3) to (5, 5, 7)

    After: 432 cubes in a grid of 8 x 8 x 8, with walls from 2 to 3 thick.
    0 heavy lumps, 0 thin webs, 0 abrupt changes.

    """
  size = Point(8, 8, 8)
  left = shape(size, cube => not (2 <= cube.x <= 5 and 2 <= cube.y <= 5 and cube.z >= 3))
  with_tool(() => {
    expect run_on("{hollow_2_to_5} --slices 0 --keep 0,0,0,7,7,2 --out cored", size, _ => true)
      == CommandResult { stdout: expected }
    expect read_file("cored") == part_file.format(left)
  })
}

test "a pocket that's cut in two is one proposal" with scenarios {
  expected = """
    Before: 686 cubes in a grid of 14 x 7 x 7, with walls from 7 to 7 thick.
    1 heavy lump, 0 thin webs, 0 abrupt changes.

    heavy lump 1: 7 thick at (6, 3, 3), above the maximum of 4
      proposed: from the top, remove 120 cubes for walls of 2, in (2, 2, 2) to (11, 4, 6)

    After: 566 cubes in a grid of 14 x 7 x 7, with walls from 2 to 2.45 thick.
    0 heavy lumps, 0 thin webs, 0 abrupt changes.

    """
  with_tool(() => {
    command = "hollow - --min 2 --max 4 --from top --slices 0 --keep 7,-3,20,6,9,-1"
    expect run_on(command, Point(14, 7, 7), _ => true) == CommandResult { stdout: expected }
  })
}

test "hollow says which lump --keep leaves no room in" with scenarios {
  expected = """
    Before: 492 cubes in a grid of 17 x 6 x 6, with walls from 2 to 6 thick.
    2 heavy lumps, 0 thin webs, 2 abrupt changes.

    heavy lump 1: 6 thick at (2, 2, 2), above the maximum of 4
      proposed: from the bottom, remove 16 cubes for walls of 2, in (2, 2, 0) to (3, 3, 3)

    heavy lump 2: 6 thick at (13, 2, 2), above the maximum of 4
      no hollow from the bottom: --keep leaves no room

    After: 476 cubes in a grid of 17 x 6 x 6, with walls from 2 to 6 thick.
    1 heavy lump, 0 thin webs, 1 abrupt change.

    """
  with_tool(() => {
    command = "hollow - --min 2 --max 4 --from bottom --slices 0 --keep 11,0,0,16,5,5"
    expect run_on(command, Point(17, 6, 6), cube => cube.z < 2 or not (6 <= cube.x < 11))
      == CommandResult { exit_code: 1, stdout: expected }
  })
}

test "--keep leaves no room for a hollow under a kept face" with scenarios {
  with_tool(() => {
    found = run_on("{hollow_2_to_5} --keep 0,0,7,7,7,7", Point(8, 8, 8), _ => true)
    expect found.exit_code == 1
    expect found.stdout.contains("\n  no hollow from the top: --keep leaves no room\n\nAfter: 512")
  })
}

test "the report counts and draws the plastic under a kept seat as left" with scenarios {
  with_tool(() => {
    printed = run_on("{hollow_2_to_5} --keep 2,2,5,3,5,5", Point(8, 8, 8), _ => true).stdout
    expect printed.contains("remove 64 cubes for walls of 2, in (2, 2, 2) to (5, 5, 7)")
    for row in ["6 ##oooo##", "5 ####oo##", "2 ####oo##", "1 ########"] {
      expect printed.contains(row)
    }
  })
}

const hollow_pad = "hollow - --min 1.5 --max 3.5 --cube 0.5 --from top --slices 0"
const pad = box_mesh(Point(-40, -10, 100), Point(40, 50, 140))

test "in a mesh, a box keeps a cube that it reaches a millionth into" with scenarios {
  expected = """
    Before: 1,536 cubes in a grid of 16 x 12 x 8, with walls from 4 to 4 thick.
    1 heavy lump, 0 thin webs, 0 abrupt changes.

    heavy lump 1: 4 thick at (7, 5, 3), above the maximum of 3.5
      in the mesh at (-0.25, 2.25, 11.75)
      proposed: from the top, remove 96 cubes for walls of 2, in (4, 5, 4) to (11, 7, 7)
      in the mesh from (-2, 1, 12) to (2, 2.5, 14)

    After: 1,440 cubes in a grid of 16 x 12 x 8, with walls from 2 to 2.5 thick.
    0 heavy lumps, 0 thin webs, 0 abrupt changes.

    """
  with_tool(() => {
    expect run_command("{hollow_pad} --keep -9,2.999999,0,9,9,20", input: in_tenths(pad))
      == CommandResult { stdout: expected }
  })
}

test "--keep may be repeated, and keeps no cube that it only touches" with scenarios {
  expected = """
    Before: 1,536 cubes in a grid of 16 x 12 x 8, with walls from 4 to 4 thick.
    1 heavy lump, 0 thin webs, 0 abrupt changes.

    heavy lump 1: 4 thick at (7, 5, 3), above the maximum of 3.5
      in the mesh at (-0.25, 2.25, 11.75)
      proposed: from the top, remove 80 cubes for walls of 2, in (5, 4, 4) to (9, 7, 7)
      in the mesh from (-1.5, 1, 12) to (1, 3, 14)

    After: 1,456 cubes in a grid of 16 x 12 x 8, with walls from 2 to 3 thick.
    0 heavy lumps, 0 thin webs, 0 abrupt changes.

    """
  with_tool(() => {
    command = "{hollow_pad} --keep -4,-1,10,-1.5,5,14 --keep 4,5,14,1.25,-1,10"
    expect run_command(command, input: in_tenths(pad)) == CommandResult { stdout: expected }
  })
}

test "a --keep that's malformed or keeps nothing is refused, and nothing is saved" with scenarios {
  typed = part_file.format(shape(Point(8, 8, 8), _ => true))
  (command, input, message): (Text, Text, Text) = each(
    ("{hollow_2_to_5} --keep 0,0,0,7,7", typed, "--keep has to be six numbers"),
    ("{hollow_2_to_5} --keep 0,0,0,7,7,2.5", typed, "has to be whole numbers, for a typed part"),
    ("{hollow_2_to_5} --keep 8,0,0,9,7,7 --keep 0,0,0,7,7,2", typed, "keeps no cube of the part"),
    ("{hollow_pad} --keep 0,0,0,7,7,12.0000001", in_tenths(pad), "--keep has to be six numbers"),
    (
      "{hollow_pad} --keep -4,-1,10,-1.5,5,14 --keep 4,0,10,6,5,14",
      in_tenths(pad),
      "4,0,10,6,5,14",
    ),
  )
  with_tool(() => {
    refused = run_command("{command} --out cored", input: input)
    expect refused.exit_code == 2 and refused.stdout == "" and read_file("cored") is none
    expect refused.stderr.contains("--keep") and refused.stderr.contains(message)
  })
}

test "check and measure don't take --keep" with scenarios {
  command = each("check bracket --min 2 --max 4", "measure bracket")
  with_tool(() => {
    refused = run_command("{command} --keep 0,0,0,7,7,2")
    expect refused.exit_code == 2 and refused.stdout == ""
    expect refused.stderr.contains("unknown option --keep")
  })
}
