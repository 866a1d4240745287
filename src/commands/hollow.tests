// What `hollow` reports and saves for a typed part, and its exit code.
import server/scenarios { CommandResult, check_all_or_nothing, read_file, run_command }
import ../grid { Point }
import ../main { bracket, hollow_bracket, hollowed, leading_count, refusal, run_on, with_tool }
import ../model
import ../part_file
import ../shapes { carved }
import ../sides { Side }

type Wall = Int where 1 <= it <= 4
type Maximum = Int where 2 <= it <= 6

test "hollow reports what it withdrew and what stands, and saves the hollowed part" with scenarios {
  with_tool(() => {
    expect run_command("{hollow_bracket} --wall 1 --out cored")
      == CommandResult { stdout: hollowed }
    rechecked = run_command("check cored --min 2 --max 4").stdout.lines()
    expect hollowed.ends_with("After: {rechecked[0]}\n{rechecked[1]}\n")
    expect read_file("bracket") == bracket
  })
}

test "hollow draws a pocket from the left, after withdrawing a wider one" with scenarios {
  expected = """
    Before: 504 cubes in a grid of 9 x 8 x 7, with walls from 7 to 7 thick.
    1 heavy lump, 0 thin webs, 0 abrupt changes.
    In the slices: . air, # sound, H heavy, t thin, ! abrupt, o hollowed out.

    heavy lump 1: 7 thick at (4, 3, 3), above the maximum of 4
      withdrawn: removing 240 cubes for walls of 1 leaves a new wall 1 thick at (0, 0, 0)
      proposed: from the left, remove 84 cubes for walls of 2, in (0, 2, 2) to (6, 5, 4)

      z = 3, x from 0 to 8    y = 3, x from 0 to 8    x = 3, y from 0 to 7
      y 012345678             z 012345678             z 01234567
      0 #########             6 #########             6 ########
      1 #########             5 #########             5 ########
      2 ooooooo##             4 ooooooo##             4 ##oooo##
      3 ooooooo##             3 ooooooo##             3 ##oooo##
      4 ooooooo##             2 ooooooo##             2 ##oooo##
      5 ooooooo##             1 #########             1 ########
      6 #########             0 #########             0 ########
      7 #########

    After: 420 cubes in a grid of 9 x 8 x 7, with walls from 2 to 2 thick.
    0 heavy lumps, 0 thin webs, 0 abrupt changes.

    """
  with_tool(() => {
    command = "hollow - --min 2 --max 4 --wall 1 --from left"
    expect run_on(command, Point(9, 8, 7), _ => true) == CommandResult { stdout: expected }
  })
}

test "the wall to leave starts at the minimum, rounded up to whole cubes" with scenarios {
  with_tool(() => {
    printed = run_command("hollow bracket --cube 0.5 --min 0.8 --max 2 --from top").stdout
    expect printed.contains(
      "from the top, remove 96 cubes for walls of 1, in (3, 3, 2) to (6, 6, 7)"
    )
    expect not printed.contains("withdrawn")
  })
}

test "a part with no lumps needs no hollow" with scenarios {
  with_tool(() => {
    expect run_command("hollow pair --min 1 --max 1 --from left --out same").exit_code == 0
    expect read_file("same") == "; z = 0\n#.\n\n; z = 1\n.#\n"
  })
}

test "hollow judges a ridge that's one cube proud by its wall" with scenarios {
  with_tool(() => {
    lines = run_on("hollow - --min 3 --max 6 --from bottom --slices 0", Point(9, 9, 10), cube => {
      cube.z < 9 or cube.x == 4
    }).stdout.lines()

    expect lines[1] == "1 heavy lump, 0 thin webs, 0 abrupt changes."
    expect lines.last() == "0 heavy lumps, 0 thin webs, 0 abrupt changes."
  })
}

test "hollow counts a cube once, even if two stretches of core lie behind it" with scenarios {
  // The pit breaks the core of the lines near it into an upper stretch and a lower one.
  command = "hollow - --min 1 --max 2 --wall 2 --from top --slices 0"
  with_tool(() => {
    printed = run_on(command, Point(6, 8, 7), cube => cube != Point(5, 7, 4)).stdout
    expect printed.contains("Before: 335 cubes") and printed.contains("After: 295 cubes")
    expect printed.contains("remove 40 cubes")
  })
}

test "hollow says why a lump is left solid, and exits with 1" with scenarios {
  (wall, reason) = each((4, "no room, or no straight way in"), (3, "all were withdrawn"))
  with_tool(() => {
    left = run_command("hollow bracket --min 4 --max 4 --from top --wall {wall}")
    expect left.exit_code == 1
    expect left.stdout.contains("  no hollow from the top: {reason}\n\nAfter: 784 cubes")
  })
}

test "a lump can't be hollowed from the back through a wall that stands there" with scenarios {
  expected = """
    Before: 455 cubes in a grid of 7 x 10 x 7, with walls from 2 to 7 thick.
    1 heavy lump, 0 thin webs, 0 abrupt changes.

    heavy lump 1: 7 thick at (3, 6, 3), above the maximum of 4
      no hollow from the back: no room, or no straight way in

    After: 455 cubes in a grid of 7 x 10 x 7, with walls from 2 to 7 thick.
    1 heavy lump, 0 thin webs, 0 abrupt changes.

    """
  with_tool(() => {
    command = "hollow - --min 2 --max 4 --ratio 9 --from back"
    expect run_on(command, Point(7, 10, 7), cube => cube.y != 2 or cube.z < 2)
      == CommandResult { exit_code: 1, stdout: expected }
  })
}

test "hollow exits with 1 if a lump is hollowed, but is still heavy" with scenarios {
  expected = """
    Before: 1,728 cubes in a grid of 12 x 12 x 12, with walls from 12 to 12 thick.
    1 heavy lump, 0 thin webs, 0 abrupt changes.

    heavy lump 1: 12 thick at (5, 5, 5), above the maximum of 3
      proposed: from the top, remove 128 cubes for walls of 4, in (4, 4, 4) to (7, 7, 11)

    After: 1,600 cubes in a grid of 12 x 12 x 12, with walls from 4 to 5 thick.
    1 heavy lump, 0 thin webs, 0 abrupt changes.

    """
  with_tool(() => {
    command = "hollow - --min 2 --max 3 --wall 4 --from top --slices 0 --out cored"
    expect run_on(command, Point(12, 12, 12), _ => true)
      == CommandResult { exit_code: 1, stdout: expected }
    expect read_file("cored")?.count("#") == 1600
  })
}

test "hollow exits with 1 just if measure shows a heavy cube in what it saved" (
  seed: u64,
  side: Side,
  wall: Wall,
  most: Maximum,
) with scenarios {
  part = part_file.format(carved(seed, 12, shortest: 7))
  if not part.has('#') { return }
  with_tool(() => {
    command = "hollow - --min 2 --max {most} --wall {wall} --from {side.name} --out cored"
    found = run_command(command, input: part)
    walls =
      run_command("measure cored").stdout.lines().filter_map(row => row.cut_last(',').1?.to_int())
    expect not walls.is_empty()
    expect found.exit_code == if walls.any(squared => squared > most * most) { 1 } else { 0 }
  })
}

test "hollow saves the part less the cubes that it reports" (seed: u64, side: Side) with scenarios {
  solid = carved(seed, 12, shortest: 7)
  if not solid.cells.has(true) { return }
  with_tool(() => {
    found = run_command(
      "hollow - --min 2 --max 3 --wall 1 --from {side.name} --out cored",
      input: part_file.format(solid),
    )
    cored = part_file.parse(read_file("cored") else panic("nothing was saved")) catch e {
      panic("{e}")
    }

    expect cored.size == solid.size
    var removed = 0
    for index, is_left in cored.cells {
      expect solid.cells[index] or not is_left
      if is_left or not solid.cells[index] { continue }
      removed += 1
      outer = side.advance(solid.point(index), -1)
      expect not model.is_filled(cored, outer)
    }

    counts = found.stdout.lines()
      .filter_map(line => line.cut_text("{side.name}, remove ").1.map(rest => leading_count(rest)))
    expect counts.sum() == removed
  })
}

test "--out can't name the original part" with scenarios {
  with_tool(() => {
    expect run_command("{hollow_bracket} --out ./bracket")
      == refusal("--out would overwrite the original part")
    expect read_file("bracket") == bracket
  })
}

test "the hollowed part is saved whole or not at all" with scenarios {
  name = each("cored", "cored.stl")
  with_tool(() => check_all_or_nothing("hollow pair --min 1 --max 1 --from top --out {name}"))
}
