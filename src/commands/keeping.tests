// What `--keep` does, in a typed part and in a mesh.
import server/scenarios { CommandResult, read_file, run_command }
import ../bodies { box_mesh, in_tenths }
import ../grid { Point }
import ../main { run_on, with_tool }
import ../part_file
import ../shapes { shape }

const hollow_2_to_5 = "hollow - --min 2 --max 5 --from top"
const hollow_pad = "hollow - --min 1.5 --max 3.5 --cube 0.5 --from top --slices 0"
const pad = box_mesh(Point(-40, -10, 100), Point(40, 50, 140))

test "hollow leaves the cubes in a --keep box, and saves the part that's left" with scenarios {
  expected = """
    Before: 512 cubes in a grid of 8 x 8 x 8, with walls from 8 to 8 thick.
    1 heavy lump, 0 thin webs, 0 abrupt changes.

    heavy lump 1: 8 thick at (3, 3, 3), above the maximum of 5
      proposed: from the top, remove 80 cubes for walls of 2, in (2, 2, 3) to (5, 5, 7)

    After: 432 cubes in a grid of 8 x 8 x 8, with walls from 2 to 3 thick.
    0 heavy lumps, 0 thin webs, 0 abrupt changes.

    """
  size = Point(8, 8, 8)
  left = shape(size, cube => not (2 <= cube.x <= 5 and 2 <= cube.y <= 5 and cube.z >= 3))
  with_tool(() => {
    expect run_on("{hollow_2_to_5} --slices 0 --keep 0,0,0,7,7,2 --out cored", size, _ => true)
      == CommandResult { stdout: expected }
    expect read_file("cored") == part_file.format(left)
  })
}

test "a pocket that's cut in two is one proposal" with scenarios {
  expected = """
    Before: 686 cubes in a grid of 14 x 7 x 7, with walls from 7 to 7 thick.
    1 heavy lump, 0 thin webs, 0 abrupt changes.

    heavy lump 1: 7 thick at (6, 3, 3), above the maximum of 4
      proposed: from the top, remove 120 cubes for walls of 2, in (2, 2, 2) to (11, 4, 6)

    After: 566 cubes in a grid of 14 x 7 x 7, with walls from 2 to 2.45 thick.
    0 heavy lumps, 0 thin webs, 0 abrupt changes.

    """
  with_tool(() => {
    command = "hollow - --min 2 --max 4 --from top --slices 0 --keep 7,-3,20,6,9,-1"
    expect run_on(command, Point(14, 7, 7), _ => true) == CommandResult { stdout: expected }
  })
}

test "hollow says which lump --keep leaves no room in" with scenarios {
  expected = """
    Before: 492 cubes in a grid of 17 x 6 x 6, with walls from 2 to 6 thick.
    2 heavy lumps, 0 thin webs, 2 abrupt changes.

    heavy lump 1: 6 thick at (2, 2, 2), above the maximum of 4
      proposed: from the bottom, remove 16 cubes for walls of 2, in (2, 2, 0) to (3, 3, 3)

    heavy lump 2: 6 thick at (13, 2, 2), above the maximum of 4
      no hollow from the bottom: --keep leaves no room

    After: 476 cubes in a grid of 17 x 6 x 6, with walls from 2 to 6 thick.
    1 heavy lump, 0 thin webs, 1 abrupt change.

    """
  with_tool(() => {
    command = "hollow - --min 2 --max 4 --from bottom --slices 0 --keep 11,0,0,16,5,5"
    expect run_on(command, Point(17, 6, 6), cube => cube.z < 2 or not (6 <= cube.x < 11))
      == CommandResult { exit_code: 1, stdout: expected }
  })
}

test "--keep leaves no room for a hollow under a kept face" with scenarios {
  with_tool(() => {
    found = run_on("{hollow_2_to_5} --keep 0,0,7,7,7,7", Point(8, 8, 8), _ => true)
    expect found.exit_code == 1
    expect found.stdout.contains("\n  no hollow from the top: --keep leaves no room\n\nAfter: 512")
  })
}

test "the report counts and draws the plastic under a kept seat as left" with scenarios {
  with_tool(() => {
    printed = run_on("{hollow_2_to_5} --keep 2,2,5,3,5,5", Point(8, 8, 8), _ => true).stdout
    expect printed.contains("remove 64 cubes for walls of 2, in (2, 2, 2) to (5, 5, 7)")
    for row in ["6 ##oooo##", "5 ####oo##", "2 ####oo##", "1 ########"] {
      expect printed.contains(row)
    }
  })
}

test "in a mesh, a box keeps a cube that it reaches a millionth into" with scenarios {
  expected = """
    Before: 1,536 cubes in a grid of 16 x 12 x 8, with walls from 4 to 4 thick.
    1 heavy lump, 0 thin webs, 0 abrupt changes.

    heavy lump 1: 4 thick at (7, 5, 3), above the maximum of 3.5
      in the mesh at (-0.25, 2.25, 11.75)
      proposed: from the top, remove 96 cubes for walls of 2, in (4, 5, 4) to (11, 7, 7)
      in the mesh from (-2, 1, 12) to (2, 2.5, 14)

    After: 1,440 cubes in a grid of 16 x 12 x 8, with walls from 2 to 2.5 thick.
    0 heavy lumps, 0 thin webs, 0 abrupt changes.

    """
  with_tool(() => {
    expect run_command("{hollow_pad} --keep -9,2.999999,0,9,9,20", input: in_tenths(pad))
      == CommandResult { stdout: expected }
  })
}

test "--keep may be repeated, and keeps no cube that it only touches" with scenarios {
  expected = """
    Before: 1,536 cubes in a grid of 16 x 12 x 8, with walls from 4 to 4 thick.
    1 heavy lump, 0 thin webs, 0 abrupt changes.

    heavy lump 1: 4 thick at (7, 5, 3), above the maximum of 3.5
      in the mesh at (-0.25, 2.25, 11.75)
      proposed: from the top, remove 80 cubes for walls of 2, in (5, 4, 4) to (9, 7, 7)
      in the mesh from (-1.5, 1, 12) to (1, 3, 14)

    After: 1,456 cubes in a grid of 16 x 12 x 8, with walls from 2 to 3 thick.
    0 heavy lumps, 0 thin webs, 0 abrupt changes.

    """
  with_tool(() => {
    command = "{hollow_pad} --keep -4,-1,10,-1.5,5,14 --keep 4,5,14,1.25,-1,10"
    expect run_command(command, input: in_tenths(pad)) == CommandResult { stdout: expected }
  })
}

test "a --keep that's malformed or keeps nothing is refused, and nothing is saved" with scenarios {
  typed = part_file.format(shape(Point(8, 8, 8), _ => true))
  (command, input, message): (Text, Text, Text) = each(
    ("{hollow_2_to_5} --keep 0,0,0,7,7", typed, "--keep has to be six numbers"),
    ("{hollow_2_to_5} --keep 0,0,0,7,7,2.5", typed, "has to be whole numbers, for a typed part"),
    ("{hollow_2_to_5} --keep 8,0,0,9,7,7 --keep 0,0,0,7,7,2", typed, "keeps no cube of the part"),
    ("{hollow_pad} --keep 0,0,0,7,7,12.0000001", in_tenths(pad), "--keep has to be six numbers"),
    (
      "{hollow_pad} --keep -4,-1,10,-1.5,5,14 --keep 4,0,10,6,5,14",
      in_tenths(pad),
      "4,0,10,6,5,14",
    ),
  )
  with_tool(() => {
    refused = run_command("{command} --out cored", input: input)
    expect refused.exit_code == 2 and refused.stdout == "" and read_file("cored") is none
    expect refused.stderr.contains("--keep") and refused.stderr.contains(message)
  })
}

test "check and measure don't take --keep" with scenarios {
  command = each("check bracket --min 2 --max 4", "measure bracket")
  with_tool(() => {
    refused = run_command("{command} --keep 0,0,0,7,7,2")
    expect refused.exit_code == 2 and refused.stdout == ""
    expect refused.stderr.contains("unknown option --keep")
  })
}
