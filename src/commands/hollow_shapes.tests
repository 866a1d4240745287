// Which shapes have `hollow` withdraw or reshape a pocket: lips, ribs, webs and steps.
import server/scenarios { CommandResult, run_command }
import ../bodies { box_mesh, in_tenths }
import ../grid { Point }
import ../main { no_trouble, run_on, with_tool }

const hollow_6_to_12 = "hollow - --min 6 --max 12 --from top --slices 0"

test "hollow leaves no thin lip beside a step that's two cubes deep" with scenarios {
  summary = "7,492 cubes in a grid of 20 x 20 x 20, with walls from 7 to 8.66 thick.\n"
  with_tool(() => {
    found = run_on("{hollow_6_to_12} --out cored", Point(20, 20, 20), cube => {
      cube.x < 19 or cube.z < 18
    })

    expect found.exit_code == 0
    expect found.stdout.contains("for walls of 6 leaves a new wall 5 thick")
    expect found.stdout.contains("for walls of 7, in (7, 7, 7) to (12, 12, 19)")
    expect run_command("check cored --min 6 --max 12 --slices 0")
      == CommandResult { stdout: summary + no_trouble }
  })
}

test "hollow names the thin lip that a pocket from the front would leave" with scenarios {
  expected = """
    Before: 2,158 cubes in a grid of 14 x 12 x 13, with walls from 12 to 12 thick.
    1 heavy lump, 0 thin webs, 0 abrupt changes.

    heavy lump 1: 12 thick at (6, 5, 6), above the maximum of 8
      withdrawn: removing 240 cubes for walls of 4 leaves a new wall 3 thick at (11, 10, 5)
      proposed: from the front, remove 84 cubes for walls of 5, in (5, 5, 5) to (8, 11, 7)

    After: 2,074 cubes in a grid of 14 x 12 x 13, with walls from 4 to 6 thick.
    0 heavy lumps, 0 thin webs, 0 abrupt changes.

    """
  with_tool(() => {
    command = "hollow - --min 4 --max 8 --from front --slices 0"
    expect run_on(command, Point(14, 12, 13), cube => cube.x < 13 or cube.y < 10)
      == CommandResult { stdout: expected }
  })
}

test "a lip that's one cube high is a bump, and withdraws nothing" with scenarios {
  expected = """
    Before: 7,980 cubes in a grid of 20 x 20 x 20, with walls from 20 to 20 thick.
    1 heavy lump, 0 thin webs, 0 abrupt changes.

    heavy lump 1: 20 thick at (9, 9, 9), above the maximum of 12
      proposed: from the top, remove 896 cubes for walls of 6, in (6, 6, 6) to (13, 13, 19)

    After: 7,084 cubes in a grid of 20 x 20 x 20, with walls from 6 to 7 thick.
    0 heavy lumps, 0 thin webs, 0 abrupt changes.

    """
  with_tool(() => {
    expect run_on(hollow_6_to_12, Point(20, 20, 20), cube => cube.x < 19 or cube.z < 19)
      == CommandResult { stdout: expected }
  })
}

test "hollow withdraws a pocket that leaves a thin rib over a groove" with scenarios {
  set_time_limit(5m)
  with_tool(() => {
    found = run_on("hollow - --min 12 --max 17 --from top --slices 0", Point(72, 40, 18), cube => {
      not (35 <= cube.x <= 37 and cube.z <= 2)
    })

    expect found.exit_code == 1
    for (wall, rib) in [(12, 5), (13, 7)] {
      expect found.stdout.contains("for walls of {wall} leaves a new wall {rib} thick")
    }
  })
}

test "hollow names the thin rib that a kept box would leave" with scenarios {
  expected = """
    Before: 7,000 cubes in a grid of 25 x 20 x 14, with walls from 14 to 14 thick.
    1 heavy lump, 0 thin webs, 0 abrupt changes.

    heavy lump 1: 14 thick at (12, 9, 6), above the maximum of 12
      withdrawn: removing 752 cubes for walls of 6 leaves a new wall 5 thick at (12, 6, 7)
      proposed: from the top, remove 432 cubes for walls of 7, in (7, 7, 7) to (17, 12, 13)

    After: 6,568 cubes in a grid of 25 x 20 x 14, with walls from 7 to 8.66 thick.
    0 heavy lumps, 0 thin webs, 0 abrupt changes.

    """
  with_tool(() => {
    command = "hollow - --min 6 --max 12 --from top --slices 0 --keep 10,0,0,14,19,7"
    expect run_on(command, Point(25, 20, 14), _ => true) == CommandResult { stdout: expected }
  })
}

test "a sleeve's rounded side is no rib" with scenarios {
  set_time_limit(5m)
  expected = """
    Before: 110,880 cubes in a grid of 71 x 71 x 22, with walls from 22 to 22 thick.
    1 heavy lump, 0 thin webs, 0 abrupt changes.

    heavy lump 1: 22 thick at (35, 24, 10), above the maximum of 21
      in the mesh at (35.5, 46.5, 10.5)
      proposed: from the top, remove 3,792 cubes for walls of 16, in (16, 16, 16) to (54, 54, 21)
      in the mesh from (16, 16, 16) to (55, 55, 22)

    After: 107,088 cubes in a grid of 71 x 71 x 22, with walls from 16.55 to 20 thick.
    0 heavy lumps, 0 thin webs, 0 abrupt changes.

    """
  bored = box_mesh(Point(0, 0, 0), Point(350, 710, 220))
    + box_mesh(Point(360, 0, 0), Point(710, 710, 220))
    + box_mesh(Point(350, 0, 0), Point(360, 350, 220))
    + box_mesh(Point(350, 360, 0), Point(360, 710, 220))
  with_tool(() => {
    command = "hollow - --min 15.5 --max 21 --cube 1 --from top --slices 0"
    expect run_command(command, input: in_tenths(bored)) == CommandResult { stdout: expected }
  })
}

test "hollow withdraws a pocket that leaves a thin web on a diagonal" with scenarios {
  (most, exit_code) = each((10, 0), (8, 1))
  with_tool(() => {
    command = "hollow - --min 5 --max {most} --from top --slices 0"
    found = run_on(command, Point(48, 48, 16), cube => {
      not [(12, 12), (23, 20)].any(((x, y)) => 0 <= cube.x - x < 2 and 0 <= cube.y - y < 2)
    })

    expect found.stdout.contains("for walls of 5 leaves a new wall 2.24 thick")
    expect found.stdout.contains("for walls of 6, in") and found.exit_code == exit_code
  })
}

test "hollow withdraws a pocket where kept boxes overlap by a corner, or meet by an edge"
    with scenarios {
  (second, web) = each(("9,9,0,13,13,9", "1.41"), ("10,10,0,14,14,9", "0"))
  with_tool(() => {
    command = "hollow - --min 3 --max 7 --from top --slices 0 --keep 5,5,0,9,9,9 --keep {second}"
    found = run_on(command, Point(20, 20, 10), _ => true)
    expect found.stdout.contains("for walls of 3 leaves a new wall {web} thick")
    expect found.exit_code == 1
  })
}

test "hollow names the thin web between two kept boxes, for each wall that it tries"
    with scenarios {
  expected = """
    Before: 1,372 cubes in a grid of 14 x 14 x 7, with walls from 7 to 7 thick.
    1 heavy lump, 0 thin webs, 0 abrupt changes.

    heavy lump 1: 7 thick at (6, 6, 3), above the maximum of 4
      withdrawn: removing 96 cubes for walls of 3 leaves a new wall 1.41 thick at (7, 6, 3)
      withdrawn: removing 36 cubes for walls of 4 leaves a new wall 1.41 thick at (7, 6, 4)
      withdrawn: removing 8 cubes for walls of 5 leaves a new wall 1.41 thick at (7, 6, 5)
      no hollow from the top: all were withdrawn

    After: 1,372 cubes in a grid of 14 x 14 x 7, with walls from 7 to 7 thick.
    1 heavy lump, 0 thin webs, 0 abrupt changes.

    """
  with_tool(() => {
    command =
      "hollow - --min 3 --max 4 --from top --slices 0 --keep 0,0,0,7,7,6 --keep 7,7,0,13,13,6"
    expect run_on(command, Point(14, 14, 7), _ => true)
      == CommandResult { exit_code: 1, stdout: expected }
  })
}

test "hollow leaves a full wall under a step" with scenarios {
  expected = """
    Before: 3,168 cubes in a grid of 24 x 12 x 12, with walls from 10 to 12 thick.
    1 heavy lump, 0 thin webs, 0 abrupt changes.
    In the slices: . air, # sound, H heavy, t thin, ! abrupt, o hollowed out.

    heavy lump 1: 12 thick at (8, 5, 5), above the maximum of 6
      proposed: from the top, remove 702 cubes for walls of 3, in (3, 3, 3) to (20, 8, 11)

      z = 7, x from 0 to 23          y = 5, x from 0 to 23          x = 12, y from 0 to 11
       y 012345678901234567890123     z 012345678901234567890123     z 012345678901
       0 ########################    11 ###oooooo###............    11 ............
       1 ########################    10 ###oooooo###............    10 ............
       2 ########################     9 ###oooooo###ooooooooo###     9 ###oooooo###
       3 ###oooooo###ooooooooo###     8 ###oooooo###ooooooooo###     8 ###oooooo###
       4 ###oooooo###ooooooooo###     7 ###oooooo###ooooooooo###     7 ###oooooo###
       5 ###oooooo###ooooooooo###     6 ###oooooo###ooooooooo###     6 ###oooooo###
       6 ###oooooo###ooooooooo###     5 ###oooooo###ooooooooo###     5 ###oooooo###
       7 ###oooooo###ooooooooo###     4 ###oooooo###ooooooooo###     4 ###oooooo###
       8 ###oooooo###ooooooooo###     3 ###oooooo###ooooooooo###     3 ###oooooo###
       9 ########################     2 ########################     2 ############
      10 ########################     1 ########################     1 ############
      11 ########################     0 ########################     0 ############

    After: 2,466 cubes in a grid of 24 x 12 x 12, with walls from 3 to 4 thick.
    0 heavy lumps, 0 thin webs, 0 abrupt changes.

    """
  with_tool(() => {
    command = "hollow - --min 3 --max 6 --from top --slices 1"
    expect run_on(command, Point(24, 12, 12), cube => cube.x < 12 or cube.z < 10)
      == CommandResult { stdout: expected }
  })
}

test "a small step doesn't rule out a hollow" with scenarios {
  set_time_limit(5m)
  with_tool(() => {
    found = run_on(hollow_6_to_12, Point(80, 60, 40), cube => cube.x < 40 or cube.z < 38)
    expect found.exit_code == 0 and not found.stdout.contains("withdrawn")
    expect found.stdout.contains("for walls of 6, in (6, 6, 6) to (73, 53, 39)")
  })
}
