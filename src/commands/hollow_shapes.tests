// Which shapes have `hollow` withdraw or reshape a pocket: lips, ribs, webs and steps.
import server/scenarios { CommandResult, run_command }
import ../bodies { box_mesh, in_tenths }
import ../grid { Point }
import ../main { no_trouble, run_on, with_tool }

const hollow_6_to_12 = "hollow - --min 6 --max 12 --from top --slices 0"

test "hollow leaves no thin lip beside a step that's two cubes deep" with scenarios {
  summary = "7,492 cubes in a grid of 20 x 20 x 20, with walls from 7 to 8.66 thick.\n"
  with_tool(() => {
    found = run_on("{hollow_6_to_12} --out cored", Point(20, 20, 20), cube => {
      cube.x < 19 or cube.z < 18
    })

    expect found.exit_code == 0
    expect found.stdout.contains("for walls of 6 leaves a new wall 5 thick")
    expect found.stdout.contains("for walls of 7, in (7, 7, 7) to (12, 12, 19)")
    expect run_command("check cored --min 6 --max 12 --slices 0")
      == CommandResult { stdout: summary + no_trouble }
  })
}

test "a lip that's one cube high is a bump, and withdraws nothing" with scenarios {
  expected = """
    Before: 7,980 cubes in a grid of 20 x 20 x 20, with walls from 20 to 20 thick.
    1 heavy lump, 0 thin webs, 0 abrupt changes.

    heavy lump 1: 20 thick at (9, 9, 9), above the maximum of 12
      proposed: from the top, remove 896 cubes for walls of 6, in (6, 6, 6) to (13, 13, 19)

    After: 7,084 cubes in a grid of 20 x 20 x 20, with walls from 6 to 7 thick.
    0 heavy lumps, 0 thin webs, 0 abrupt changes.

    """
  with_tool(() => {
    expect run_on(hollow_6_to_12, Point(20, 20, 20), cube => cube.x < 19 or cube.z < 19)
      == CommandResult { stdout: expected }
  })
}

test "hollow withdraws a pocket that leaves a thin rib over a groove" with scenarios {
  set_time_limit(5m)
  with_tool(() => {
    found = run_on("hollow - --min 12 --max 17 --from top --slices 0", Point(72, 40, 18), cube => {
      not (35 <= cube.x <= 37 and cube.z <= 2)
    })

    expect found.exit_code == 1
    for (wall, rib) in [(12, 5), (13, 7)] {
      expect found.stdout.contains("for walls of {wall} leaves a new wall {rib} thick")
    }
  })
}

test "a sleeve's rounded side is no rib" with scenarios {
  set_time_limit(5m)
  expected = """
    Before: 110,880 cubes in a grid of 71 x 71 x 22, with walls from 22 to 22 thick.
    1 heavy lump, 0 thin webs, 0 abrupt changes.

    heavy lump 1: 22 thick at (35, 24, 10), above the maximum of 21
      in the mesh at (35.5, 46.5, 10.5)
      proposed: from the top, remove 3,792 cubes for walls of 16, in (16, 16, 16) to (54, 54, 21)
      in the mesh from (16, 16, 16) to (55, 55, 22)

    After: 107,088 cubes in a grid of 71 x 71 x 22, with walls from 16.55 to 20 thick.
    0 heavy lumps, 0 thin webs, 0 abrupt changes.

    """
  bored = box_mesh(Point(0, 0, 0), Point(350, 710, 220))
    + box_mesh(Point(360, 0, 0), Point(710, 710, 220))
    + box_mesh(Point(350, 0, 0), Point(360, 350, 220))
    + box_mesh(Point(350, 360, 0), Point(360, 710, 220))
  with_tool(() => {
    command = "hollow - --min 15.5 --max 21 --cube 1 --from top --slices 0"
    expect run_command(command, input: in_tenths(bored)) == CommandResult { stdout: expected }
  })
}

test "hollow withdraws a pocket that leaves a thin web on a diagonal" with scenarios {
  (most, exit_code) = each((10, 0), (8, 1))
  with_tool(() => {
    command = "hollow - --min 5 --max {most} --from top --slices 0"
    found = run_on(command, Point(48, 48, 16), cube => {
      not [(12, 12), (23, 20)].any(((x, y)) => 0 <= cube.x - x < 2 and 0 <= cube.y - y < 2)
    })

    expect found.stdout.contains("for walls of 5 leaves a new wall 2.24 thick")
    expect found.stdout.contains("for walls of 6, in") and found.exit_code == exit_code
  })
}

test "hollow withdraws a pocket where kept boxes overlap by a corner, or meet by an edge"
    with scenarios {
  (second, web) = each(("9,9,0,13,13,9", "1.41"), ("10,10,0,14,14,9", "0"))
  with_tool(() => {
    command = "hollow - --min 3 --max 7 --from top --slices 0 --keep 5,5,0,9,9,9 --keep {second}"
    found = run_on(command, Point(20, 20, 10), _ => true)
    expect found.stdout.contains("for walls of 3 leaves a new wall {web} thick")
    expect found.exit_code == 1
  })
}

test "a small step doesn't rule out a hollow" with scenarios {
  set_time_limit(5m)
  with_tool(() => {
    found = run_on(hollow_6_to_12, Point(80, 60, 40), cube => cube.x < 40 or cube.z < 38)
    expect found.exit_code == 0 and not found.stdout.contains("withdrawn")
    expect found.stdout.contains("for walls of 6, in (6, 6, 6) to (73, 53, 39)")
  })
}
