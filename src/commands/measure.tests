// What `measure` prints for a typed part.
import server/scenarios { CommandResult, run_command }
import ../grid { Point }
import ../main { run_on, with_tool }

test "measure lists the cubes of a file or of standard input" with scenarios {
  listing = CommandResult {
    stdout: "x,y,z,depth_squared,ball_squared,wall_squared\n0,0,0,1,1,1\n1,0,1,1,1,1\n",
  }

  with_tool(() => {
    expect run_command("measure pair") == listing
    expect run_command("measure -", input: "#.\n\n.#\n") == listing
  })
}

test "measure tells a corner's depth, ball and wall apart" with scenarios {
  block = ("###\n".repeat(3) + "\n").repeat(3)
  with_tool(() => {
    expect run_command("measure -", input: block).stdout.contains("\n2,0,0,1,4,9\n")
  })
}

test "measure gives a bump its wall, and leaves its depth and its ball" with scenarios {
  expected = """
    x,y,z,depth_squared,ball_squared,wall_squared
    0,0,0,1,4,9 1,0,0,1,9,9 2,0,0,1,4,9
    0,1,0,1,9,9 1,1,0,1,9,9 2,1,0,1,9,9
    0,2,0,1,4,9 1,2,0,1,9,9 2,2,0,1,4,9
    0,0,1,1,9,9 1,0,1,1,9,9 2,0,1,1,9,9
    0,1,1,1,9,9 1,1,1,9,9,9 2,1,1,1,9,9
    0,2,1,1,9,9 1,2,1,1,9,9 2,2,1,1,9,9
    0,0,2,1,4,9 1,0,2,1,9,9 2,0,2,1,4,9
    0,1,2,1,9,9 1,1,2,2,9,9 2,1,2,1,9,9
    0,2,2,1,4,9 1,2,2,1,9,9 2,2,2,1,4,9
    1,1,3,1,1,9

    """
  with_tool(() => {
    expect run_on("measure -", Point(3, 3, 4), cube => cube.z < 3 or cube == Point(1, 1, 3))
      == CommandResult { stdout: expected.replace(" ", "\n") }
  })
}
