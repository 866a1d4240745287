// These tests run the real main on a simulated machine.
import server/scenarios { CommandResult, run_command }

const bracket: Str = embed "../samples/bracket.txt"
const checked: Str = embed "../test/golden/check.txt"

fn with_tool(scene: fn()) {
  scenarios.run(
    main,
    autostart: false,
    files: [("bracket", bracket), ("pair", "#.\n\n.#\n")],
    scene,
  )
}

test "measure lists the cubes of a file or of standard input" with scenarios {
  listing = CommandResult {
    stdout: "x,y,z,depth_squared,ball_squared,wall_squared\n0,0,0,1,1,1\n1,0,1,1,1,1\n",
  }

  with_tool(() => {
    expect run_command("measure pair") == listing
    expect run_command("measure -", input: "#.\n\n.#\n") == listing
  })
}

test "measure tells a corner's depth, ball and wall apart" with scenarios {
  block = ("###\n".repeat(3) + "\n").repeat(3)
  with_tool(() => {
    expect run_command("measure -", input: block).stdout.contains("\n2,0,0,1,4,9\n")
  })
}

fn refusal(message: Str) -> CommandResult {
  CommandResult { exit_code: 2, stderr: "walls: {message}\n" }
}

test "a part that can't be read is refused" with scenarios {
  with_tool(() => {
    expect run_command("measure lost") == refusal("\"lost\": no such file or folder")
    expect run_command("measure -", input: "#?") == refusal("line 1, column 2: expected # or .")
    expect run_command("measure -", input: "#\n##")
      == refusal("line 2: this row's length is 2, but the first row's is 1")
    expect run_command("measure -", input: "#\n\n#\n#")
      == refusal("line 3: this layer's row count is 2, but the first layer's is 1")
    expect run_command("measure -", input: ".") == refusal("the part has no filled cubes")
  })
}

test "check lists each kind of trouble, and exits with 1" with scenarios {
  with_tool(() => {
    expect run_command("check bracket --min 2 --max 4")
      == CommandResult { exit_code: 1, stdout: checked }
  })
}

test "check passes a part that's exactly at its limits, in the cube's unit" with scenarios {
  expected = """
    784 cubes in a grid of 22 x 10 x 8, with walls from 0.1 to 0.8 thick.
    0 heavy lumps, 0 thin webs, 0 abrupt changes.

    """
  with_tool(() => {
    expect run_command("check bracket --cube 0.1 --min 0.1 --max 0.8 --ratio 4")
      == CommandResult { stdout: expected }
  })
}

test "limits that make no sense are refused" with scenarios {
  (options, message) = each(
    ("--min 3 --max 2", "--min is above --max"),
    ("--min 0 --max 2", "has to be more than 0"),
    ("--min 1 --max 2 --cube 0", "has to be more than 0"),
    ("--min 1 --max 2 --ratio 0.5", "has to be at least 1"),
    ("--min 1", "--max is needed"),
  )
  with_tool(() => {
    refused = run_command("check bracket {options}")
    expect refused.exit_code == 2 and refused.stdout == "" and refused.stderr.contains(message)
  })
}

test "--slices limits the pictures, but every spot is still listed" with scenarios {
  count = each(0, 1, 2)
  with_tool(() => {
    printed = run_command("check - --min 2 --max 4 --slices {count}", input: "#.#.#").stdout
    expect printed.count("below the minimum") == 3 and printed.count("z = 0") == count
  })
}
