// These tests run the real main on a simulated machine.
import server/scenarios { CommandResult, check_all_or_nothing, read_file, run_command }

const bracket: Str = embed "../samples/bracket.txt"
const checked: Str = embed "../test/golden/check.txt"
const hollowed: Str = embed "../test/golden/hollow.txt"

fn with_tool(scene: fn()) {
  scenarios.run(
    main,
    autostart: false,
    files: [("bracket", bracket), ("pair", "#.\n\n.#\n")],
    scene,
  )
}

test "measure lists the cubes of a file or of standard input" with scenarios {
  listing = CommandResult {
    stdout: "x,y,z,depth_squared,ball_squared,wall_squared\n0,0,0,1,1,1\n1,0,1,1,1,1\n",
  }

  with_tool(() => {
    expect run_command("measure pair") == listing
    expect run_command("measure -", input: "#.\n\n.#\n") == listing
  })
}

test "measure tells a corner's depth, ball and wall apart" with scenarios {
  block = ("###\n".repeat(3) + "\n").repeat(3)
  with_tool(() => {
    expect run_command("measure -", input: block).stdout.contains("\n2,0,0,1,4,9\n")
  })
}

fn refusal(message: Str) -> CommandResult {
  CommandResult { exit_code: 2, stderr: "walls: {message}\n" }
}

test "a part that can't be read is refused" with scenarios {
  with_tool(() => {
    expect run_command("measure lost") == refusal("\"lost\": no such file or folder")
    expect run_command("measure -", input: "#?") == refusal("line 1, column 2: expected # or .")
    expect run_command("measure -", input: "#\n##")
      == refusal("line 2: this row's length is 2, but the first row's is 1")
    expect run_command("measure -", input: "#\n\n#\n#")
      == refusal("line 3: this layer's row count is 2, but the first layer's is 1")
    expect run_command("measure -", input: ".") == refusal("the part has no filled cubes")
  })
}

test "check lists each kind of trouble, and exits with 1" with scenarios {
  with_tool(() => {
    expect run_command("check bracket --min 2 --max 4")
      == CommandResult { exit_code: 1, stdout: checked }
  })
}

test "check passes a part that's exactly at its limits, in the cube's unit" with scenarios {
  expected = """
    784 cubes in a grid of 22 x 10 x 8, with walls from 0.1 to 0.8 thick.
    0 heavy lumps, 0 thin webs, 0 abrupt changes.

    """
  with_tool(() => {
    expect run_command("check bracket --cube 0.1 --min 0.1 --max 0.8 --ratio 4")
      == CommandResult { stdout: expected }
  })
}

test "limits that make no sense are refused" with scenarios {
  (options, message) = each(
    ("--min 3 --max 2", "--min is above --max"),
    ("--min 0 --max 2", "has to be more than 0"),
    ("--min 1 --max 2 --cube 0", "has to be more than 0"),
    ("--min 1 --max 2 --ratio 0.5", "has to be at least 1"),
    ("--min 1", "--max is needed"),
  )
  with_tool(() => {
    refused = run_command("check bracket {options}")
    expect refused.exit_code == 2 and refused.stdout == "" and refused.stderr.contains(message)
  })
}

test "--slices limits the pictures, but every spot is still listed" with scenarios {
  count = each(0, 1, 2)
  with_tool(() => {
    printed = run_command("check - --min 2 --max 4 --slices {count}", input: "#.#.#").stdout
    expect printed.count("below the minimum") == 3 and printed.count("z = 0") == count
  })
}

const hollow_bracket = "hollow bracket --min 2 --max 4 --from bottom"

test "hollow reports what it withdrew and what stands, and saves the hollowed part" with scenarios {
  with_tool(() => {
    expect run_command("{hollow_bracket} --wall 1 --out cored")
      == CommandResult { stdout: hollowed }
    rechecked = run_command("check cored --min 2 --max 4").stdout.lines()
    expect hollowed.ends_with("After: {rechecked[0]}\n{rechecked[1]}\n")
    expect read_file("bracket") == bracket
  })
}

test "the wall to leave starts at the minimum, rounded up to whole cubes" with scenarios {
  with_tool(() => {
    printed = run_command("hollow bracket --cube 0.5 --min 0.8 --max 2 --from top").stdout
    expect printed.contains(
      "from the top, remove 96 cubes for walls of 1, in (3, 3, 2) to (6, 6, 7)"
    )
    expect not printed.contains("withdrawn")
  })
}

test "hollow says why a lump is left solid, and exits with 1" with scenarios {
  (wall, reason) = each((4, "no room, or no straight way in"), (3, "all were withdrawn"))
  with_tool(() => {
    left = run_command("hollow bracket --min 4 --max 4 --from top --wall {wall}")
    expect left.exit_code == 1
    expect left.stdout.contains("  no hollow from the top: {reason}\n\nAfter: 784 cubes")
  })
}

test "a part with no lumps needs no hollow" with scenarios {
  with_tool(() => {
    expect run_command("hollow pair --min 1 --max 1 --from left --out same").exit_code == 0
    expect read_file("same") == "; z = 0\n#.\n\n; z = 1\n.#\n"
  })
}

test "--out can't name the original part" with scenarios {
  with_tool(() => {
    expect run_command("{hollow_bracket} --out ./bracket")
      == refusal("--out would overwrite the original part")
    expect read_file("bracket") == bracket
  })
}

test "the hollowed part is saved whole or not at all" with scenarios {
  with_tool(() => check_all_or_nothing("hollow pair --min 1 --max 1 --from top --out cored"))
}
