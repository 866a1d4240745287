// These tests run the real main on a simulated machine.
import server/scenarios { CommandResult, run_command }

fn with_tool(scene: fn()) {
  scenarios.run(main, autostart: false, files: [("pair", "#.\n\n.#\n")], scene)
}

test "measure lists the cubes of a file or of standard input" with scenarios {
  listing = CommandResult {
    stdout: "x,y,z,depth_squared,ball_squared,wall_squared\n0,0,0,1,1,1\n1,0,1,1,1,1\n",
  }

  with_tool(() => {
    expect run_command("measure pair") == listing
    expect run_command("measure -", input: "#.\n\n.#\n") == listing
  })
}

test "measure tells a corner's depth, ball and wall apart" with scenarios {
  block = ("###\n".repeat(3) + "\n").repeat(3)
  with_tool(() => {
    expect run_command("measure -", input: block).stdout.contains("\n2,0,0,1,4,9\n")
  })
}

fn refusal(message: Str) -> CommandResult {
  CommandResult { exit_code: 2, stderr: "walls: {message}\n" }
}

test "a part that can't be read is refused" with scenarios {
  with_tool(() => {
    expect run_command("measure lost") == refusal("\"lost\": no such file or folder")
    expect run_command("measure -", input: "#?") == refusal("line 1, column 2: expected # or .")
    expect run_command("measure -", input: "#\n##")
      == refusal("line 2: this row's length is 2, but the first row's is 1")
    expect run_command("measure -", input: "#\n\n#\n#")
      == refusal("line 3: this layer's row count is 2, but the first layer's is 1")
    expect run_command("measure -", input: ".") == refusal("the part has no filled cubes")
  })
}
