// What's needed to run the real main on a simulated machine, and the tests of what all its commands
// share. The rest are in commands/, by subject.
import server/scenarios { CommandResult, run_command }
import ./grid { Point }
import ./shapes { shape }

pub const bracket: Str = embed "../samples/bracket.txt"
const mount: Str = embed "../samples/mount.stl"
const readme: Str = embed "../README.md"
pub const hollow_bracket = "hollow bracket --min 2 --max 4 --from bottom"
pub const hollowed: Str = embed "../test/golden/hollow.txt"
pub const no_trouble = "0 heavy lumps, 0 thin webs, 0 abrupt changes.\n"

pub fn with_tool(scene: fn()) {
  scenarios.run(
    main,
    autostart: false,
    files: [("bracket", bracket), ("pair", "#.\n\n.#\n")],
    scene,
  )
}

pub fn run_on(command: Str, size: Point, is_filled: fn(Point) -> Bool) -> CommandResult {
  run_command(command, input: part_file.format(shape(size, is_filled)))
}

pub fn refusal(message: Str) -> CommandResult {
  CommandResult { exit_code: 2, stderr: "walls: {message}\n" }
}

// The number at the start of some text, which may have commas in it.
pub fn leading_count(text: Str) -> Int {
  text.trim().cut(' ').0.replace(",", "").to_int() else panic("no count in {text}")
}

test "a part that can't be read is refused" with scenarios {
  with_tool(() => {
    expect run_command("measure lost") == refusal("\"lost\": no such file or folder")
    expect run_command("measure -", input: "#?") == refusal("line 1, column 2: expected # or .")
    expect run_command("measure -", input: "#\n##")
      == refusal("line 2: this row's length is 2, but the first row's is 1")
    expect run_command("measure -", input: "#\n\n#\n#")
      == refusal("line 3: this layer's row count is 2, but the first layer's is 1")
    expect run_command("measure -", input: ".") == refusal("the part has no filled cubes")
  })
}

test "limits that make no sense are refused" with scenarios {
  (options, message) = each(
    ("--min 3 --max 2", "--min is above --max"),
    ("--min 0 --max 2", "has to be more than 0"),
    ("--min 1 --max 2 --cube 0", "has to be more than 0"),
    ("--min 1 --max 2 --ratio 0.5", "has to be at least 1"),
    ("--min 1", "--max is needed"),
  )
  with_tool(() => {
    refused = run_command("check bracket {options}")
    expect refused.exit_code == 2 and refused.stdout == "" and refused.stderr.contains(message)
  })
}

test "every command in README.md runs, and the mesh's prints what's shown there" with scenarios {
  commands = readme.lines().filter_map(line => line.strip_prefix("    tmp/walls "))
  expect not commands.is_empty()
  files: List<(Str, [u8])> = [
    ("samples/bracket.txt", bracket),
    ("samples/mount.stl", mount),
    ("tmp/walls", ""),
  ]
  scenarios.run(main, autostart: false, files: files, () => {
    for command in commands {
      found = run_command(command)
      expect found.stderr == ""
      expect found.exit_code == if command.starts_with("check") { 1 } else { 0 }
      if not command.contains("mount.stl") { continue }
      lump = found.stdout.lines()[4..8]
      expect readme.contains(lump.map(line => "    {line}\n").join(""))
    }
  })
}
