// The command line. This is the only module that reads or writes anything.
import cli
import io
import system { Stdin }
import ./hollows
import ./keep { KeptBox }
import ./limits { Length, Limits, Ratio, default_cube, default_ratio }
import ./part_file
import ./placement { Placement }
import ./reading { Part }
import ./report
import ./sides { Side }
import ./surface
import ./survey { Survey }
import ./thickness

// Measures the walls of a part that's built of cubes, or is an STL mesh.
type Command =
  // find heavy lumps, thin webs and abrupt changes
  | check(part: cli.FileOrDash, Judging, Scale, Drawing)
  // propose cubes to remove from each heavy lump
  | hollow(part: cli.FileOrDash, Judging, Scale, Hollowing, Drawing)
  // list every cube's measurements as CSV
  | measure(part: cli.FileOrDash, Scale)

data Judging {
  min: Length,                   // the thinnest wall that's allowed
  max: Length,                   // the thickest wall that's allowed
  ratio: Ratio = default_ratio,  // how many times thicker a nearby wall may be
} where min <= max, "--min is above --max"

data Scale {
  cube: Length?,  // the edge of one cube, in the limits' unit (needed for a mesh, or else 1)
}

data Hollowing {
  side: Side,           // the side that the hollows open on
  wall: Length?,        // the wall to leave around a hollow (--min by default)
  keep: List<KeptBox>,  // remove nothing in the box that has these opposite corners
  out: cli.File?,       // save the hollowed part in this file, as a mesh if it ends in .stl
}

data Drawing {
  slices: Count = 3,  // draw slices through the worst N of each kind
}

type Count = Int where it >= 0, "can't be negative"

Command is cli.Cli
Judging is cli.Cli { min as "--min LENGTH", max as "--max LENGTH" }
Scale is cli.Cli { cube as "--cube LENGTH" }

Hollowing is cli.Cli {
  side as "--from", wall as "--wall LENGTH", keep as "--keep X,Y,Z,X,Y,Z"
}

Drawing is cli.Cli

const exit_trouble: u8 = 1
const exit_failure: u8 = 2

fn Judging.limits(self, scale: Scale) -> Limits {
  Limits { min: @min, max: @max, ratio: @ratio, cube: scale.cube else default_cube }
}

fn Hollowing.saves_a_mesh(self) -> Bool {
  @out is some(file) and file.text().lower_ascii().ends_with(".stl")
}

fn read_part(path: Path?, scale: Scale, limits: Limits?) -> Part {
  reading.parse(io.reader_or_stdin(path).read_all(), scale.cube, limits)
}

// With no path, the part is on standard input, which may be redirected from a file.
fn is_the_part(file: Path, path: Path?) -> Bool {
  if path is some(named) { return io.is_same_file(named, file) }
  Stdin.stat_file() is :ok(input) and io.stat(file) is some(other) and input.is_same_file(other)
}

fn run_check(path: Path?, judging: Judging, scale: Scale, drawing: Drawing) -> u8 {
  limits = judging.limits(scale)
  given = read_part(path, scale, limits)
  found = Survey(thickness.measure(given.solid), limits)
  io.write_stdout(report.check_report(found, drawing.slices, given.in_mesh))
  if found.is_sound() { 0 } else { exit_trouble }
}

fn run_hollow(
  path: Path?,
  judging: Judging,
  scale: Scale,
  options: Hollowing,
  drawing: Drawing,
) -> u8 {
  out = options.out?.path()
  if out is some(output) and is_the_part(output, path) {
    return io.report(exit_failure, "walls: --out would overwrite the original part")
  }

  limits = judging.limits(scale)
  given = read_part(path, scale, limits)
  kept = options.keep.map(box => box.cubes_in(given))
  before = Survey(thickness.measure(given.solid), limits)
  plan = hollows.plan(before, options.side, given.first_wall(options.wall, limits), kept)
  if out is some(output) {
    contents = if options.saves_a_mesh() {
      surface.format(
        plan.solid,
        given.in_mesh else Placement.at_origin(plan.solid.size, limits.cube),
      )
    } else {
      part_file.format(plan.solid).into_bytes()
    }

    io.save_or_print(output, add => add(contents))
  }

  after = Survey(plan.measured, limits)
  io.write_stdout(
    report.hollow_report(before, plan.hollows, after, options.side, drawing.slices, given.in_mesh)
  )
  if after.has(:heavy) { exit_trouble } else { 0 }
}

fn run_measure(path: Path?, scale: Scale) -> u8 {
  solid = read_part(path, scale, limits: none).solid
  measured = thickness.measure(solid)
  io.with_stdout(add => {
    add("x,y,z,depth_squared,ball_squared,wall_squared\n")
    for index, filled in solid.cells {
      if not filled { continue }
      cube = solid.point(index)
      (depth, ball, wall) =
        (measured.depth.at(cube), measured.ball.at(cube), measured.wall.at(cube))
      add("{cube.x},{cube.y},{cube.z},{depth},{ball},{wall}\n")
    }
  })

  0
}

fn run(command: Command) -> u8 {
  match command {
    :check(file, judging, scale, drawing) => run_check(file.path(), judging, scale, drawing)
    :hollow(file, judging, scale, options, drawing) =>
      run_hollow(file.path(), judging, scale, options, drawing)
    :measure(file, scale) => run_measure(file.path(), scale)
  }
}

fn main() -> u8 {
  command = cli.read<Command>("walls") catch e { return cli.report(e) }
  run(command) catch e { io.report(exit_failure, "walls: {e}") }
}
