// The command line. This is the only module that reads or writes anything.
import cli
import io
import ./grid { Grid }
import ./limits { Limits }
import ./part_file
import ./report
import ./survey { Survey }
import ./thickness

// Measures the walls of a part that's built of cubes.
type Command =
  | check(part: cli.FileOrDash, Limits, Drawing)  // find heavy lumps, thin webs and abrupt changes
  | measure(part: cli.FileOrDash)                 // list every cube's measurements as CSV

data Drawing {
  slices: Count = 3,  // draw slices through the worst N of each kind
}

type Count = Int where it >= 0, "can't be negative"

Command is cli.Cli
Drawing is cli.Cli

const exit_trouble: u8 = 1
const exit_failure: u8 = 2

fn read_part(path: Path?) -> Grid<Bool> { part_file.parse(io.reader_or_stdin(path).read_all()) }

fn run_check(path: Path?, limits: Limits, drawing: Drawing) -> u8 {
  found = Survey(thickness.measure(read_part(path)), limits)
  io.write_stdout(report.check_report(found, drawing.slices))
  if found.is_sound() { 0 } else { exit_trouble }
}

fn run_measure(path: Path?) -> u8 {
  solid = read_part(path)
  measured = thickness.measure(solid)
  io.with_stdout(add => {
    add("x,y,z,depth_squared,ball_squared,wall_squared\n")
    for index, filled in solid.cells {
      if not filled { continue }
      cube = solid.point(index)
      (depth, ball, wall) =
        (measured.depth.at(cube), measured.ball.at(cube), measured.wall.at(cube))
      add("{cube.x},{cube.y},{cube.z},{depth},{ball},{wall}\n")
    }
  })

  0
}

fn run(command: Command) -> u8 {
  match command {
    :check(file, limits, drawing) => run_check(file.path(), limits, drawing)
    :measure(file) => run_measure(file.path())
  }
}

fn main() -> u8 {
  command = cli.read<Command>("walls") catch e { return cli.report(e) }
  run(command) catch e {
    match e {
      part_file.Problem(problem) => io.report(exit_failure, "walls: {problem}")
      io.Error(error) => io.report(exit_failure, "walls: {error}")
    }
  }
}
