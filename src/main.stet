// The command line. This is the only module that reads or writes anything.
import cli
import io
import ./balls
import ./distance
import ./grid { Grid }
import ./part_file

// Measures the walls of a part that's built of cubes.
type Command =
  | measure(part: cli.FileOrDash)  // list every cube's measurements as CSV

Command is cli.Cli

const exit_failure: u8 = 2

fn read_part(path: Path?) -> Grid<Bool> { part_file.parse(io.reader_or_stdin(path).read_all()) }

fn run_measure(path: Path?) -> u8 {
  solid = read_part(path)
  largest = balls.largest_covering(solid, distance.to_outside(solid))
  io.with_stdout(add => {
    add("x,y,z,ball_squared\n")
    for index, filled in solid.cells {
      if not filled { continue }
      cube = solid.point(index)
      add("{cube.x},{cube.y},{cube.z},{largest.at(cube)}\n")
    }
  })

  0
}

fn run(command: Command) -> u8 {
  match command {
    :measure(file) => run_measure(file.path())
  }
}

fn main() -> u8 {
  command = cli.read<Command>("walls") catch e { return cli.report(e) }
  run(command) catch e {
    match e {
      part_file.Problem(problem) => io.report(exit_failure, "walls: {problem}")
      io.Error(error) => io.report(exit_failure, "walls: {error}")
    }
  }
}
