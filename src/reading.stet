// Reads a part in either form: typed cubes, or a mesh that's turned into cubes.
import ./dicing
import ./grid { Grid }
import ./limits { Length, Limits }
import ./mesh { Mesh }
import ./part_file
import ./placement { Placement }
import ./stl_file

pub type Problem = no_cube | coarse_cube

pub Problem is Shown {
  fn text(self) -> LogLine {
    match self {
      :no_cube => "a mesh needs --cube"
      :coarse_cube => "for a mesh, --cube can be at most a third of --min"
    }
  }
}

// `in_mesh` is none for a typed part.
pub data Part { solid: Grid<Bool>, in_mesh: Placement? }

// How many cubes the first pockets leave around them.
pub fn Part.first_wall(self, wall: Length?, limits: Limits) -> Int {
  // In a mesh, the minimum is left even if the face lies half a cube inside the cubes.
  claim @in_mesh is none
    or result == Int.max_value()
    or (2 * result - 1) * limits.cube.units >= 2 * limits.min.units

  asked = limits.cubes_for(wall else limits.min)
  if @in_mesh is none { asked } else { max(asked, limits.cubes_for_a_mesh()) }
}

// `limits` are those that the part is to be judged by, if any.
pub fn parse(bytes: [u8], cube: Length?, limits: Limits?) -> Part {
  triangles = stl_file.parse(bytes)
    else return Part { solid: part_file.parse(bytes), in_mesh: none }
  mesh = Mesh(triangles)
  edge = cube else fail Problem.no_cube
  if limits is some(given) and not given.suit_a_mesh() { fail Problem.coarse_cube }
  diced = dicing.dice(mesh, edge)
  Part { solid: diced.solid, in_mesh: diced.placement }
}
