// The boxes that have to stay solid, and the cubes that each one keeps.
import ./grid { Bounds, Grid, Point }
import ./limits { Number, millionths }
import ./placement { Placement }
import ./reading { Part }

// `low` and `high` are in millionths, of a cube or of the mesh's unit.
pub type KeptBox { typed: Text, low: Point, high: Point }

pub KeptBox is Shown {
  fn text(self) -> Text { @typed }
}

pub KeptBox is FromText {
  misfit = "has to be six numbers, X,Y,Z,X,Y,Z, with up to six decimal places"

  fn read(text: Str) -> KeptBox? {
    var found = List<Int>()
    for word in text.split(',') { found.push((try read_number(word)).units) }
    [x, y, z, other_x, other_y, other_z] = found else return none
    (first, second) = (Point(x, y, z), Point(other_x, other_y, other_z))
    KeptBox { typed: text, low: first.least(second), high: first.greatest(second) }
  }
}

// This fits in a Number, and no grid reaches it. So all that are larger keep the same cubes.
const beyond_any_grid = 9_000_000_000_000

fn read_number(text: Str) -> Number? {
  if Number.read(text) is some(number) { return number }
  (whole, after_point) = (text.strip_prefix("-") else text.trim_prefix("+")).cut('.')
  fraction = after_point else ""
  if whole.is_empty() or not concat([whole, fraction]).all(byte => byte.is_digit()) { return none }
  Number.read("{if text.starts_with("-") { -beyond_any_grid } else { beyond_any_grid }}.{fraction}")
}

pub type Problem = not_whole(KeptBox) | no_cube(KeptBox)

pub Problem is Shown {
  fn text(self) -> LogLine {
    match self {
      :not_whole(box) => "--keep {box} has to be whole numbers, for a typed part"
      :no_cube(box) => "--keep {box} keeps no cube of the part"
    }
  }
}

// Whether a stretch reaches inside the cube that starts at `face`, which is in half millionths.
spec fn overlaps(low: Int, high: Int, face: Int, edge: Int) -> Bool {
  2 * low < face + 2 * edge and face < 2 * high
}

spec fn KeptBox.keeps(self, in_mesh: Placement?, cube: Point) -> Bool {
  placed = in_mesh
    else return @low.x <= cube.x * millionths <= @high.x
      and @low.y <= cube.y * millionths <= @high.y
      and @low.z <= cube.z * millionths <= @high.z
  edge = placed.cube.units
  overlaps(@low.x, @high.x, placed.start.x + 2 * cube.x * edge, edge)
    and overlaps(@low.y, @high.y, placed.start.y - 2 * (cube.y + 1) * edge, edge)
    and overlaps(@low.z, @high.z, placed.start.z + 2 * cube.z * edge, edge)
}

fn KeptBox.counted_cubes(self) -> Bounds {
  if [@low, @high].any(corner => corner.map(n => n % millionths) != Point(0, 0, 0)) {
    fail Problem.not_whole(self)
  }

  Bounds { low: @low.map(n => n / millionths), high: @high.map(n => n / millionths) }
}

// The first and last of `count` cubes in a line that a stretch reaches inside. The lengths are from
// the first cube's start. If there are no such cubes, the last comes before the first.
fn reached(from: i128, to: i128, edge: i128, count: Int) -> (Int, Int) {
  require edge > 0, count > 0
  claim every n: Int {
    (result.0 <= n <= result.1) == (0 <= n < count and from < (n + 1) * edge and n * edge < to)
  }

  (Int(from.floor_div(edge).clamp(0, count)), Int((to - 1).floor_div(edge).clamp(-1, count - 1)))
}

fn KeptBox.reached_cubes(self, placed: Placement, size: Point) -> Bounds {
  (start, edge) = (placed.start, 2 * i128(placed.cube.units))
  x = reached(2 * i128(@low.x) - start.x, 2 * i128(@high.x) - start.x, edge, size.x)
  y = reached(start.y - 2 * i128(@high.y), start.y - 2 * i128(@low.y), edge, size.y)
  z = reached(2 * i128(@low.z) - start.z, 2 * i128(@high.z) - start.z, edge, size.z)
  Bounds { low: Point(x.0, y.0, z.0), high: Point(x.1, y.1, z.1) }
}

fn has_plastic(solid: Grid<Bool>, cubes: Bounds) -> Bool {
  (low, high) = (cubes.low.greatest(Point(0, 0, 0)), cubes.high.least(solid.size.map(n => n - 1)))
  for z in low.z..=high.z {
    for y in low.y..=high.y {
      for x in low.x..=high.x {
        if solid.at(Point(x, y, z)) { return true }
      }
    }
  }

  false
}

// A box that keeps no plastic is probably mistyped, and is refused.
pub fn KeptBox.cubes_in(self, part: Part) -> Bounds {
  claim if succeeds {
    every cube: Point {
      if part.solid.has(cube) { result.has(cube) == @keeps(part.in_mesh, cube) }
    }
  }

  cubes = match part.in_mesh {
    some(placed) => @reached_cubes(placed, part.solid.size)
    none => @counted_cubes()
  }

  if not has_plastic(part.solid, cubes) { fail Problem.no_cube(self) }
  cubes
}
