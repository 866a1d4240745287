// Where a grid of cubes lies among a mesh's coordinates.
import ./grid { Bounds, Point }
import ./limits { Length }

// These are half millionths, since a grid that's centered on a mesh can lie between two millionths.
pub data Position { x: i128, y: i128, z: i128 }

// `start` is the grid's left, back, bottom corner. Its rows go from there toward a smaller y.
pub data Placement { start: Position, cube: Length }

// The whole number of cubes that's nearest to an extent, with halves up, and at least one.
fn cubes_across(extent: Int, cube: Length) -> Int {
  require extent >= 0
  claim result >= 1 and 2 * extent < (2 * result + 1) * cube.units
  claim result == 1 or 2 * extent >= (2 * result - 1) * cube.units

  max(1, (2 * extent / cube.units + 1) / 2)
}

pub fn size_for(extent: Bounds, cube: Length) -> Point {
  extent.high.combine(extent.low, (high, low) => cubes_across(high - low, cube))
}

// Lays a grid of `size_for` cubes over a mesh.
pub fn Placement.centered(extent: Bounds, cube: Length) -> Placement {
  (middle, size) = (extent.low.plus(extent.high), size_for(extent, cube))
  edge = i128(cube.units)
  start = Position {
    x: middle.x - size.x * edge,
    y: middle.y + size.y * edge,
    z: middle.z - size.z * edge,
  }

  Placement { start, cube }
}

// Lays a typed part's grid with its least coordinates at the origin.
pub fn Placement.at_origin(size: Point, cube: Length) -> Placement {
  Placement { start: Position { x: 0, y: 2 * i128(size.y) * cube.units, z: 0 }, cube }
}

fn Placement.at(self, half_cubes: Point) -> Position {
  edge = i128(@cube.units)
  Position {
    x: @start.x + half_cubes.x * edge,
    y: @start.y - half_cubes.y * edge,
    z: @start.z + half_cubes.z * edge,
  }
}

// A cube's left, back, bottom corner.
pub fn Placement.corner(self, cube: Point) -> Position { @at(cube.map(n => 2 * n)) }

pub fn Placement.center(self, cube: Point) -> Position { @at(cube.map(n => 2 * n + 1)) }

// The cube that a position is inside, or none if it's on a face.
pub fn Placement.cube_around(self, at: Position) -> Point? {
  (x, y, z) = (at.x - @start.x, @start.y - at.y, at.z - @start.z)
  edge = 2 * i128(@cube.units)
  if [x, y, z].any(n => n % edge == 0) { return none }
  Point(Int(x.floor_div(edge)), Int(y.floor_div(edge)), Int(z.floor_div(edge)))
}

// The least and greatest coordinates of the faces of a box of cubes.
pub fn Placement.faces(self, cubes: Bounds) -> (Position, Position) {
  (near, far) = (@corner(cubes.low), @corner(cubes.high.map(n => n + 1)))
  (Position { ..near, y: far.y }, Position { ..far, y: near.y })
}

// How far a mesh's corner is from the first cube's center, in half millionths along the grid's
// axes.
pub fn Placement.offset(self, corner: Point) -> Point {
  first = @center(Point(0, 0, 0))
  Point(Int(2 * corner.x - first.x), Int(first.y - 2 * corner.y), Int(2 * corner.z - first.z))
}
