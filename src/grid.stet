// Whole-number points, boxes of them, and a value for each point of a box.
import parallel

pub data Point { x: Int, y: Int, z: Int }

pub fn Point.new(x: Int, y: Int, z: Int) -> Point { Point { x, y, z } }

pub fn Point.map(self, change: fn(Int) -> Int) -> Point {
  Point(change(@x), change(@y), change(@z))
}

pub fn Point.combine(self, other: Point, join: fn(Int, Int) -> Int) -> Point {
  Point(join(@x, other.x), join(@y, other.y), join(@z, other.z))
}

pub fn Point.plus(self, other: Point) -> Point { @combine(other, (a, b) => a + b) }

pub fn Point.least(self, other: Point) -> Point { @combine(other, (a, b) => min(a, b)) }

pub fn Point.greatest(self, other: Point) -> Point { @combine(other, (a, b) => max(a, b)) }

pub spec fn square(n: Int) -> Int { n * n }

pub proof fn square_grows(small: Int, large: Int) {
  require -large <= small <= large
  claim square(small) <= square(large)
}

// The squared distance between two points.
pub spec fn apart(a: Point, b: Point) -> Int {
  square(a.x - b.x) + square(a.y - b.y) + square(a.z - b.z)
}

// How many steps from face to face it takes to get from one cube to the other.
pub spec fn steps_apart(a: Point, b: Point) -> Int {
  (a.x - b.x).abs() + (a.y - b.y).abs() + (a.z - b.z).abs()
}

pub spec fn share_face(a: Point, b: Point) -> Bool { steps_apart(a, b) == 1 }

// By a face, an edge or a corner.
pub spec fn in_contact(a: Point, b: Point) -> Bool {
  (a.x - b.x).abs() <= 1 and (a.y - b.y).abs() <= 1 and (a.z - b.z).abs() <= 1
}

pub fn Point.squared_distance(self, other: Point) -> Int {
  claim result == apart(self, other)

  gap = @combine(other, (a, b) => a - b)
  gap.x * gap.x + gap.y * gap.y + gap.z * gap.z
}

pub Point is Shown {
  fn text(self) -> Text { "({@x}, {@y}, {@z})" }
}

// The steps to the 26 cubes that share a face, an edge or a corner with a cube.
pub const neighbor_steps: List<Point> = List
  .filled_by(27, n => Point(n % 3 - 1, n / 3 % 3 - 1, n / 9 - 1))
  .filter(step => step != Point(0, 0, 0))

pub const face_steps: List<Point> =
  neighbor_steps.filter(step => step.squared_distance(Point(0, 0, 0)) == 1)

pub type Axis = x | y | z

pub fn Axis.of(self, point: Point) -> Int { [point.x, point.y, point.z][Int(self)] }

pub fn Axis.moved(self, point: Point, to: Int) -> Point {
  match self {
    :x => Point { ..point, x: to }
    :y => Point { ..point, y: to }
    :z => Point { ..point, z: to }
  }
}

pub fn Axis.step(self, count: Int) -> Point { @moved(Point(0, 0, 0), count) }

// The two axes that lie in a layer across this one.
pub fn Axis.others(self) -> (Axis, Axis) {
  match self {
    :x => (:y, :z)
    :y => (:x, :z)
    :z => (:x, :y)
  }
}

// A box of points, with both corners included.
pub data Bounds { low: Point, high: Point }

pub fn Bounds.around(points: [Point]) -> Bounds {
  require points.size > 0

  var low = points[0], high = points[0]
  for point in points { (low, high) = (low.least(point), high.greatest(point)) }
  Bounds { low, high }
}

pub fn Bounds.has(self, point: Point) -> Bool {
  @low.x <= point.x <= @high.x and @low.y <= point.y <= @high.y and @low.z <= point.z <= @high.z
}

pub fn Bounds.nearest(self, point: Point) -> Point { point.greatest(@low).least(@high) }

pub fn Bounds.middle(self) -> Point { @low.combine(@high, (a, b) => (a + b) / 2) }

pub Bounds is Shown {
  fn text(self) -> Text { "{@low} to {@high}" }
}

// No grid that fits in memory comes near this. It lets three sides be multiplied in an i128.
const longest_side = 1 << 40

// The cells are in order of z, then y, then x.
pub data Grid<T> { size: Point, cells: List<T> }
  where 0 < size.x <= longest_side,
    0 < size.y <= longest_side,
    0 < size.z <= longest_side,
    cells.size == size.x * size.y * size.z

pub spec fn index_in(size: Point, point: Point) -> Int {
  (point.z * size.y + point.y) * size.x + point.x
}

// The value at a point, or none beyond the grid's edge.
pub spec fn Grid.get<T: Plain>(self, point: Point) -> T? {
  opaque

  claim (result is not none) == @has(point) by { has_own_index(@size, point) }

  if @has(point) { @cells.get(index_in(@size, point)) } else { none }
}

// Beyond a grid's edge, nothing is filled and every length is 0.
pub spec fn is_filled(solid: Grid<Bool>, cube: Point) -> Bool { solid.get(cube) == true }

pub spec fn length_at(grid: Grid<u32>, point: Point) -> Int { Int(grid.get(point) else 0) }

// Each point has a cell, which it shares with no other point.
pub proof fn has_own_index(size: Point, point: Point) {
  spec index = index_in(size, point)
  claim if 0 <= point.x < size.x and 0 <= point.y < size.y and 0 <= point.z < size.z {
    0 <= index < size.x * size.y * size.z
      and index % size.x == point.x
      and index / size.x % size.y == point.y
      and index / size.x / size.y == point.z
  }
}

// Works out the cells on all cores.
pub fn Grid.of<T: Plain>(size: Point, value: pure fn(Point) -> T) -> Grid<T> {
  claim result.size == size
  claim every point: Point {
    if result.has(point) { result.get(point) == value(point) }
  } by {
    has_own_index(size, point)
  }

  Grid {
    size,
    cells: parallel.filled_by(size.x * size.y * size.z, index => value(point_in(size, index))),
  }
}

fn point_in(size: Point, index: Int) -> Point {
  row = index / size.x
  Point(index % size.x, row % size.y, row / size.y)
}

pub fn Grid.has(self, point: Point) -> Bool {
  0 <= point.x < @size.x and 0 <= point.y < @size.y and 0 <= point.z < @size.z
}

// Widens a box on every side, as far as the grid goes.
pub fn Grid.window(self, bounds: Bounds, margin: Int) -> Bounds {
  whole = Bounds { low: Point(0, 0, 0), high: @size.map(side => side - 1) }
  Bounds {
    low: whole.nearest(bounds.low.map(n => n - margin)),
    high: whole.nearest(bounds.high.map(n => n + margin)),
  }
}

pub fn Grid.index(self, point: Point) -> Int { (point.z * @size.y + point.y) * @size.x + point.x }

pub fn Grid.point(self, index: Int) -> Point {
  claim if 0 <= index < @cells.size { @has(result) and index_in(@size, result) == index }

  point_in(@size, index)
}

pub fn Grid.at<T: Plain>(self, point: Point) -> T {
  claim if @has(point) { @get(point) == result }

  @cells[@index(point)]
}

// A cell that tells plastic from air. A part's own cells say so, and air's lengths are all 0.
pub trait Cell { is_plastic(self) -> Bool }

pub Bool is Cell {
  fn is_plastic(self) -> Bool { self }
}

pub u32 is Cell {
  fn is_plastic(self) -> Bool { self > 0 }
}

// All that's beyond the grid's edge is air.
pub fn Grid.is_plastic<T: Plain + Cell>(self, cube: Point) -> Bool {
  @has(cube) and @at(cube).is_plastic()
}

pub fn Grid.set<T: Plain>(edit self, point: Point, value: T) {
  proved require @has(point)
  claim @size == old @size and @get(point) == value
  claim every other: Point {
    if other != point { @get(other) == (old self).get(other) }
  }

  @cells[@index(point)] = value
}

pub fn Grid.map<T: Plain, U: Plain>(self, change: pure fn(T) -> U) -> Grid<U> {
  Grid { size: @size, cells: parallel.map(@cells, change) }
}

test "each cell has its own point" {
  grid = Grid { size: Point(2, 3, 4), cells: List.filled(24, false) }
  expect grid.point(23) == Point(1, 2, 3)
  for index in 0..24 { expect grid.index(grid.point(index)) == index }
}

test "a cube is plastic if it's in the grid, and is filled or has a length" {
  lengths: Grid<u32> = Grid { size: Point(2, 1, 1), cells: [0, 4] }
  x = each(-1..=2)
  expect lengths.is_plastic(Point(x, 0, 0)) == (x == 1)
  expect lengths.map(length => length > 0).is_plastic(Point(x, 0, 0)) == (x == 1)
}
