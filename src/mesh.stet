// A part's surface, as CAD gives it.
import ./grid { Bounds, Point }
import ./limits { Number }

// A mesh's coordinates are whole millionths. As in CAD, z points up and y to the back.
pub const farthest = 100_000_000_000

// Seen from outside, the corners go counterclockwise.
pub type Triangle = [Point; 3]

pub type Problem = no_triangles | open(from: Point, to: Point)

fn corner_text(corner: Point) -> LogLine {
  numbers = [corner.x, corner.y, corner.z].map(n => Number.units(n).text().without_trailing_zeros())
  "({numbers[0]}, {numbers[1]}, {numbers[2]})"
}

pub Problem is Shown {
  fn text(self) -> LogLine {
    match self {
      :no_triangles => "the mesh has no triangles"
      :open(from, to) =>
        "the mesh isn't closed at the edge from {corner_text(from)} to {corner_text(to)}"
    }
  }
}

// How many times the triangles run along an edge in this direction.
spec fn runs(triangles: [Triangle], from: Point, to: Point) -> Int {
  triangles.sum(corners => runs_in(corners, from, to))
}

spec fn runs_in(corners: Triangle, from: Point, to: Point) -> Int {
  once(corners[0], corners[1], from, to)
    + once(corners[1], corners[2], from, to)
    + once(corners[2], corners[0], from, to)
}

spec fn once(start: Point, end: Point, from: Point, to: Point) -> Int {
  if start == from and end == to { 1 } else { 0 }
}

spec fn is_closed(triangles: [Triangle]) -> Bool {
  every from: Point {
    every to: Point { runs(triangles, from, to) == runs(triangles, to, from) }
  }
}

// Only a closed surface winds a definite number of times around a point.
pub type Mesh { pub readonly triangles: List<Triangle> }
  claim @triangles.size > 0 and is_closed(@triangles)

pub fn Mesh.new(take triangles: List<Triangle>) -> Mesh {
  claim succeeds == ((old triangles).size > 0 and is_closed(old triangles))
  claim if succeeds { result.triangles == old triangles }

  if triangles.is_empty() { fail Problem.no_triangles }
  open = open_edges(triangles).keys()
  if open.min_by(((from, to)) => (rank(from), rank(to))) is some((from, to)) {
    fail Problem.open(from, to)
  }

  Mesh { triangles }
}

pub fn Mesh.bounds(self) -> Bounds {
  var low = @triangles[0][0], high = low
  for triangle in @triangles {
    for corner in triangle { (low, high) = (low.least(corner), high.greatest(corner)) }
  }

  Bounds { low, high }
}

fn rank(point: Point) -> (Int, Int, Int) { (point.x, point.y, point.z) }

// For each edge that's run along more often one way, how many more times.
type Surplus = Map<(Point, Point), Int>

spec fn is_one_way(surplus: Surplus) -> Bool {
  every from: Point {
    every to: Point {
      if surplus.get((from, to)) is some(more) { more > 0 and not surplus.has((to, from)) }
    }
  }
}

spec fn net(surplus: Surplus, from: Point, to: Point) -> Int {
  (surplus.get((from, to)) else 0) - (surplus.get((to, from)) else 0)
}

spec fn is_surplus_of(triangles: [Triangle], surplus: Surplus) -> Bool {
  every from: Point {
    every to: Point {
      net(surplus, from, to) == runs(triangles, from, to) - runs(triangles, to, from)
    }
  }
}

fn add_run(edit surplus: Surplus, from: Point, to: Point) {
  proved require is_one_way(surplus)
  claim is_one_way(surplus)
  claim every a: Point {
    every b: Point {
      net(surplus, a, b) == net(old surplus, a, b) + once(from, to, a, b) - once(from, to, b, a)
    }
  }

  if from == to { return }
  match surplus.get((to, from)) {
    none => surplus.get_or_insert((from, to), 0) += 1
    some(1) => surplus.swap_remove((to, from))
    some(more) => surplus[(to, from)] = more - 1
  }
}

fn open_edges(triangles: [Triangle]) -> Surplus {
  claim is_one_way(result) and is_surplus_of(triangles, result)

  var surplus = Surplus()
  for at, corners in triangles {
    invariant is_one_way(surplus) and is_surplus_of(triangles[..at], surplus)

    add_run(edit surplus, corners[0], corners[1])
    add_run(edit surplus, corners[1], corners[2])
    add_run(edit surplus, corners[2], corners[0])
  }

  surplus
}
