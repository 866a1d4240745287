// A slow version of turning a mesh into cubes, written from the rules. It takes small coordinates,
// and doubles them so that every center is whole.
import math { pi }
import ./bodies { moved }
import ./grid { Axis, Bounds, Grid, Point, face_steps }
import ./mesh { Triangle }
import ./shapes { shape }

fn minus(a: Point, b: Point) -> Point { a.combine(b, (m, n) => m - n) }

fn dot(a: Point, b: Point) -> Int { a.x * b.x + a.y * b.y + a.z * b.z }

fn cross(a: Point, b: Point) -> Point {
  Point(a.y * b.z - a.z * b.y, a.z * b.x - a.x * b.z, a.x * b.y - a.y * b.x)
}

// The point is on the triangle just if none of these is negative. Each is linear in the point.
fn margins(triangle: Triangle, point: Point) -> List<Int> {
  normal = cross(minus(triangle[1], triangle[0]), minus(triangle[2], triangle[0]))
  height = dot(normal, minus(point, triangle[0]))
  box = Bounds.around(triangle)
  var found: List<Int> = [height, -height]
  for at, axis in Axis.all {
    found.extend([axis.of(minus(point, box.low)), axis.of(minus(box.high, point))])
    aside = cross(minus(triangle[(at + 1) % 3], triangle[at]), minus(point, triangle[at]))
    found.push(dot(aside, normal))
    if normal == Point(0, 0, 0) {
      found.extend([aside.x, aside.y, aside.z, -aside.x, -aside.y, -aside.z])
    }
  }

  found
}

fn length(of: Point) -> F64 { F64(dot(of, of)).sqrt() }

// Adds up the triangles' solid angles, so that no ray is cast.
fn is_plastic(triangles: [Triangle], point: Point) -> Bool {
  var angle = 0.0
  for triangle in triangles {
    if margins(triangle, point).all(margin => margin >= 0) { return true }
    (a, b, c) = (minus(triangle[0], point), minus(triangle[1], point), minus(triangle[2], point))
    below = length(a) * length(b) * length(c)
      + F64(dot(a, b)) * length(c)
      + F64(dot(b, c)) * length(a)
      + F64(dot(c, a)) * length(b)
    angle += 2.0 * F64(dot(a, cross(b, c))).atan2(below)
  }

  angle.abs() > 2.0 * pi
}

pub data Model { triangles: List<Triangle>, extent: Bounds, size: Point, edge: Int }

pub fn Model.new(triangles: [Triangle], edge: Int) -> Model {
  extent = Bounds.around(triangles.flat_map(corners => copy corners[..]))
  size = minus(extent.high, extent.low).map(across => {
    var count = 1
    while ((count + 1) * edge - across).abs() <= (count * edge - across).abs() { count += 1 }
    count
  })

  Model { triangles: moved(triangles, corner => corner.map(n => 2 * n)), extent, size, edge }
}

fn Model.center(self, cube: Point) -> Point {
  from_middle = cube.combine(@size, (n, side) => (2 * n + 1 - side) * @edge)
  @extent.low.plus(@extent.high).plus(Point { ..from_middle, y: -from_middle.y })
}

// How far along the way between two points, as a numerator and a denominator.
type Share = (Int, Int)

fn is_less(a: Share, b: Share) -> Bool { a.0 * b.1 < b.0 * a.1 }

// Clips the way by each margin, to find where it first comes to the triangle.
fn first_on(triangle: Triangle, from: Point, to: Point) -> Share? {
  var low: Share = (0, 1), high: Share = (1, 1)
  ends = margins(triangle, to)
  for at, start in margins(triangle, from) {
    end = ends[at]
    if start < 0 and end < 0 { return none }
    if start < 0 and is_less(low, (-start, end - start)) { low = (-start, end - start) }
    if end < 0 and is_less((start, start - end), high) { high = (start, start - end) }
  }

  if is_less(high, low) { none } else { low }
}

// How far it is from one cube's center to the first triangle on the way to another's.
pub fn Model.to_surface(self, from: Point, to: Point) -> Share? {
  var nearest: Share? = none
  for triangle in @triangles {
    share = first_on(triangle, @center(from), @center(to)) else continue
    if is_less(share, nearest else (2, 1)) { nearest = share }
  }

  nearest
}

pub fn Model.cubes(self) -> Grid<Bool> {
  plastic = shape(@size, cube => is_plastic(@triangles, @center(cube)))
  shape(
    @size,
    cube => plastic.at(cube) or face_steps.any(step => {
      other = cube.plus(step)
      own = @to_surface(cube, other) else return false
      if not plastic.has(other) { return true }
      others = @to_surface(other, cube) else panic("the way back meets it too")
      not plastic.at(other) and not is_less(others, own)
    }),
  )
}
