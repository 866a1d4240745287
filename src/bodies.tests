// Meshes for the tests to read.
import random
import ./grid { Point }
import ./mesh { Triangle }

pub fn inside_out(triangles: [Triangle]) -> List<Triangle> {
  triangles.map(corners => [corners[0], corners[2], corners[1]])
}

pub fn moved(triangles: [Triangle], change: fn(Point) -> Point) -> List<Triangle> {
  triangles.map(corners => [change(corners[0]), change(corners[1]), change(corners[2])])
}

// Stands on a convex outline that goes counterclockwise, seen from above.
pub fn prism(outline: [(Int, Int)], bottom: Int, top: Int) -> List<Triangle> {
  low = outline.map(((x, y)) => Point(x, y, bottom))
  high = outline.map(((x, y)) => Point(x, y, top))
  var triangles = List<Triangle>()
  for at in 0..outline.size {
    next = (at + 1) % outline.size
    triangles.extend([[low[at], low[next], high[next]], [low[at], high[next], high[at]]])
    if at > 0 and next > 0 {
      triangles.extend([[low[0], low[next], low[at]], [high[0], high[at], high[next]]])
    }
  }

  triangles
}

pub fn box_mesh(low: Point, high: Point) -> List<Triangle> {
  prism([(low.x, low.y), (high.x, low.y), (high.x, high.y), (low.x, high.y)], low.z, high.z)
}

// Up to four bodies, with coordinates from 0 to `span`. They may overlap, be inside out, or be
// flattened to a sheet, a line or a point.
pub fn jumble(seed: u64, span: Int) -> List<Triangle> {
  var rng = random.new(seed), triangles = List<Triangle>()
  for _ in 0..=rng.below(4) {
    drawn = List.filled_by(4, _ => Point(0, 0, 0).map(_ => rng.below(span + 1)))
    (a, b, c, d) = (drawn[0], drawn[1], drawn[2], drawn[3])
    triangles.extend(match rng.below(8) {
      0 | 1 => box_mesh(a, b)
      2 => prism([(a.x, a.y), (b.x, b.y), (c.x, c.y)], a.z, b.z)
      3 => [[a, b, c], [a, c, b]]
      4 => [[a, b, [a, b][rng.below(2)]], [d, d, d]]
      else => [[a, c, b], [a, b, d], [b, c, d], [c, a, d]]
    })
  }

  triangles
}

pub fn as_text(triangles: [Triangle], name: Str = "part") -> Text {
  var text = "solid {name}\n"
  for triangle in triangles {
    text.add("facet normal 0 0 0\nouter loop\n")
    for at in triangle { text.add("vertex {at.x}e-6 {at.y}e-6 {at.z}e-6\n") }
    text.add("endloop\nendfacet\n")
  }

  text + "endsolid {name}\n"
}

// A text STL, whose corners are given in tenths.
pub fn in_tenths(triangles: [Triangle]) -> Text {
  as_text(moved(triangles, corner => corner.map(n => n * 100_000)))
}
