// Finds the square necks, which are pinched between an inside corner and the surface opposite.
//
// A neck may be too short to have a cube of its own, as where two plates overlap. So it's found by
// the ball that spans it along an axis, on the lattice of half cubes.
import ./distance { center }
import ./grid { Axis, Grid, Point, face_steps }
import ./narrowing { Narrowing }

// Whether all of a neck's cubes read over a third thicker than it's wide. The third spares a
// drafted wall, whose steps make necks that are a cube narrower than it is.
pub fn hides(wall: Grid<u32>, cubes: [Point], width_squared: u32) -> Bool {
  cubes.all(cube => 9 * Int(wall.at(cube)) > 16 * Int(width_squared))
}

fn ball_at(field: Grid<u32>, point: Point) -> u32 {
  if field.has(point) { field.at(point) } else { 0 }
}

fn either_side(point: Point, axis: Axis, gap: Int) -> [Point; 2] {
  [axis.moved(point, axis.of(point) - gap), axis.moved(point, axis.of(point) + gap)]
}

// From a point of a flat face, only one step leads into the plastic.
fn is_inside_corner(field: Grid<u32>, point: Point) -> Bool {
  face_steps.count(step => ball_at(field, point.plus(step)) > 0) > 1
}

// A ball that can roll a whole cube one way, but not the other, is at the end of something, such as
// a ridge's tip or the place where two low pads meet.
fn is_at_dead_end(field: Grid<u32>, point: Point) -> Bool {
  Axis.all.any(axis => {
    either_side(point, axis, 2).count(next => ball_at(field, next) >= field.at(point)) == 1
  })
}

// Adds the part's cubes that touch a lattice point.
fn add_touching(field: Grid<u32>, point: Point, edit cubes: List<Point>) {
  for z in (point.z - 1).floor_div(2)..=point.z / 2 {
    for y in (point.y - 1).floor_div(2)..=point.y / 2 {
      for x in (point.x - 1).floor_div(2)..=point.x / 2 {
        if ball_at(field, center(Point(x, y, z))) > 0 { _ = cubes.push_unique(Point(x, y, z)) }
      }
    }
  }
}

// `field` has the part's distances to the outside. A neck's cubes are those that touch its ball's
// center or one of its two ends.
pub fn find(field: Grid<u32>) -> List<Narrowing> {
  var found = List<Narrowing>()
  for index, ball in field.cells {
    if ball == 0 { continue }
    width = Int(ball).isqrt()
    if width * width != Int(ball) { continue }
    middle = field.point(index)
    for axis in Axis.all {
      ends = either_side(middle, axis, width)
      if ends.any(end => field.at(end) > 0) { continue }
      if not ends.any(end => is_inside_corner(field, end)) or is_at_dead_end(field, middle) {
        continue
      }

      var cubes = List<Point>()
      for point in [ends[0], middle, ends[1]] { add_touching(field, point, edit cubes) }
      found.push(Narrowing { width_squared: ball, cubes })
    }
  }

  found
}
