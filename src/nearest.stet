// Finds the marked cubes of a grid that are nearest to any cube, with all that tie.
import ./distance
import ./grid { Axis, Grid, Point }

// The squared distance to the nearest marked cube: along the grid's longest axis, in the plane of
// its two longest, and in space. Retracing those steps never searches along the longest axis.
pub type Gaps { axes: List<Axis>, in_line: Grid<u32>, in_plane: Grid<u32>, in_space: Grid<u32> }

pub fn Gaps.new(size: Point, is_marked: pure fn(Point) -> Bool) -> Gaps {
  axes = Axis.all.sorted_by(axis => -axis.of(size))
  var gaps = Grid.of(size, cube => if is_marked(cube) { 0 } else { u32.max_value() })
  distance.transform(edit gaps, axes[0])
  in_line = copy gaps
  distance.transform(edit gaps, axes[1])
  in_plane = copy gaps
  distance.transform(edit gaps, axes[2])
  Gaps { axes, in_line, in_plane, in_space: gaps }
}

// Visits each of the nearest marked cubes, some of them twice.
pub fn Gaps.each_nearest(self, cube: Point, visit: fn(Point)) {
  each_source(@in_plane, @in_space, @axes[2], cube, plane => {
    each_source(@in_line, @in_plane, @axes[1], plane, line => {
      (axis, gap) = (@axes[0], Int(@in_line.at(line)).isqrt())
      for site in [axis.of(line) - gap, axis.of(line) + gap] {
        found = axis.moved(line, site)
        if @in_line.has(found) and @in_line.at(found) == 0 { visit(found) }
      }
    })
  })
}

// Visits the points on a line that a transform along it, from `costs` to `gaps`, took this point's
// value from.
fn each_source(costs: Grid<u32>, gaps: Grid<u32>, axis: Axis, point: Point, visit: fn(Point)) {
  (at, gap) = (axis.of(point), Int(gaps.at(point)))
  for site in max(0, at - gap.isqrt())..=min(at + gap.isqrt(), axis.of(gaps.size) - 1) {
    source = axis.moved(point, site)
    if Int(costs.at(source)) + (site - at) * (site - at) == gap { visit(source) }
  }
}
