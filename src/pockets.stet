// Shapes the pocket that a straight core, pushed in from one side, would leave in a lump. Nothing
// here promises that the pocket is safe. That's decided by measuring again.
import ./distance
import ./grid { Axis, Grid, Point }
import ./limits { Limits }
import ./thickness { Measurement }

pub table Side | axis: Axis | inward: Int {
  top          | :z         | -1
  bottom       | :z         | 1
  left         | :x         | 1
  right        | :x         | -1
  front        | :y         | -1
  back         | :y         | 1
}

// Moves `count` cubes away from this side, or toward it if `count` is negative.
pub fn Side.advance(self, cube: Point, count: Int) -> Point {
  @axis.moved(cube, @axis.of(cube) + count * @inward)
}

pub type Cutter {
  measured: read Measurement,
  limits: Limits,
  side: Side,
  // The squared distance between each cube and the nearest empty one in the same slice across the
  // pull. It has a border of empty cubes, so its points are one higher than the part's.
  sideways: Grid<u32>,
}

pub fn Cutter.new(measured: Measurement, limits: Limits, side: Side) -> Cutter {
  wall = measured.wall
  var sideways = Grid.of(wall.size.map(n => n + 2), point => {
    cube = point.map(n => n - 1)
    if wall.has(cube) and wall.at(cube) > 0 { u32.max_value() } else { 0 }
  })

  for axis in Axis.all {
    if axis != side.axis { distance.transform(edit sideways, axis) }
  }

  Cutter { measured, limits, side, sideways }
}

fn Cutter.is_heavy(self, cube: Point) -> Bool {
  @measured.wall.has(cube) and @limits.is_heavy(@measured.wall.at(cube))
}

// A core cube is heavy, and has `wall` cubes of plastic beside it and ahead of it.
fn Cutter.is_core(self, cube: Point, wall: Int) -> Bool {
  if not @is_heavy(cube) { return false }
  for ahead in 0..=wall {
    beside = Int(@sideways.at(@side.advance(cube, ahead).map(n => n + 1)))
    if (beside + ahead * ahead).isqrt() <= wall { return false }
  }

  true
}

fn Cutter.core_from(self, first: Point, wall: Int) -> List<Point> {
  var core = List<Point>(), cube = first
  while @is_core(cube, wall) {
    core.push(cube)
    cube = @side.advance(cube, 1)
  }

  core
}

// Returns the cubes between a core cube and the open air, or none if they mustn't be cut.
fn Cutter.way_out(self, core: Point) -> List<Point>? {
  depth = @measured.depth
  var way = List<Point>(), inner = core, outer = @side.advance(core, -1)
  while depth.has(outer) and depth.at(outer) > 0 {
    // A way that gets no nearer to the surface runs up a rib or a side wall, and would erase it.
    if depth.at(outer) >= depth.at(inner) { return none }

    // Another heavy stretch has its own pocket.
    if @is_heavy(outer) and not @is_heavy(inner) { return none }
    way.push(outer)
    (inner, outer) = (outer, @side.advance(outer, -1))
  }

  while depth.has(outer) {
    if depth.at(outer) > 0 { return none }  // Another wall stands in front.
    outer = @side.advance(outer, -1)
  }

  way
}

// Returns the cubes to remove from a lump so as to leave walls of `wall` cubes. There may be none.
pub fn Cutter.pocket(self, lump: [Point], wall: Int) -> List<Point> {
  // The way out of a deeper stretch of core can run through a shallower one.
  var pocket = Set<Point>()
  for first in lump {
    if not @is_core(first, wall) or @is_core(@side.advance(first, -1), wall) { continue }
    core = @core_from(first, wall)

    // Cubes that are heavy only as the lump's corners would flare the mouth into sound walls.
    if not core.any(cube => @limits.is_heavy(@measured.ball.at(cube))) { continue }
    way = @way_out(first) else continue
    pocket.extend(way)
    pocket.extend(core)
  }

  pocket.into_list()
}
