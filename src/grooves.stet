// Finds the necks that lie under a groove, whatever their shape.
//
// Such a neck is an island, which is a group of touching cubes in one layer with air all round it.
// Its width is that of the largest circle that fits in it.
import parallel
import ./distance { center }
import ./grid { Axis, Bounds, Grid, Point, neighbor_steps }
import ./narrowing { Narrowing }
import ./necks { hides }

// A part, seen as the layers that are square to an axis. `steps` lead to a cube's eight neighbors
// in its layer, and `leaps` to the sixteen cubes around those.
type Layers { solid: read Grid<Bool>, axis: Axis, steps: List<Point>, leaps: List<Point> }

fn Layers.new(solid: Grid<Bool>, axis: Axis) -> Layers {
  steps = neighbor_steps.filter(step => axis.of(step) == 0)
  var leaps = List<Point>()
  for first in steps {
    for leap in steps.map(second => first.plus(second)) {
      if leap.squared_distance(Point(0, 0, 0)) >= 4 { _ = leaps.push_unique(leap) }
    }
  }

  Layers { solid, axis, steps, leaps }
}

// A groove is a stretch of air along the axis, with plastic at both ends. Its floor is any line of
// plastic that's two cubes off and runs from end to end. Returns the floors' cubes for the grooves
// on one line, in the layers where the air touches no plastic and so is a full two cubes deep.
fn Layers.floors_beside(self, line: Point) -> List<Point> {
  var found = List<Point>(), last_filled: Int? = none
  for end in 0..@axis.of(@solid.size) {
    if not @solid.at(@axis.moved(line, end)) { continue }
    start = replace(edit last_filled, end) else continue
    if end == start + 1 { continue }
    floors = @leaps.map(leap => line.plus(leap)).filter(floor => @is_unbroken(floor, start, end))
    if floors.is_empty() { continue }
    for level in start + 1..end {
      if @steps.any(step => @solid.is_plastic(@axis.moved(line, level).plus(step))) { continue }
      for floor in floors { found.push(@axis.moved(floor, level)) }
    }
  }

  found
}

fn Layers.is_unbroken(self, line: Point, start: Int, end: Int) -> Bool {
  for level in start..=end {
    if not @solid.is_plastic(@axis.moved(line, level)) { return false }
  }

  true
}

// The floors of all the grooves, with a list for each layer.
fn Layers.floors(self) -> List<List<Point>> {
  lines = Grid.of(@axis.moved(@solid.size, 1), line => line)
  var found = List.filled(@axis.of(@solid.size), List<Point>())
  for floors in parallel.map(lines.cells, line => @floors_beside(line)) {
    for cube in floors { found[@axis.of(cube)].push(cube) }
  }

  found
}

// Returns the islands that include these cubes, which are all in one layer.
fn Layers.islands_with(self, cubes: [Point]) -> List<List<Point>> {
  if cubes.is_empty() { return [] }
  var found = List<List<Point>>(), seen = Grid.of(@axis.moved(@solid.size, 1), _ => false)
  for first in cubes {
    var island = List<Point>(), pending: List<Point> = [first]
    while pending.pop() is some(cube) {
      if not @solid.is_plastic(cube) { continue }
      if replace(edit seen.cells[seen.index(@axis.moved(cube, 0))], true) { continue }
      island.push(cube)
      for step in @steps { pending.push(cube.plus(step)) }
    }

    if not island.is_empty() { found.push(island) }
  }

  found
}

// The squared diameter of the largest circle that fits, centered at any whole or half cube.
fn Layers.circle_in(self, island: [Point]) -> u32 {
  box = Bounds.around(island)
  size = box.high.combine(box.low, (high, low) => 2 * (high - low) + 3)
  var field = Grid.of(@axis.moved(size, 1), _ => u32(0))

  // A point on a cube's edge or corner is inside if the neighbors that share it are plastic.
  for step in @steps + [Point(0, 0, 0)] {
    sharing = @steps.filter(other => other.combine(step, (a, b) => a * b) == other.map(n => n * n))
    for cube in island {
      if not sharing.all(other => @solid.is_plastic(cube.plus(other))) { continue }
      point = center(cube.combine(box.low, (n, low) => n - low)).plus(step)
      field.cells[field.index(@axis.moved(point, 0))] = u32.max_value()
    }
  }

  (across, along) = @axis.others()
  distance.transform(edit field, across)
  distance.transform(edit field, along)
  field.cells.max() else panic("a grid has a cell")
}

fn Layers.hidden_neck(self, island: [Point], depth: Grid<u32>, wall: Grid<u32>) -> Narrowing? {
  // The circle is at least as wide as any cube's depth, which rules out most islands cheaply.
  deepest = island.map(cube => depth.at(cube)).max() else panic("an island has a cube")
  if not hides(wall, island, deepest) { return none }
  width_squared = @circle_in(island)
  if not hides(wall, island, width_squared) { return none }
  Narrowing { width_squared, cubes: copy island }
}

// Returns the necks that these walls hide.
pub fn hidden_necks(solid: Grid<Bool>, depth: Grid<u32>, wall: Grid<u32>) -> List<Narrowing> {
  Axis.all.flat_map(axis => {
    layers = Layers(solid, axis)
    parallel
      .map(layers.floors(), floors => {
        layers.islands_with(floors).filter_map(island => layers.hidden_neck(island, depth, wall))
      })
      .flat_map(found => found)
  })
}
