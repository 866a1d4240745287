// Turns a mesh into cubes, by following every line of centers along each of the three axes.
import ./grid { Axis, Grid, Point }
import ./limits { Length }
import ./mesh { Mesh, Triangle }
import ./placement { Placement, size_for }
import ./touches { Fraction, Stretch, Touch, section, touch }

const most_cubes = 64_000_000

pub type Problem = too_many_cubes | no_cubes

pub Problem is Shown {
  fn text(self) -> LogLine {
    match self {
      :too_many_cubes => "this --cube makes a grid of over 64,000,000 cubes"
      :no_cubes => "the mesh fills no cube"
    }
  }
}

pub data Diced { solid: Grid<Bool>, placement: Placement }

pub fn dice(mesh: Mesh, cube: Length) -> Diced {
  extent = mesh.bounds()
  (size, placement) = (size_for(extent, cube), Placement.centered(extent, cube))
  if i128(size.x) * size.y * size.z > most_cubes { fail Problem.too_many_cubes }

  by_axis = Axis.all.map(axis => {
    triangles = mesh.triangles.map(
      triangle => with_corners(triangle, at => led_by(axis, placement.offset(at)))
    )
    fill_rows(triangles, led_by(axis, size), Centers { edge: cube.units })
  })

  solid = Grid.of(size, at => Axis.all.any(axis => by_axis[Int(axis)].at(led_by(axis, at))))
  if not solid.cells.has(true) { fail Problem.no_cubes }
  Diced { solid, placement }
}

fn with_corners(triangle: Triangle, change: fn(Point) -> Point) -> Triangle {
  [change(triangle[0]), change(triangle[1]), change(triangle[2])]
}

// Turns space so that this axis lies along x.
fn led_by(axis: Axis, point: Point) -> Point {
  match axis {
    :x => point
    :y => Point(point.y, point.z, point.x)
    :z => Point(point.z, point.x, point.y)
  }
}

// The cubes' centers along an axis. They're in half millionths from the first, and `edge` is in
// whole ones. Twice the edge may not fit in an Int, if the grid has just one cube.
data Centers { edge: Int } where edge > 0

fn Centers.at(self, number: Int) -> Int { 2 * (number * @edge) }

fn Centers.last_up_to(self, position: Int) -> Int {
  claim 2 * result * @edge <= position < 2 * (result + 1) * @edge

  position.floor_div(2).floor_div(@edge)
}

// Both ends are included.
data Span { first: Int, last: Int }

fn Centers.between(self, low: Int, high: Int) -> Span {
  Span { first: -@last_up_to(-low), last: @last_up_to(high) }
}

fn Centers.within(self, stretch: Stretch) -> Span {
  @between(stretch.from.ceiling(), stretch.to.floor())
}

fn Centers.beside(self, triangle: Triangle, axis: Axis) -> Span {
  (a, b, c) = (axis.of(triangle[0]), axis.of(triangle[1]), axis.of(triangle[2]))
  @between(min(a, min(b, c)), max(a, max(b, c)))
}

// The rows that meet a triangle at this height.
fn Centers.across(self, triangle: Triangle, z: Int) -> Span {
  @within(section(triangle, :z, z, :y))
}

// A triangle, and the layers or rows that it reaches.
data Reach { triangle: Triangle, span: Span }

// Visits each number in `range` that some triangles reach, with those triangles.
fn sweep(range: Span, reaches: [Reach], visit: fn(Int, [Reach])) {
  var waiting =
    reaches.filter(reach => max(reach.span.first, range.first) <= min(reach.span.last, range.last))
  waiting.sort_by_int(reach => -reach.span.first)
  var active = List<Reach>()
  for number in range.first..=range.last {
    while waiting.last() is some(next) and next.span.first <= number {
      active.push(next)
      _ = waiting.pop()
    }

    active.retain(reach => reach.span.last >= number)
    if not active.is_empty() { visit(number, active) }
  }
}

// The layers are shared among the cores in this many bands.
const bands = 16

// Fills the cubes that the lines along x call for.
fn fill_rows(triangles: [Triangle], size: Point, centers: Centers) -> Grid<Bool> {
  // A tall sliver that falls between two rows needn't be cut in every layer.
  reaches = triangles.filter_map(triangle => {
    rows = centers.beside(triangle, :y)
    if rows.first > rows.last {
      none
    } else {
      Reach { triangle, span: centers.beside(triangle, :z) }
    }
  })

  area = size.x * size.y
  var cells = List.filled(area * size.z, false)
  cells.parallel_chunks(area * size.z.ceil_div(bands), (start, edit band) => {
    layers = Span { first: start / area, last: (start + band.size) / area - 1 }
    sweep(layers, reaches, (z, in_layer) => {
      first = z * area - start
      fill_layer(edit band[first..first + area], size, in_layer, centers.at(z), centers)
    })
  })

  Grid { size, cells }
}

fn fill_layer(edit layer: [Bool], size: Point, in_layer: [Reach], z: Int, centers: Centers) {
  reaches = in_layer.map(reach => Reach { ..reach, span: centers.across(reach.triangle, z) })
  sweep(Span { first: 0, last: size.y - 1 }, reaches, (y, in_row) => {
    met = in_row.map(reach => touch(reach.triangle, centers.at(y), z))
    for x, is_filled in fill_line(met, size.x, centers) { layer[y * size.x + x] = is_filled }
  })
}

// The gap between two centers has the first one's number, and includes that center.
fn Centers.gap_of(self, point: Fraction) -> Int { @last_up_to(point.floor()) }

spec fn is_covered(line: [Bool], gap: Int) -> Bool {
  line.get(gap) == true or line.get(gap + 1) == true
}

// Says which of a line's cubes to fill, given all that the line touches.
fn fill_line(met: [Touch], count: Int, centers: Centers) -> List<Bool> {
  // No wall vanishes: wherever the line is on a triangle, a cube on one side or the other is
  // filled.
  claim every each in met {
    every gap in centers.gap_of(each.stretch.from)..=centers.gap_of(each.stretch.to) {
      is_covered(result, gap)
    }
  }

  plastic = plastic_centers(met, count, centers)
  found = films(met, plastic, centers)
  var filled = copy plastic
  for gap, film in found {
    invariant every number in 0..count { filled[number] or not plastic[number] }
    invariant every done: Int {
      if found.has(done) and not _rest.has(done) { is_covered(filled, done) }
    }

    if gap == -1 {
      filled[0] = true
    } else if gap == count - 1 {
      filled[gap] = true
    } else {
      // If the line were reversed between the two centers, the film would begin here.
      mirrored = film.to.taken_from(centers.at(gap) + centers.at(gap + 1))
      if not mirrored.is_below(film.from) { filled[gap] = true }
      if not film.from.is_below(mirrored) { filled[gap + 1] = true }
    }
  }

  prove every each in met { is_covered(filled, centers.gap_of(each.stretch.from)) }
  prove every each in met {
    centers.within(each.stretch).first <= centers.gap_of(each.stretch.from) + 1
  }

  filled
}

// For each gap with plastic in it but at neither center, where that plastic begins and ends.
fn films(met: [Touch], plastic: [Bool], centers: Centers) -> Map<Int, Stretch> {
  claim every each in met {
    gap = centers.gap_of(each.stretch.from)
    is_covered(plastic, gap) or result.has(gap)
  }

  var found = Map<Int, Stretch>()
  for each in met {
    gap = centers.gap_of(each.stretch.from)
    if plastic.get(gap) == true or plastic.get(gap + 1) == true { continue }
    edit film = found.get_or_insert(gap, each.stretch)
    film = film.widened(each.stretch.from).widened(each.stretch.to)
  }

  found
}

// A center is plastic if it's on a triangle, or if the winding number there isn't zero.
fn plastic_centers(met: [Touch], count: Int, centers: Centers) -> List<Bool> {
  claim result.size == count
  claim every each in met {
    every number in centers.within(each.stretch).first..=centers.within(each.stretch).last {
      result.get(number) == true
    }
  }

  var plastic = List.filled(count, false), turns = List.filled(count + 1, 0)
  for each in met {
    on = centers.within(each.stretch)
    for number in on.first..=on.last { plastic[number] = true }
    turns[on.last + 1] += each.turn
  }

  var winding = 0
  for number in 0..count {
    winding += turns[number]
    if winding != 0 { plastic[number] = true }
  }

  plastic
}
