import random
import ./bodies { box_mesh, inside_out, jumble, moved }
import ./dicing_model { Model }
import ./grid { face_steps }
import ./mesh
import ./part_file
import ./shapes { Turn, shape, turned }

// The edge is in millionths, as the corners are. Returns none if no cube is filled.
fn cubes(triangles: [Triangle], edge: Int) -> Grid<Bool>? {
  diced = dice(Mesh(triangles), Length.units(edge)) catch e {
    if e is Problem(:no_cubes) { return none }
    panic("{e}")
  }

  diced.solid
}

fn bar(from: Int, to: Int) -> List<Triangle> { box_mesh(Point(from, 0, 0), Point(to, 10, 10)) }

fn row(triangles: [Triangle]) -> Text {
  part_file.format(cubes(triangles, 10) else return "").lines()[1]
}

test "overlapping bodies merge, and a cavity stays empty" {
  expect row(bar(0, 30) + bar(10, 40) + bar(60, 70)) == "####..#"
  expect row(inside_out(bar(0, 20) + bar(30, 40))) == "##.#"
  cased = box_mesh(Point(0, 0, 0), Point(50, 30, 30))
    + inside_out(box_mesh(Point(10, 10, 10), Point(40, 20, 20)))
  expect cubes(cased, 10) == shape(Point(5, 3, 3), at => not (1 <= at.x <= 3 and at.y == 1 == at.z))
}

test "a center that's on a face is plastic" {
  expect row(bar(0, 15) + bar(35, 50)) == "##.##"
  expect row(bar(0, 14) + bar(36, 50)) == "#...#"
}

test "a film fills the cube that's nearer to it, or both if they tie" {
  ends = bar(0, 10) + bar(50, 60)
  expect row(ends + bar(27, 32)) == "#.#..#"
  expect row(ends + bar(28, 33)) == "#..#.#"
  expect row(ends + each(bar(28, 32), bar(30, 30))) == "#.##.#"
  expect row(ends + bar(26, 27) + bar(32, 33)) == "#.#..#"
}

test "a film that's beside a plastic center fills nothing more" {
  expect row(bar(0, 10) + bar(13, 14) + bar(30, 40)) == "#..#"
}

test "a film that's beyond the last center fills the last cube" {
  expect row(bar(0, 1) + bar(43, 44)) == "#..#"
  expect row(bar(0, 50) + inside_out(box_mesh(Point(10, 2, 2), Point(40, 8, 8)))) == "#####"
}

test "a grid may have 64,000,000 cubes, and one has to be filled" {
  specks = [[Point(0, 0, 0); 3], [Point(64_000_001, 0, 0); 3]]
  expect dice(Mesh(specks), 0.000001) fails Problem.too_many_cubes
  expect cubes([[Point(0, 0, 0); 3], [Point(20, 20, 20); 3]], 10) is none
}

test "the largest cube holds the largest mesh" {
  largest =
    box_mesh(Point(0, 0, 0).map(_ => -mesh.farthest), Point(0, 0, 0).map(_ => mesh.farthest))
  expect cubes(largest, Int.max_value())?.cells == [true]
  expect dice(Mesh(largest), 0.000001) fails Problem.too_many_cubes
}

type Edge = Int where 1 <= it <= 5

// The coordinates are few, so that lines often hit faces, edges and corners.
fn drawn(seed: u64, edge: Edge) -> List<Triangle> { jumble(seed, edge * (2 + Int(seed % 3))) }

test "the cubes match the slow version's" (seed: u64, edge: Edge) {
  triangles = drawn(seed, edge)
  expected = Model(triangles, edge).cubes()
  expect cubes(triangles, edge) == if expected.cells.has(true) { some(expected) } else { none }
}

test "no triangle lies between two empty cubes that share a face" (seed: u64, edge: Edge) {
  triangles = drawn(seed, edge)
  model = Model(triangles, edge)
  solid = cubes(triangles, edge) else shape(model.size, _ => false)
  for index, filled in solid.cells {
    cube = solid.point(index)
    for other in face_steps.map(step => cube.plus(step)) {
      expect filled
        or (solid.has(other) and solid.at(other))
        or model.to_surface(cube, other) is none
    }
  }
}

test "a mesh that's as large as allowed has the same cubes as a small one" (seed: u64, edge: Edge) {
  (triangles, scale) = (jumble(seed, 20), 9_999_999_999)
  large = moved(triangles, corner => corner.map(n => n * scale - mesh.farthest))
  expect cubes(large, edge * scale) == cubes(triangles, edge)
}

test "a quarter turn of the mesh turns its cubes" (seed: u64, edge: Edge, turn: Turn) {
  triangles = jumble(seed, 20)
  turned_mesh = moved(triangles, at => match turn {
    :about_x => Point(at.x, at.z, -at.y)
    :about_z => Point(at.y, -at.x, at.z)
  })

  expect cubes(turned_mesh, edge) == cubes(triangles, edge).map(solid => turned(solid, turn))
}

test "the order of the triangles and of their corners changes nothing" (seed: u64, edge: Edge) {
  triangles = jumble(seed, 20)
  var rng = random.new(seed)
  var shuffled = triangles.map(corners => {
    first = rng.below(3)
    [corners[first], corners[(first + 1) % 3], corners[(first + 2) % 3]]
  })

  rng.shuffle(edit shuffled)
  expect cubes(shuffled, edge) == cubes(triangles, edge)
}
