import random
import ./model
import ./shapes { block, shape }

fn kept_in(part: Part, text: Str) -> Bounds {
  box = KeptBox.read(text) else panic("{text} isn't a box")
  box.cubes_in(part)
}

fn typed_part() -> Part {
  Part { solid: shape(Point(4, 4, 4), cube => cube.z < 2 or cube.x == 0), in_mesh: none }
}

// It has 16 x 12 x 8 cubes, from (-4, -1, 10) to (4, 5, 14).
fn mesh_part() -> Part {
  extent = Bounds {
    low: Point(-4, -1, 10).map(n => n * millionths),
    high: Point(4, 5, 14).map(n => n * millionths),
  }

  Part { solid: block(16, 12, 8), in_mesh: Placement.centered(extent, 0.5) }
}

test "a box is six numbers, with up to six decimal places" {
  expect KeptBox.read(each("", "1,2,3,4,5", "1,2,3,4,5,6,7", "1,2,3,4,5,6,", "1 2 3 4 5 6")) is none
}

test "a box is refused if one of its six words isn't such a number" {
  word = each("", "x", " 1", "-", ".", "--1", "-+1", "1.2.3", "nan", "inf", "0.0000001", "1.0e-9")
  expect KeptBox.read("0,0,0,1,1,{word}") is none
}

test "a typed part's box counts cubes, from any two opposite corners" {
  text = each("1,-2,0,3,9,1", "3,9,1,1,-2,0", "3,-2,1,1,9,0", "+1,-2.0,0,3,9,1")
  expect kept_in(typed_part(), text) == Bounds { low: Point(1, -2, 0), high: Point(3, 9, 1) }
}

test "a typed part's box has to have whole numbers" {
  text = each("0,0,0,1,1,1.5", "-0.000001,0,0,1,1,1", "0,0,0,1,99999999999999999999.5,1")
  expect kept_in(typed_part(), text) fails :not_whole(_)
}

test "a box that has only air, or misses the grid, is refused" {
  text = each("1,0,2,3,3,3", "4,0,0,9,3,3", "0,-1,0,3,-1,3", "0,0,99999999999999999999,3,3,4")
  expect kept_in(typed_part(), text) fails :no_cube(_)
}

test "a box may be of any size" {
  far = "9".repeat(each(13, 19, 50))
  for part in [typed_part(), mesh_part()] {
    cubes = kept_in(part, "-{far},{far},-{far},{far},-{far},{far}")
    expect model.all_cubes(part.solid.size).all(cube => cubes.has(cube))
  }
}

test "in a mesh, a box keeps the cubes that it reaches inside by any amount" {
  (text, low, high) = each(
    ("-3,3,11,-2,4,12", Point(2, 2, 2), Point(3, 3, 3)),
    ("-3.000001,2.999999,10.999999,-1.999999,4.000001,12.000001", Point(1, 1, 1), Point(4, 4, 4)),
    ("0.1,0.1,10.1,0.1,0.1,10.1", Point(8, 9, 0), Point(8, 9, 0)),
  )
  expect kept_in(mesh_part(), text) == Bounds { low, high }
}

test "in a mesh, a box keeps no cube that it only touches" {
  text = each("4,0,10,6,5,14", "-9,5,0,9,9,20", "-9,-9,0,9,9,10", "0,-9,0,0,9,20")
  expect kept_in(mesh_part(), text) fails :no_cube(_)
}

type Edge = Int where 1 <= it <= 5

// Everything is a few millionths across, so faces often meet, and can lie between two millionths.
test "in a mesh, a box keeps the cubes whose faces, as a report gives them, overlap it" (
  seed: u64,
  edge: Edge,
) {
  var rng = random.new(seed)
  corners = [0; 4].map(_ => Point(0, 0, 0).map(_ => rng.below(15) - 7))
  (extent, box) = (Bounds.around(corners[..2]), Bounds.around(corners[2..]))
  placed = Placement.centered(extent, Number.units(edge))
  size = Point(6, 5, 4)
  kept = KeptBox { typed: "", low: box.low, high: box.high }.reached_cubes(placed, size)
  for cube in model.all_cubes(size) {
    (least, greatest) = placed.faces(Bounds { low: cube, high: cube })
    expect kept.has(cube)
      == (2 * box.low.x < greatest.x
        and 2 * box.high.x > least.x
        and 2 * box.low.y < greatest.y
        and 2 * box.high.y > least.y
        and 2 * box.low.z < greatest.z
        and 2 * box.high.z > least.z)
  }
}
