// Finds the largest block that includes each cube. A block is a solid cube of whole cubes.
//
// Unlike a ball, a block reaches right into a square edge. So a wall's blocks are as large at its
// edges as in its middle, and only what sticks out of it has smaller ones.
import ./grid { Axis, Grid, Point, neighbor_steps }

const steps_back: List<Point> = neighbor_steps.filter(step => max(step.x, max(step.y, step.z)) <= 0)

// Returns the side of each cube's block, or 0 for an empty cube.
pub fn largest_including(solid: Grid<Bool>) -> Grid<u32> {
  var sides = by_highest_corner(solid)
  for axis in Axis.all { spread_back(edit sides, axis) }
  sides
}

// For each cube, the side of the largest block that has it as its highest corner.
fn by_highest_corner(solid: Grid<Bool>) -> Grid<u32> {
  var sides = solid.map(_ => u32(0))
  for index, is_filled in solid.cells {
    if not is_filled { continue }
    cube = solid.point(index)
    var least = u32.max_value()
    for step in steps_back {
      other = cube.plus(step)
      least = min(least, if sides.has(other) { sides.at(other) } else { 0 })
    }

    sides.cells[index] = least + 1
  }

  sides
}

// Hands each block's side back along one axis, for the length of that side.
fn spread_back(edit sides: Grid<u32>, axis: Axis) {
  for index in 0..sides.cells.size {
    side = sides.cells[index]
    if side == 0 { continue }
    cube = sides.point(index)

    // A larger block just ahead reaches back at least as far, and so does one that's met behind.
    ahead = axis.moved(cube, axis.of(cube) + 1)
    if sides.has(ahead) and sides.at(ahead) > side { continue }
    for back in 1..Int(side) {
      behind = sides.index(axis.moved(cube, axis.of(cube) - back))
      if sides.cells[behind] >= side { break }
      sides.cells[behind] = side
    }
  }
}
