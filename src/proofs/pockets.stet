// Why a pocket is open to its side, and has a floor behind each of its cubes.
part of pockets

// Where a cube is in the grid of sideways distances.
spec fn bordered(cube: Point) -> Point {
  require -1 <= cube.x <= 1 << 41, -1 <= cube.y <= 1 << 41, -1 <= cube.z <= 1 << 41

  Point { x: cube.x + 1, y: cube.y + 1, z: cube.z + 1 }
}

spec fn is_within_border(size: Point, cube: Point) -> Bool {
  -1 <= cube.x <= size.x and -1 <= cube.y <= size.y and -1 <= cube.z <= size.z
}

spec fn has_border(measured: Measurement, grid: Grid<u32>) -> Bool {
  size = measured.wall.size
  grid.size.x == size.x + 2 and grid.size.y == size.y + 2 and grid.size.z == size.z + 2
}

// A sideways distance above 1 means that a cube and the four beside it are plastic.
spec fn shows_edges(measured: Measurement, side: Side, sideways: Grid<u32>) -> Bool {
  has_border(measured, sideways) and every cube: Point {
    if is_within_border(measured.wall.size, cube) and length_at(sideways, bordered(cube)) > 1 {
      every other: Point {
        if side.level(other) == side.level(cube) and steps_apart(cube, other) <= 1 {
          is_plastic(measured, other)
        }
      }
    }
  }
}

proof fn transforms_show_edges(
  measured: Measurement,
  side: Side,
  costs: Grid<u32>,
  across: Axis,
  rows: Grid<u32>,
  along: Axis,
  sideways: Grid<u32>,
) {
  require has_border(measured, costs), across != along, across != side.axis, along != side.axis
  require every cube: Point {
    if is_within_border(measured.wall.size, cube) and not is_plastic(measured, cube) {
      length_at(costs, bordered(cube)) == 0
    }
  }

  require is_transformed(costs, across, rows), is_transformed(rows, along, sideways)
  claim shows_edges(measured, side, sideways)

  prove every cube: Point {
    every other: Point {
      if is_within_border(measured.wall.size, cube)
          and side.level(other) == side.level(cube)
          and steps_apart(cube, other) <= 1
          and not is_plastic(measured, other) {
        length_at(sideways, bordered(cube)) <= 1
      }
    }
  } by {
    spec air = if is_plastic(measured, cube) { other } else { cube }
    spec corner = along.moved(bordered(cube), along.of(bordered(air)))
    no_site_is_lower(rows, along, sideways, bordered(cube), along.of(bordered(air)))
    no_site_is_lower(costs, across, rows, corner, across.of(bordered(air)))
    prove across.moved(corner, across.of(bordered(air))) == bordered(air)
    spec (first, second) = (along.of(cube) - along.of(air), across.of(cube) - across.of(air))

    prove square(first) + square(second) <= 1 by { square_grows(first, first.abs()) }
  }
}

// One of the `count` cubes that run inward from `first`.
spec fn is_in_run(side: Side, first: Point, count: Int, cube: Point) -> Bool {
  side.level(cube) - side.level(first) == steps_apart(first, cube) < count
}

proof fn deep_cube_backs(measured: Measurement, side: Side, outer: Point, inner: Point) {
  require side.is_in_front(outer, inner),
    share_face(outer, inner),
    length_at(measured.depth, inner) > 1
  claim is_backed(measured, side, outer)

  prove every other: Point {
    if side.level(other) == side.level(outer) + 1 and steps_apart(outer, other) <= 2 {
      other == inner or share_face(inner, other)
    }
  }
}

proof fn line_joins_pocket(
  measured: Measurement,
  side: Side,
  first: Point,
  way: [Point],
  core: [Point],
  pocket: [Point],
  joined: [Point],
) {
  require is_pocket(measured, side, pocket)
  require every cube in way { is_backed(measured, side, cube) }
  require every cube: Point {
    way.has(cube) == (side.is_in_front(cube, first) and is_plastic(measured, cube))
  }

  require every cube in core {
    is_plastic(measured, cube) and is_backed(measured, side, cube)
  }

  require every cube: Point { core.has(cube) == is_in_run(side, first, core.size, cube) }
  require every cube: Point {
    joined.has(cube) == (pocket.has(cube) or way.has(cube) or core.has(cube))
  }

  claim is_pocket(measured, side, joined) by { cases side }
}
