// Whole-number points, boxes of them, and a value for each point of a box.

pub data Point { x: Int, y: Int, z: Int }

pub fn Point.new(x: Int, y: Int, z: Int) -> Point { Point { x, y, z } }

pub fn Point.map(self, change: fn(Int) -> Int) -> Point {
  Point(change(@x), change(@y), change(@z))
}

// The cells are in order of z, then y, then x.
pub data Grid<T> { size: Point, cells: List<T> }

pub fn Grid.index(self, point: Point) -> Int { (point.z * @size.y + point.y) * @size.x + point.x }

pub fn Grid.point(self, index: Int) -> Point {
  row = index / @size.x
  Point(index % @size.x, row % @size.y, row / @size.y)
}

pub fn Grid.at<T: Plain>(self, point: Point) -> T { @cells[@index(point)] }

test "each cell has its own point" {
  grid = Grid { size: Point(2, 3, 4), cells: List.filled(24, false) }
  expect grid.point(23) == Point(1, 2, 3)
  for index in 0..24 { expect grid.index(grid.point(index)) == index }
}
