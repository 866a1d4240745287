// The text form of a part: layers of `#` and `.` from the bottom up, with blank lines between.
import ./grid { Grid, Point }

pub type Problem =
  | bad_character(line: Int, column: Int)
  | uneven_row(line: Int, found: Int, expected: Int)
  | uneven_layer(line: Int, found: Int, expected: Int)
  | no_cubes

pub Problem is Shown {
  fn text(self) -> LogLine {
    match self {
      :bad_character(line, column) => "line {line}, column {column}: expected # or ."
      :uneven_row(line, found, expected) =>
        "line {line}: this row's length is {found}, but the first row's is {expected}"
      :uneven_layer(line, found, expected) =>
        "line {line}: this layer's row count is {found}, but the first layer's is {expected}"
      :no_cubes => "the part has no filled cubes"
    }
  }
}

type Row { line: Int, text: [u8] }

// Every layer that's returned has at least one row.
fn split_layers(text: [u8]) -> List<List<Row>> {
  var layers = List<List<Row>>(), rows = List<Row>(), line = 0
  for raw in text.split('\n') {
    line += 1
    row = raw.trim_end()
    if row.starts_with(";") { continue }
    if not row.is_empty() {
      rows.push(Row { line, text: row })
    } else if not rows.is_empty() {
      layers.push(replace(edit rows, []))
    }
  }

  if not rows.is_empty() { layers.push(rows) }
  layers
}

pub const byte_order_mark: [u8] = [0xef, 0xbb, 0xbf]

// Whether the first line that isn't blank or a comment is a row of cubes.
pub fn begins_with_row(text: [u8]) -> Bool {
  for raw in (text.strip_prefix(byte_order_mark) else text).split('\n') {
    row = raw.trim_end()
    if not row.is_empty() and not row.starts_with(";") {
      return row.all(symbol => symbol is '#' | '.')
    }
  }

  false
}

// A cell is true where the part has a cube.
pub fn parse(text: [u8]) -> Grid<Bool> {
  layers = split_layers(text.strip_prefix(byte_order_mark) else text)
  first = layers.first() else fail Problem.no_cubes
  size = Point(first[0].text.size, first.size, layers.size)

  var cells = List<Bool>()
  for rows in layers {
    for row in rows {
      if row.text.find_where(symbol => symbol is not '#' | '.') is some(at) {
        fail Problem.bad_character(row.line, at + 1)
      }

      if row.text.size != size.x { fail Problem.uneven_row(row.line, row.text.size, size.x) }
      for symbol in row.text { cells.push(symbol == '#') }
    }

    if rows.size != size.y { fail Problem.uneven_layer(rows[0].line, rows.size, size.y) }
  }

  if not cells.has(true) { fail Problem.no_cubes }
  Grid { size, cells }
}

pub fn format(solid: Grid<Bool>) -> Text {
  var text = ""
  for z in 0..solid.size.z {
    if z > 0 { text.add("\n") }
    text.add("; z = {z}\n")
    for y in 0..solid.size.y {
      for x in 0..solid.size.x {
        text.push(if solid.at(Point(x, y, z)) { '#' } else { '.' })
      }

      text.add("\n")
    }
  }

  text
}
