// Draws the three slices through a cube as text.
import ./grid { Axis, Bounds, Point }

const page_width = 100
const indent = "  "
const gutter = "    "

table View | fixed: Axis | columns: Axis | rows: Axis {
  plan     | :z          | :x            | :y
  front    | :y          | :x            | :z
  side     | :x          | :y            | :z
}

type Panel { lines: List<Text> }

fn Panel.width(self) -> Int {
  @lines.map(line => line.size).max() else panic("a panel has a title")
}

fn View.panel(self, window: Bounds, through: Point, symbol: fn(Point) -> Char) -> Panel {
  (left, right) = (@columns.of(window.low), @columns.of(window.high))
  (first, last) = (@rows.of(window.low), @rows.of(window.high))
  label_width = "{last}".size

  var ruler = "{@rows.name.pad_start(label_width)} "
  for column in left..=right { ruler.add_int(column % 10) }

  var picture = List<Text>()
  for row in first..=last {
    var line = "{"{row}".pad_start(label_width)} "
    for column in left..=right {
      line.push_char(symbol(@columns.moved(@rows.moved(through, row), column)))
    }

    picture.push(line)
  }

  // A layer is drawn as it is in the part's file, and the other slices have the top at the top.
  if @rows is :z { picture.reverse() }
  title = "{@fixed.name} = {@fixed.of(through)}, {@columns.name} from {left} to {right}"
  Panel { lines: [title, ruler] + picture }
}

fn side_by_side(panels: [Panel]) -> Panel {
  var lines = List<Text>(), left = 0
  for panel in panels {
    for row, line in panel.lines {
      if row == lines.size { lines.push("") }
      lines[row] = lines[row].pad_end(left) + line
    }

    left += panel.width() + gutter.size
  }

  Panel { lines }
}

// The slices stand side by side if they fit the page, and otherwise one below another.
pub fn draw(window: Bounds, through: Point, symbol: fn(Point) -> Char) -> Text {
  var panels = View.all.map(view => view.panel(window, through, symbol))
  joined = side_by_side(panels)
  if indent.size + joined.width() <= page_width { panels = [joined] }

  var text = ""
  for panel in panels {
    text.add("\n")
    for line in panel.lines { text.add("{indent}{line}\n") }
  }

  text
}
