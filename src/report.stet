// The reports' wording. Roots are taken and rounded only here, after every verdict is in.
import ./grid { Bounds, Grid }
import ./limits { Length, Limits, Number }
import ./spots { Spot }
import ./survey { Survey }
import ./trouble { Trouble, thickest_nearby }

table noun(trouble: Trouble) -> Str {
  :heavy  => "heavy lump"
  :thin   => "thin web"
  :abrupt => "abrupt change"
}

fn counted(count: Int, thing: Str) -> Text { count.with_noun(thing, "{thing}s") }

fn number_text(number: Number) -> Text { number.text().without_trailing_zeros() }

// Shows a squared thickness as a length, with two more decimal places than the cube's edge has.
fn thickness_text(wall: u32, cube: Length) -> Text {
  edge = number_text(cube)
  places = 2 + (edge.cut('.').1?.size else 0)
  length = F64(wall).sqrt() * F64(cube.units) / F64(10.pow(Number.places))
  length.to_fixed(places).without_trailing_zeros()
}

test thickness_text {
  100, 1   => "10"
  2, 1     => "1.41"
  2, 0.005 => "0.00707"
}

fn summary(survey: Survey) -> Text {
  size = survey.measured.wall.size
  walls = survey.measured.wall.cells.filter(wall => wall > 0)
  (some(thinnest), some(thickest)) = (walls.min(), walls.max()) else panic("a part has a cube")
  cube = survey.limits.cube
  counts = Trouble.all.map(trouble => counted(survey.spots(trouble).size, noun(trouble)))
  "{counted(walls.size, "cube")} in a grid of {size.x} x {size.y} x {size.z}, with walls from "
    + "{thickness_text(thinnest, cube)} to {thickness_text(thickest, cube)} thick.\n"
    + "{counts.join(", ")}.\n"
}

// Says how a spot's worst cube breaks its limit.
fn complaint(spot: Spot, walls: Grid<u32>, limits: Limits) -> Text {
  own = thickness_text(walls.at(spot.worst), limits.cube)
  breach = match spot.trouble {
    :heavy => "above the maximum of {number_text(limits.max)}"
    :thin => "below the minimum of {number_text(limits.min)}"
    :abrupt => {
      nearby = thickness_text(thickest_nearby(walls, spot.worst), limits.cube)
      "near a wall of {nearby}, which is over {number_text(limits.ratio)} times that"
    }
  }

  "{own} thick at {spot.worst}, {breach}"
}

pub fn check_report(survey: Survey) -> Text {
  var text = summary(survey)
  for trouble in Trouble.all {
    for rank, spot in survey.spots(trouble) {
      text.add(
        "\n{noun(trouble)} {rank + 1}: {complaint(spot, survey.measured.wall, survey.limits)}\n"
      )
      text.add("  {counted(spot.cubes.size, "cube")} in {Bounds.around(spot.cubes)}\n")
    }
  }

  text
}
