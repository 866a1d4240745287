// The reports' wording. Roots are taken and rounded only here, after every verdict is in.
import ./grid { Bounds, Grid, Point }
import ./limits { Length, Limits, Number }
import ./slices
import ./spots { Spot }
import ./survey { Survey }
import ./trouble { Trouble, thickest_nearby }

// How many cubes of the surroundings a slice shows.
const margin = 3

table noun(trouble: Trouble) -> Str {
  :heavy  => "heavy lump"
  :thin   => "thin web"
  :abrupt => "abrupt change"
}

fn counted(count: Int, thing: Str) -> Text { count.with_noun(thing, "{thing}s") }

fn number_text(number: Number) -> Text { number.text().without_trailing_zeros() }

// Shows a squared thickness as a length, with two more decimal places than the cube's edge has.
fn thickness_text(wall: u32, cube: Length) -> Text {
  edge = number_text(cube)
  places = 2 + (edge.cut('.').1?.size else 0)
  length = F64(wall).sqrt() * F64(cube.units) / F64(10.pow(Number.places))
  length.to_fixed(places).without_trailing_zeros()
}

test thickness_text {
  100, 1   => "10"
  2, 1     => "1.41"
  2, 0.005 => "0.00707"
}

fn summary(survey: Survey) -> Text {
  size = survey.measured.wall.size
  walls = survey.measured.wall.cells.filter(wall => wall > 0)
  (some(thinnest), some(thickest)) = (walls.min(), walls.max()) else panic("a part has a cube")
  cube = survey.limits.cube
  counts = Trouble.all.map(trouble => counted(survey.spots(trouble).size, noun(trouble)))
  "{counted(walls.size, "cube")} in a grid of {size.x} x {size.y} x {size.z}, with walls from "
    + "{thickness_text(thinnest, cube)} to {thickness_text(thickest, cube)} thick.\n"
    + "{counts.join(", ")}.\n"
}

// Says how a spot's worst cube breaks its limit.
fn complaint(spot: Spot, walls: Grid<u32>, limits: Limits) -> Text {
  own = thickness_text(walls.at(spot.worst), limits.cube)
  breach = match spot.trouble {
    :heavy => "above the maximum of {number_text(limits.max)}"
    :thin => "below the minimum of {number_text(limits.min)}"
    :abrupt => {
      nearby = thickness_text(thickest_nearby(walls, spot.worst), limits.cube)
      "near a wall of {nearby}, which is over {number_text(limits.ratio)} times that"
    }
  }

  "{own} thick at {spot.worst}, {breach}"
}

table mark(trouble: Trouble) -> Char {
  :heavy  => 'H'
  :thin   => 't'
  :abrupt => '!'
}

const key = "In the slices: . air, # sound, H heavy, t thin, ! abrupt"

// A cube that has two kinds of trouble shows `preferred`, if that's one of them.
fn symbol(survey: Survey, cube: Point, preferred: Trouble) -> Char {
  wall = survey.measured.wall
  if wall.at(cube) == 0 { return '.' }
  if preferred.is_at(cube, wall, survey.limits) { return mark(preferred) }
  trouble = Trouble.all.first_where(kind => kind.is_at(cube, wall, survey.limits)) else return '#'
  mark(trouble)
}

// Lists every spot, and draws the worst `drawn` of each kind.
pub fn check_report(survey: Survey, drawn: Int) -> Text {
  wall = survey.measured.wall
  var text = summary(survey)
  if drawn > 0 and not survey.is_sound() { text.add("{key}, @ the spot's worst cube.\n") }
  for trouble in Trouble.all {
    for rank, spot in survey.spots(trouble) {
      bounds = Bounds.around(spot.cubes)
      text.add("\n{noun(trouble)} {rank + 1}: {complaint(spot, wall, survey.limits)}\n")
      text.add("  {counted(spot.cubes.size, "cube")} in {bounds}\n")
      if rank >= drawn { continue }
      text.add(slices.draw(wall.window(bounds, margin), spot.worst, cube => {
        if cube == spot.worst { '@' } else { symbol(survey, cube, preferred: trouble) }
      }))
    }
  }

  text
}
