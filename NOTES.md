# Notes

## Rules that must always hold
1. A distance to the outside is exact, and never an estimate.
2. Each cube gets the largest ball that fits in the part and covers it.
3. A wall that's exactly at a limit passes, and one that's past it by any amount doesn't.
4. Every cube in trouble is in exactly one reported spot of that kind.
5. A hollow that I'm offered never leaves a new wall below my minimum.
6. A hollow can be reached straight from the side that I chose, and never breaks the part in two.
7. No kept cube is ever removed.
8. `hollow` never exits with 0 while a heavy lump is left.
9. Turning a part or a mesh by a quarter turn, or reordering a mesh's triangles, changes no verdict.
10. No wall of a mesh vanishes: two empty cubes that share a face never have plastic between their centers.
11. A saved mesh reads back, with the same `--cube`, as the same cubes.

For a mesh, rules 1 to 8 are about the cubes that it's turned into. For rule 6, cubes are joined only through shared faces, so plastic that hangs by an edge or a corner is already a separate piece.

## Other rules

### Measuring
- **A cube's wall** is the largest of its own ball and the walls of the neighbors that lie at least a whole cube deeper. The middle of a thin web has no such neighbor, so it keeps its ball. A slanted or curved wall is measured between the inner corners of its steps.
- **A bump** is narrower than all the plastic that it touches, where a cube's width is the side of the largest solid block of n x n x n cubes that includes it. It may graze a second wall, by an edge or a corner, if that wall joins its own within two cubes. If it has a face on each, or they're joined farther off, it's a neck. A square edge under a bump is judged again without the bump, and keeps the thicker wall. Each cube of the bump then takes the wall of the nearest cube that's left, or the thickest of those, if that's more than its own.
- **A neck** whose cubes would all read over a third thicker than it's wide gives each of them its width instead, or the cube's own ball if that's larger. There are two kinds:
  - A square neck is where a ball spans the plastic along an axis, from an inside corner to the surface opposite, with the bumps shaved off. Its cubes are those at the ball's center and its two ends. It doesn't count if the ball could roll a cube one way along some axis but not the other, as in a ridge's tip.
  - A grooved neck is a group of touching cubes in one layer that has a groove beside it, on one side or all round. The groove is air that's two cubes from the neck and touches no plastic in that layer. Along the axis it has a wall at each end, and a straight line of the neck's cubes joins those. The circle that gives its width is centered at a whole or half cube.
- **A low rib** gives its width only to the one or two cubes in the middle of its top, so its spot is a line. Its top may have any shape that stays within its sides.

### Hollowing
- **A pocket** leaves alone any line of cubes that has another wall in front of it, that would run up a rib or a side wall on its way out, or in which no cube to be cored has a ball above the maximum.
- **A wall is new** if it's below the minimum after hollowing, and thinner than it was. So a web that was already too thin doesn't block a hollow, unless the hollow makes it worse. The same goes for a square neck or a low rib, by its true width.
- **All the hollows are cut and measured together,** so that the order of the lumps decides nothing. Each new thin cube counts against the nearest hollow, or against all that tie for nearest. A thin lip, rib or web counts against the hollow that it's beside.
- **A lip** is the plastic between a removed cube and any that was already empty, so it's measured beside a side wall or a curved face too. It's one cube high if none of its cubes has plastic in front of it. Where a pocket's corner faces a notch's, the lip is the straight line between them, so 2.83 fails `--min 3`. Other corners may count whole cubes along that line.
- **A rib in a pocket** is the plastic between two opposite faces of 2 x 2 removed cubes, whatever left it. If `--keep` spared some of it, its sides needn't be flat, and it's the plastic between any two removed cubes in a row or a column.
- **A web in a pocket** is the plastic between two removed cubes. On a diagonal, it fills the rest of the rectangle that they span. Along a row, it gets wider at both ends. It's two cubes high if plastic still parts the two in the layer in front. One that slopes back at both sides is taken for a sleeve's rounded top, if its squared width in cubes is at least 12 times `--min` in whole cubes.
- **A fin** is a rib or a web below `--min`, in lines that were left alone because they'd run up the side of a step. A pocket that would leave one isn't reported. It loses each line that reaches the level of that step's top and is nearer than its wall to any air one layer down, from corner to corner. What's left is then tried, with the same wall.
- **A `--keep` box** keeps only plastic, so the air in it doesn't stand in a pocket's way. It may be flat, or just a point. In a mesh it then keeps the cubes that it's inside, and none if it lies along their faces. Its numbers are written as the limits are, so `2.0` and `1e3` are whole, and one that's written out in digits may be of any size.

### Reports
- **Spots** of one kind that are equally bad are listed largest first. Of a spot's equally bad cubes, the deepest is named, and then the most central. A tie after that goes by position, so a quarter turn can change which of two equal spots or cubes is named first.
- **A thickness** is shown with two more decimal places than `--cube` has. A heavy or thin spot's heading rounds away from the limit where rounding would reach or cross it. Any other figure that just misses a limit can print the same as the limit, or on its other side if the limit has more places than that.
- **Slices** show the whole spot and 3 cubes around it. They stand side by side if they fit in 100 columns. A cube with two kinds of trouble shows the spot's own kind, or else heavy or thin before abrupt.
- **A lump whose first pocket is withdrawn** is reported as "all were withdrawn", even if `--keep` leaves nothing of a later one.
- **The report** always goes to standard output, so `--out /dev/stdout` gives the part and then the report, which can't be read back as a part.

### Files and meshes
- **A file** is a binary STL if it has just the length that its count of triangles calls for. Otherwise it's a typed part if its first row is all `#` and `.`, a damaged binary STL if there's a zero byte in its first 84, and a text STL if it begins with `solid`. Anything else is refused as a typed part.
- **A text STL's** keywords may be in any letter case. A solid's name runs to the end of its line, and a normal is any three words. Nothing but another solid may follow `endsolid`.
- **A coordinate** is rounded before anything else is asked of it. So 100000.0000004 is in range, and corners that round alike are one corner.
- **A triangle** with no area is still plastic along its length, and counts toward the mesh's extent. A mesh that's inside out is the same part. Of the edges that leave a mesh open, the one with the least coordinates is named.
- **Two films** that lie between the same two centers fill only the cube that's nearest to either, or both if they tie.
- **`measure`** ignores `--cube` for a typed part, and has no `--min` to hold a mesh's to.
- **A saved mesh** has two triangles for each cube's face that's in the open. It counts as reading back if each cube that's read has its center inside the cube that was saved, and none is added or lost. Empty layers around the cubes don't read back, so the grid's size and the positions that count cubes can differ. It's saved even if `--cube` is above a third of `--min`, as a typed part's may be.
