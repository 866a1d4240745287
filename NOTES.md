# Notes

## Open questions
- **Where may a ball be centered?** SPEC.md doesn't say. Balls at the cubes' centers alone can't tell a wall of 3 cubes from one of 4. So a ball may be centered at any whole or half cube, and a flat wall of n cubes measures exactly n. A slanted or curved wall is measured between the inner corners of its steps, and reads thinner than the smooth shape that it stands for.
- **Is a square edge a thin wall?** No large ball reaches into one, so by balls alone the edges of every block, the steps of every curve and the rim of every hollow would be thin. So each cube gets its ball, as SPEC.md says, but is judged by its *wall*: the largest of its own ball and the walls of the neighbors that lie at least a whole cube deeper. The middle of a thin web has no such neighbor, so it keeps its ball. So does a ridge or a bump one or two cubes wide, even on a curve. The floor of a narrow notch can read thicker than it is, since the balls on either side reach into it.
- **What is a "new" wall below the minimum?** Any cube that's below the minimum after hollowing, and thinner than it was. So a web that was already too thin doesn't block a hollow, unless the hollow makes it worse.

## Rules that must always hold
1. A distance to the outside is exact, and never an estimate.
2. Each cube gets the largest ball that fits in the part and covers it.
3. Turning the part by a quarter turn changes no verdict.
4. A wall that's exactly at a limit passes, and one that's past it by any amount doesn't.
5. Every cube in trouble is in exactly one reported spot of that kind.
6. A hollow that I'm offered never leaves a new wall below my minimum.
7. A hollow can be reached straight from the side that I chose, and never breaks the part in two.

## Other rules
- Spots of one kind are listed worst first, and then largest first. Of a spot's equally bad cubes, the deepest is named, and then the most central. A tie after that goes by position, so a quarter turn can change which of two equal spots or cubes is named first.
- A thickness is shown with two more decimal places than `--cube` has, so one that just misses a limit can print the same as the limit.
- Slices show the whole spot and 3 cubes around it. They stand side by side if they fit in 100 columns. A cube with two kinds of trouble shows the spot's own kind, or else heavy or thin before abrupt.
- All the hollows are cut and measured together, so that the order of the lumps decides nothing. Each new thin cube counts against the nearest hollow, or against all that tie for nearest.
- A pocket leaves alone any line of cubes that has another wall in front of it, that would run up a rib or a side wall on its way out, or in which no cube to be cored has a ball above the maximum.
