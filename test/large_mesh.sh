#!/bin/sh
# Runs a mesh of 200,000 triangles in a grid of 300 x 200 x 100 through the built program.
set -eu

# An oval shell of 150 x 100 x 50, around a cavity that's 3 smaller on every side.
awk 'function corner(i, j,    ring) {
  ring = (j == 0 || j == 200) ? 0 : sin(pi * j / 200)
  i = 2 * pi * (i % 250) / 250
  return sprintf("vertex %e %e %e\n", (75 - wall) * ring * cos(i), (50 - wall) * ring * sin(i),
    (wall - 25) * cos(pi * j / 200))
}
function facet(a, b, c) {
  printf("facet normal 0 0 0\nouter loop\n%sendloop\nendfacet\n", wall ? a c b : a b c)
}
BEGIN {
  pi = atan2(0, -1)
  print "solid shell"
  for (wall = 0; wall <= 3; wall += 3) for (i = 0; i < 250; i++) for (j = 0; j < 200; j++) {
    facet(corner(i, j), corner(i + 1, j), corner(i + 1, j + 1))
    facet(corner(i, j), corner(i + 1, j + 1), corner(i, j + 1))
  }
  print "endsolid shell"
}' > shell.stl

timeout 240 "$PROGRAM" hollow - --min 1.5 --max 4 --cube 0.5 --from top --out saved.stl < shell.stl > out
"$PROGRAM" check saved.stl --min 1.5 --max 4 --cube 0.5 > again
[ "After: $(cat again)" = "$(tail -n 2 out)" ] || { echo "it read back as: $(cat again)"; exit 1; }
grep -qF 'in a grid of 300 x 200 x 100,' again

# The smooth shell's volume is that of 646,816 cubes, and the triangles enclose a little less.
count=$(head -n 1 again | cut -d ' ' -f 1 | tr -d ,)
[ "$count" -gt 646000 ] && [ "$count" -lt 646816 ] || { echo "it has $count cubes"; exit 1; }
