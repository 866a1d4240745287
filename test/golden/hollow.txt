Before: 784 cubes in a grid of 22 x 10 x 8, with walls from 1 to 8 thick.
1 heavy lump, 1 thin web, 1 abrupt change.
In the slices: . air, # sound, H heavy, t thin, ! abrupt, o hollowed out.

heavy lump 1: 8 thick at (4, 4, 3), above the maximum of 4
  withdrawn: removing 252 cubes for walls of 1 leaves a new wall 1 thick at (1, 1, 2)
  proposed: from the bottom, remove 96 cubes for walls of 2, in (3, 3, 0) to (6, 6, 5)

  z = 2, x from 0 to 11    y = 4, x from 0 to 11    x = 4, y from 0 to 9
  y 012345678901           z 012345678901           z 0123456789
  0 ............           7 .########...           7 .########.
  1 .########...           6 .########...           6 .########.
  2 .########...           5 .##oooo##...           5 .##oooo##.
  3 .##oooo##...           4 .##oooo##...           4 .##oooo##.
  4 .##oooo##...           3 .##oooo##...           3 .##oooo##.
  5 .##oooo##...           2 .##oooo##...           2 .##oooo##.
  6 .##oooo##...           1 ###oooo#####           1 ###oooo###
  7 .########...           0 ###oooo#####           0 ###oooo###
  8 .########...
  9 ............

After: 688 cubes in a grid of 22 x 10 x 8, with walls from 1 to 2.24 thick.
0 heavy lumps, 1 thin web, 0 abrupt changes.
