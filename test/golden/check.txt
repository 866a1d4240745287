784 cubes in a grid of 22 x 10 x 8, with walls from 1 to 8 thick.
1 heavy lump, 1 thin web, 1 abrupt change.

heavy lump 1: 8 thick at (4, 4, 3), above the maximum of 4
  508 cubes in (1, 1, 0) to (8, 8, 7)

thin web 1: 1 thick at (15, 4, 0), below the minimum of 2
  40 cubes in (14, 0, 0) to (17, 9, 0)

abrupt change 1: 2 thick at (5, 0, 0), near a wall of 8, which is over 2 times that
  82 cubes in (0, 0, 0) to (10, 9, 1)
