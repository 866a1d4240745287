784 cubes in a grid of 22 x 10 x 8, with walls from 1 to 8 thick.
1 heavy lump, 1 thin web, 1 abrupt change.
In the slices: . air, # sound, H heavy, t thin, ! abrupt, @ the spot's worst cube.

heavy lump 1: 8 thick at (4, 4, 3), above the maximum of 4
  508 cubes in (1, 1, 0) to (8, 8, 7)

  z = 3, x from 0 to 11    y = 4, x from 0 to 11    x = 4, y from 0 to 9
  y 012345678901           z 012345678901           z 0123456789
  0 ............           7 .HHHHHHHH...           7 .HHHHHHHH.
  1 .HHHHHHHH...           6 .HHHHHHHH...           6 .HHHHHHHH.
  2 .HHHHHHHH...           5 .HHHHHHHH...           5 .HHHHHHHH.
  3 .HHHHHHHH...           4 .HHHHHHHH...           4 .HHHHHHHH.
  4 .HHH@HHHH...           3 .HHH@HHHH...           3 .HHH@HHHH.
  5 .HHHHHHHH...           2 .HHHHHHHH...           2 .HHHHHHHH.
  6 .HHHHHHHH...           1 !HHHHHHHH!!#           1 !HHHHHHHH!
  7 .HHHHHHHH...           0 !HHHHHHHH!!#           0 !HHHHHHHH!
  8 .HHHHHHHH...
  9 ............

thin web 1: 1 thick at (15, 4, 0), below the minimum of 2
  40 cubes in (14, 0, 0) to (17, 9, 0)

  z = 0, x from 11 to 20    y = 4, x from 11 to 20    x = 15, y from 0 to 9
  y 1234567890              z 1234567890              z 0123456789
  0 ###tttt###              3 ..........              3 ..........
  1 ###tttt###              2 ..........              2 ..........
  2 ###tttt###              1 ###....###              1 ..........
  3 ###tttt###              0 ###t@tt###              0 tttt@ttttt
  4 ###t@tt###
  5 ###tttt###
  6 ###tttt###
  7 ###tttt###
  8 ###tttt###
  9 ###tttt###

abrupt change 1: 2 thick at (5, 0, 0), near a wall of 8, which is over 2 times that
  82 cubes in (0, 0, 0) to (10, 9, 1)

  z = 0, x from 0 to 13    y = 0, x from 0 to 13    x = 5, y from 0 to 9
  y 01234567890123         z 01234567890123         z 0123456789
  0 #!!!!@!!!#####         4 ..............         4 .HHHHHHHH.
  1 !HHHHHHHH!!###         3 ..............         3 .HHHHHHHH.
  2 !HHHHHHHH!!###         2 ..............         2 .HHHHHHHH.
  3 !HHHHHHHH!!###         1 #!!!!!!!!#####         1 !HHHHHHHH!
  4 !HHHHHHHH!!###         0 #!!!!@!!!#####         0 @HHHHHHHH!
  5 !HHHHHHHH!!###
  6 !HHHHHHHH!!###
  7 !HHHHHHHH!!###
  8 !HHHHHHHH!!###
  9 #!!!!!!!!#####
