; A plate 2 cubes thick, with a solid boss on the left and a hinge 1 cube thick on the right.

; z = 0
######################
######################
######################
######################
######################
######################
######################
######################
######################
######################

; z = 1
##############....####
##############....####
##############....####
##############....####
##############....####
##############....####
##############....####
##############....####
##############....####
##############....####

; z = 2
......................
.########.............
.########.............
.########.............
.########.............
.########.............
.########.............
.########.............
.########.............
......................

; z = 3
......................
.########.............
.########.............
.########.............
.########.............
.########.............
.########.............
.########.............
.########.............
......................

; z = 4
......................
.########.............
.########.............
.########.............
.########.............
.########.............
.########.............
.########.............
.########.............
......................

; z = 5
......................
.########.............
.########.............
.########.............
.########.............
.########.............
.########.............
.########.............
.########.............
......................

; z = 6
......................
.########.............
.########.............
.########.............
.########.............
.########.............
.########.............
.########.............
.########.............
......................

; z = 7
......................
.########.............
.########.............
.########.............
.########.............
.########.............
.########.............
.########.............
.########.............
......................
