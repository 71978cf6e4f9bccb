// The twelve pentominoes fill this board in 2,339 different ways.
board
##########
##########
##########
##########
##########
##########

piece F
.##
##.
.#.

piece I
#####

piece L
####
#...

piece N
##..
.###

piece P
###
##.

piece T
###
.#.
.#.

piece U
#.#
###

piece V
#..
#..
###

piece W
#..
##.
.##

piece X
.#.
###
.#.

piece Y
####
.#..

piece Z
##.
.#.
.##
