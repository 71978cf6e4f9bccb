// A comment begins with two slashes.
board
..#..
####.
###..
#####

piece L x2
#.
##

piece T
###
.#.

piece I
###
