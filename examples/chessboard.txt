// A chessboard without two opposite corners, which dominoes can't cover.
board
.#######
########
########
########
########
########
########
#######.

piece D x31
##
