#!/bin/sh
# Runs the built program, $PROGRAM, on the examples and on some large puzzles.
set -eu

. "$(dirname "$0")/helpers"

apart='apart from turning or flipping the board'

expect_line 0 "Solved: 2 solutions $apart, and 2 in all." "$examples/small.txt"
expect_line 1 'However the pieces lie, the dark squares under them come to at least 31.' \
  "$examples/chessboard.txt"

# These are the published counts.
expect_line 0 "Solved: 2,339 solutions $apart, and 9,356 in all." "$examples/pentominoes.txt"

# Asking for them all prints each distinct solution.
square_of_bars 6 '##' > dominoes
expect_line 0 'Solution 930:' dominoes --show 1000
[ "$(grep -c '^Solution' out)" = 930 ]

# Bars of four can't fill a 10 by 10 board, though area and coloring both allow it.
square_of_bars 10 '####' > bars
expect_line 1 'Impossible: no arrangement of the pieces fills the board.' bars

# The default limit stops a search that has millions of solutions.
square_of_bars 8 '##' > dominoes
expect_line 3 \
  'Incomplete: the search stopped at its limit of 10,000,000 steps. To go further, raise --steps.' \
  dominoes

# This search is 22,500 levels deep.
square_of_bars 150 '#' > singles
expect_line 0 "Unique: 1 solution $apart, and 1 in all." singles
