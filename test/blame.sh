#!/bin/sh
# Runs the built program, $PROGRAM, with --blame on some large puzzles.
set -eu

. "$(dirname "$0")/helpers"

# The X cuts off a corner. Counting the solutions without it would take several seconds of CPU.
{ cat "$examples/pentominoes.txt"; printf '\nclue X\n.#.\n###\n.#.\n'; } > hopeless
(ulimit -t 1; expect_line 1 "Without clue X on line 63, there's a solution." hopeless --blame)
cat > expected <<'END'
The board has 60 squares, with 5 under clues.

piece  copies  squares  orientations
F           1        5             8
I           1        5             2
L           1        5             8
N           1        5             8
P           1        5             8
T           1        5             4
U           1        5             4
V           1        5             4
W           1        5             4
X           1        5             1
Y           1        5             8
Z           1        5             4

Impossible: no remaining piece can cover the square in row 1, column 1.

Without clue X on line 63, there's a solution.
END
diff expected out

# The first two of these 182 dominoes wall in a corner, and the rest fill the rows from the third.
square_of_bars 20 '##' > dominoes
printf 'clue B\n.##\nclue B\n.\n##\n' >> dominoes
awk 'BEGIN {
  above = ".\n.\n"
  for (row = 2; row < 20; row++) {
    left = ""
    for (clue = 0; clue < 10; clue++) {
      print "clue B\n" above left "##"
      left = left ".."
    }
    above = above ".\n"
  }
}' >> dominoes
expect_line 1 "Without clue B on line 24, there's a solution." dominoes --blame
grep -qxF "Without clue B on line 26, there's a solution." out
[ "$(grep -c "it's still impossible" out)" = 180 ]
