#!/bin/sh
# Runs the built program, $PROGRAM, on large boards that have separate parts.
set -eu

. "$(dirname "$0")/helpers"

# Prints two squares of this odd size, with a gap of two between them so that the colors balance.
# Their dominoes are drawn in groups of this many, each with its own name.
two_odd_squares() {
  awk -v size="$1" -v group="$2" 'BEGIN {
    for (column = 0; column < size; column++) row = row "#"
    print "board"
    for (line = 0; line < size; line++) print row ".." row
    for (name = 0; name < size * size / group; name++) print "piece D" name " x" group "\n##"
  }'
}

at_fault() {
  echo "Impossible: the separate part at row 1, column 1 has $1 squares, but no choice of the" \
    "pieces adds up to that."
}

two_odd_squares 701 491401 > copies
expect_line 1 "$(at_fault 491,401)" copies

# A pass over the totals for each of these 90,601 names would take many seconds of CPU.
two_odd_squares 301 1 > names
(ulimit -t 5; expect_line 1 "$(at_fault 90,601)" names)
