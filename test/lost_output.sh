#!/bin/sh
# The built program, $PROGRAM, has to say when its report couldn't be written, whatever the verdict.
set -eu

. "$(dirname "$0")/helpers"

# Takes the most blocks that a file may have, and then the program's arguments.
expect_loss_reported() {
  blocks=$1
  shift
  code=0
  message=$(trap '' XFSZ; ulimit -f "$blocks"; "$PROGRAM" "$@" 2>&1 > out) || code=$?
  if [ "$code" != 101 ] || [ -z "$message" ]; then
    echo "$*: expected exit code 101 and a message, but got $code and '$message'"
    exit 1
  fi
}

# None of the report is written: solved, impossible and incomplete.
expect_loss_reported 0 "$examples/small.txt"
expect_loss_reported 0 "$examples/chessboard.txt"
expect_loss_reported 0 "$examples/small.txt" --steps 3

# It's cut off among the solutions, before the line that marks them incomplete.
expect_loss_reported 2 "$examples/pentominoes.txt" --steps 100000 --show 10
grep -q '^Solution 1:' out

# It's cut off among the lines of --blame, one for each of 100 clues.
awk 'BEGIN {
  for (clue = 0; clue < 100; clue++) {
    print "clue A\n" gaps "#"
    gaps = gaps "."
    row = row "#"
  }
  print "board\n" row "\npiece A x101\n#"
}' > crowded
expect_loss_reported 2 crowded --blame
grep -q '^Without clue A on line 1,' out
