# What the scripts here share.
examples="$(dirname "$0")/../examples"

# Takes the exit code, a line that has to be printed, and then the program's arguments.
expect_line() {
  expected_code=$1
  expected_line=$2
  shift 2
  code=0
  "$PROGRAM" "$@" > out || code=$?
  if [ "$code" != "$expected_code" ] || ! grep -qxF -- "$expected_line" out; then
    echo "$*: expected exit code $expected_code and '$expected_line', but got $code and:"
    tail -n 20 out
    exit 1
  fi
}

# Prints a puzzle whose board is a square of this size, to be filled with copies of one bar.
square_of_bars() {
  awk -v size="$1" -v bar="$2" 'BEGIN {
    for (column = 0; column < size; column++) row = row "#"
    print "board"
    for (line = 0; line < size; line++) print row
    print "piece B x" size * size / length(bar)
    print bar
  }'
}
