// Examples of the reason about separate parts.
import server/scenarios { CommandResult, run_command }
import ../main { with_tool }

test "a corner that my clues wall off is called impossible" with scenarios {
  board = "board\n{"##########\n".repeat(10)}piece D x50\n##\n"
  input = board
    + "clue D\n{"..........\n".repeat(6)}........##\n"
    + "clue D\n{"........\n".repeat(6)}......##\n"
    + "clue D\n{".......\n".repeat(7)}.....##\n"
    + "clue D\n{".......\n".repeat(8)}......#\n......#\n"
  stdout = """
    The board has 100 squares, with 8 under clues.

    piece  copies  squares  orientations
    D          50        2             2

    Impossible: the separate part at row 8, column 8 has 9 squares, but no choice of the remaining pieces adds up to that.

    Without clue D on line 14, there's a solution.
    Without clue D on line 22, there's a solution.
    Without clue D on line 30, there's a solution.
    Without clue D on line 39, there's a solution.

    """

  with_tool(() => {
    expect run_command("--blame", input: input) == CommandResult { exit_code: 1, stdout }
  })
}

test "the first of the smallest parts at fault is named, in no steps" with scenarios {
  input = "board\n..........\n.#######..\n..........\n.##....##.\n.##....##.\npiece L x3\n##\n#.\npiece I x2\n###\n"
  stdout = """
    The board has 15 squares.

    piece  copies  squares  orientations
    L           3        3             4
    I           2        3             2

    Impossible: the separate part at row 4, column 2 has 4 squares, but no choice of the pieces adds up to that.

    """

  with_tool(() => {
    expect run_command("--steps 0", input: input) == CommandResult { exit_code: 1, stdout }
  })
}
