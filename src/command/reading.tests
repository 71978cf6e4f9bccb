// Examples of how comments, indents and borders are read.
import server/scenarios { CommandResult, run_command }
import ../main { with_tool }

test "the rows below a commented-out heading don't join the drawing above" with scenarios {
  (input, line) = each(
    ("board\n###\n###\npiece A\n##\n// piece B\n#\npiece C\n###\n", 7),
    ("board\n###\n###\n  // piece B\n###\npiece C x3\n###\n", 5),
  )

  with_tool(() => {
    expect run_command("", input: input) == CommandResult {
      exit_code: 2,
      stderr: "squarefit: line {line}: this row needs `board`, `piece NAME` or `clue NAME` above "
        + "it, with no blank line between; a comment line ends a drawing too\n",
    }
  })
}

test "comments may go around a drawing, and a whole piece may be commented out" with scenarios {
  input = """
    board // the tray
    // with a rim
    .....
    .###. // top
    .###.
    // piece B
    // ##
    piece C x2
    // a bar
    ###
    // done

    """
  stdout = """
    The board has 6 squares.

    piece  copies  squares  orientations
    C           2        3             2

    Solution 1:
    ┌───────────┐
    │ C   C   C │
    ├───────────┤
    │ C   C   C │
    └───────────┘

    Unique: 1 solution apart from turning or flipping the board, and 1 in all.
    The search finished in 2 steps.

    Placements common to all solutions:
    ┌───────────┐
    │ C   C   C │
    ├───────────┤
    │ C   C   C │
    └───────────┘

    """

  with_tool(() => {
    expect run_command("", input: input) == CommandResult { stdout }
  })
}

test "a reason counts the gaps that I drew, and not an indent that all rows share" with scenarios {
  (board, square) = each(
    (".......\n.###.#.\n.##....\n.......", "row 2, column 6"),
    ("    ###.#\n    ##", "row 1, column 5"),
    ("    ### #\n    ##\n  .", "row 1, column 7"),
    ("// This isn't a row.\n  .\n   ### #\n   ##", "row 2, column 6"),
  )
  stdout = """
    The board has 6 squares.

    piece  copies  squares  orientations
    L           2        3             4

    Impossible: no piece can cover the square in {square}.

    """

  with_tool(() => {
    expect run_command("", input: "board\n{board}\npiece L x2\n##\n#.\n")
      == CommandResult { exit_code: 1, stdout }
  })
}

test "the coloring begins with a dark square in my drawing's row 1, column 1" with scenarios {
  stdout = """
    The board has 4 squares.

    piece  copies  squares  orientations
    D           2        2             2

    Impossible: colored like a checkerboard, the board's squares are 1 dark and 3 light.
    However the pieces lie, the dark squares under them come to at least 2.

    """

  with_tool(() => {
    expect run_command("", input: "board\n....\n###.\n.#..\npiece D x2\n##\n")
      == CommandResult { exit_code: 1, stdout }
  })
}

test "Windows line ends are read, and a name may have - and _" with scenarios {
  input =
    "board\r\n####\r\n\r\npiece bar\r\n##\r\n\r\npiece dot-1\r\n#\r\n\r\n" + "piece dot_2\r\n#\r\n"
  stdout = """
    The board has 4 squares.

    piece  copies  squares  orientations
    bar         1        2             2
    dot-1       1        1             1
    dot_2       1        1             1

    Solution 1:
    ┌───────┬───────────────┬───────┐
    │ dot-1 │ bar     bar   │ dot_2 │
    └───────┴───────────────┴───────┘

    There are more solutions than these. To see more, raise --show.

    Solved: 2 solutions apart from turning or flipping the board, and 3 in all.
    The search finished in 8 steps.

    No placement is common to all solutions, counting turned and flipped ones.

    """

  with_tool(() => {
    expect run_command("--show 1", input: input) == CommandResult { stdout }
  })
}
