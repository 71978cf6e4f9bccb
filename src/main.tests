// These tests run the real main on a simulated machine.
import server/scenarios { CommandResult, run_command }
import ./command/puzzles { bar_in_the_middle, bar_in_the_middle_report, three_dominoes }

pub fn with_tool(scene: fn()) {
  files: [(Str, [u8])] = [("dominoes", three_dominoes)]
  scenarios.run(main, autostart: false, files: files, scene)
}

test "the whole report is the same from a file or from standard input" with scenarios {
  stdout = """
    The board has 6 squares.

    piece  copies  squares  orientations
    D           3        2             2

    Solution 1:
    ┌───────┬───┐
    │ D   D │ D │
    ├───────┤   │
    │ D   D │ D │
    └───────┴───┘

    Solution 2:
    ┌───┬───┬───┐
    │ D │ D │ D │
    │   │   │   │
    │ D │ D │ D │
    └───┴───┴───┘

    Solved: 2 solutions apart from turning or flipping the board, and 3 in all.
    The search finished in 8 steps.

    No placement is common to all solutions, counting turned and flipped ones.

    """

  with_tool(() => {
    expect run_command("dominoes") == CommandResult { stdout }
    expect run_command("", input: three_dominoes) == CommandResult { stdout }
    expect run_command("-", input: three_dominoes) == CommandResult { stdout }
  })
}

test "bad input gets one line on standard error, and exit code 2" with scenarios {
  with_tool(() => {
    expect run_command("", input: "board\n##\npiece A\n#.#") == CommandResult {
      exit_code: 2,
      stderr: "squarefit: line 3: this piece's squares aren't all joined edge to edge\n",
    }

    expect run_command("") == CommandResult {
      exit_code: 2,
      stderr: "squarefit: there's no board: draw one below a line that says `board`\n",
    }

    expect run_command("missing")
      == CommandResult { exit_code: 2, stderr: "squarefit: \"missing\": no such file or folder\n" }
  })
}

test "the rows below a commented-out heading don't join the drawing above" with scenarios {
  (input, line) = each(
    ("board\n###\n###\npiece A\n##\n// piece B\n#\npiece C\n###\n", 7),
    ("board\n###\n###\n  // piece B\n###\npiece C x3\n###\n", 5),
  )

  with_tool(() => {
    expect run_command("", input: input) == CommandResult {
      exit_code: 2,
      stderr: "squarefit: line {line}: this row needs `board`, `piece NAME` or `clue NAME` above "
        + "it, with no blank line between; a comment line ends a drawing too\n",
    }
  })
}

test "comments may go around a drawing, and a whole piece may be commented out" with scenarios {
  input = """
    board // the tray
    // with a rim
    .....
    .###. // top
    .###.
    // piece B
    // ##
    piece C x2
    // a bar
    ###
    // done

    """
  stdout = """
    The board has 6 squares.

    piece  copies  squares  orientations
    C           2        3             2

    Solution 1:
    ┌───────────┐
    │ C   C   C │
    ├───────────┤
    │ C   C   C │
    └───────────┘

    Unique: 1 solution apart from turning or flipping the board, and 1 in all.
    The search finished in 2 steps.

    Placements common to all solutions:
    ┌───────────┐
    │ C   C   C │
    ├───────────┤
    │ C   C   C │
    └───────────┘

    """

  with_tool(() => {
    expect run_command("", input: input) == CommandResult { stdout }
  })
}

test "a reason counts the gaps that I drew, and not an indent that all rows share" with scenarios {
  (board, square) = each(
    (".......\n.###.#.\n.##....\n.......", "row 2, column 6"),
    ("    ###.#\n    ##", "row 1, column 5"),
    ("    ### #\n    ##\n  .", "row 1, column 7"),
    ("// This isn't a row.\n  .\n   ### #\n   ##", "row 2, column 6"),
  )
  stdout = """
    The board has 6 squares.

    piece  copies  squares  orientations
    L           2        3             4

    Impossible: no piece can cover the square in {square}.

    """

  with_tool(() => {
    expect run_command("", input: "board\n{board}\npiece L x2\n##\n#.\n")
      == CommandResult { exit_code: 1, stdout }
  })
}

test "the coloring begins with a dark square in my drawing's row 1, column 1" with scenarios {
  stdout = """
    The board has 4 squares.

    piece  copies  squares  orientations
    D           2        2             2

    Impossible: colored like a checkerboard, the board's squares are 1 dark and 3 light.
    However the pieces lie, the dark squares under them come to at least 2.

    """

  with_tool(() => {
    expect run_command("", input: "board\n....\n###.\n.#..\npiece D x2\n##\n")
      == CommandResult { exit_code: 1, stdout }
  })
}

test "the exit code tells solved, impossible and incomplete apart" with scenarios {
  with_tool(() => {
    expect run_command("", input: "board\n##\npiece A\n##").exit_code == 0
    expect run_command("", input: "board\n##\npiece A\n#").exit_code == 1
    expect run_command("dominoes --steps 7").exit_code == 3
    expect run_command("dominoes --steps 8").exit_code == 0
  })
}

test "--show limits the pictures and not the count" with scenarios {
  with_tool(() => {
    shown = each(0, 1, 2)
    stdout = run_command("dominoes --show {shown}").stdout
    expect stdout.count("Solution ") == shown
    expect stdout.contains("Solved: 2 solutions")
    expect stdout.contains("raise --show") == (shown == 1)
  })
}

test "a negative option is refused" with scenarios {
  with_tool(() => {
    expect run_command(
      each("dominoes --steps -1", "dominoes --show -1", "dominoes --cards -1")
    ).exit_code == 2
  })
}

test "only solutions that have the clue count, and the open squares' symmetry doesn't"
    with scenarios {
  input =
    "board\n####\n####\n###.\npiece L x2\n##\n#.\npiece P\n###\n##.\nclue P\n..##\n..##\n..#.\n"
  stdout = """
    The board has 11 squares, with 5 under clues.

    piece  copies  squares  orientations
    L           2        3             4
    P           1        5             8

    Solved: 2 solutions apart from turning or flipping the board, and 2 in all.
    The search finished in 5 steps.

    Placements common to all solutions:
    ┌───────┬───────┐
    │ .   . │ P   P │
    │       │       │
    │ .   . │ P   P │
    │       │   ┌───┘
    │ .   . │ P │
    └───────┴───┘

    """

  with_tool(() => {
    expect run_command("--show 0", input: input) == CommandResult { stdout }
  })
}

test "clues keep their names, and a flip may take one onto another" with scenarios {
  input =
    "board\n#####\n.###.\npiece L x2\n##\n#.\npiece A\n#\npiece B\n#\nclue B\n#\nclue A\n....#\n"
  stdout = """
    The board has 8 squares, with 2 under clues.

    piece  copies  squares  orientations
    L           2        3             4
    A           1        1             1
    B           1        1             1

    Unique: 1 solution apart from turning or flipping the board, and 2 in all.
    The search finished in 5 steps.

    Placements common to all solutions:
    ┌───┬───────────┬───┐
    │ B │ .   .   . │ A │
    └───┤           ├───┘
        │ .   .   . │
        └───────────┘

    """

  with_tool(() => {
    expect run_command("--show 0", input: input) == CommandResult { stdout }
  })
}

test "the coloring is tried on the open squares, numbered as the board is" with scenarios {
  input = "board\n....\n.###\n.###\npiece D x2\n##\npiece M x2\n#\nclue M\n..\n.#\nclue M\n...\n...\n..#\n"
  stdout = """
    The board has 6 squares, with 2 under clues.

    piece  copies  squares  orientations
    D           2        2             2
    M           2        1             1

    Impossible: colored like a checkerboard, the open squares are 1 dark and 3 light.
    However the pieces lie, the dark squares under them come to at least 2.

    """

  with_tool(() => {
    expect run_command("", input: input) == CommandResult { exit_code: 1, stdout }
  })
}

test "a clue can put a square out of reach" with scenarios {
  input = "board\n####\n####\n####\npiece L x4\n##\n#.\nclue L\n.#\n##\n"
  stdout = """
    The board has 12 squares, with 3 under clues.

    piece  copies  squares  orientations
    L           4        3             4

    Impossible: no remaining piece can cover the square in row 1, column 1.

    """

  with_tool(() => {
    expect run_command("", input: input) == CommandResult { exit_code: 1, stdout }
  })
}

test "with clues, a search that finds nothing speaks of what they leave" with scenarios {
  with_tool(() => {
    expect run_command("", input: bar_in_the_middle)
      == CommandResult { exit_code: 1, stdout: bar_in_the_middle_report }
  })
}

test "a clue that overlaps an earlier one is bad input" with scenarios {
  input = "board\n###\n###\nclue L\n##\n#.\npiece L x2\n##\n#.\nclue L\n.##\n..#\n"
  with_tool(() => {
    expect run_command("", input: input) == CommandResult {
      exit_code: 2,
      stderr: "squarefit: line 10: this clue overlaps an earlier clue\n",
    }
  })
}

test "a corner that my clues wall off is called impossible" with scenarios {
  board = "board\n{"##########\n".repeat(10)}piece D x50\n##\n"
  input = board
    + "clue D\n{"..........\n".repeat(6)}........##\n"
    + "clue D\n{"........\n".repeat(6)}......##\n"
    + "clue D\n{".......\n".repeat(7)}.....##\n"
    + "clue D\n{".......\n".repeat(8)}......#\n......#\n"
  stdout = """
    The board has 100 squares, with 8 under clues.

    piece  copies  squares  orientations
    D          50        2             2

    Impossible: the separate part at row 8, column 8 has 9 squares, but no choice of the remaining pieces adds up to that.

    Without clue D on line 14, there's a solution.
    Without clue D on line 22, there's a solution.
    Without clue D on line 30, there's a solution.
    Without clue D on line 39, there's a solution.

    """

  with_tool(() => {
    expect run_command("--blame", input: input) == CommandResult { exit_code: 1, stdout }
  })
}

test "the first of the smallest parts at fault is named, in no steps" with scenarios {
  input = "board\n..........\n.#######..\n..........\n.##....##.\n.##....##.\npiece L x3\n##\n#.\npiece I x2\n###\n"
  stdout = """
    The board has 15 squares.

    piece  copies  squares  orientations
    L           3        3             4
    I           2        3             2

    Impossible: the separate part at row 4, column 2 has 4 squares, but no choice of the pieces adds up to that.

    """

  with_tool(() => {
    expect run_command("--steps 0", input: input) == CommandResult { exit_code: 1, stdout }
  })
}
