// Examples of puzzles that have clues.
import server/scenarios { CommandResult, run_command }
import ../main { with_tool }
import ./puzzles { bar_in_the_middle, bar_in_the_middle_report }

test "only solutions that have the clue count, and the open squares' symmetry doesn't"
    with scenarios {
  input =
    "board\n####\n####\n###.\npiece L x2\n##\n#.\npiece P\n###\n##.\nclue P\n..##\n..##\n..#.\n"
  stdout = """
    The board has 11 squares, with 5 under clues.

    piece  copies  squares  orientations
    L           2        3             4
    P           1        5             8

    Solved: 2 solutions apart from turning or flipping the board, and 2 in all.
    The search finished in 5 steps.

    Placements common to all solutions:
    ┌───────┬───────┐
    │ .   . │ P   P │
    │       │       │
    │ .   . │ P   P │
    │       │   ┌───┘
    │ .   . │ P │
    └───────┴───┘

    """

  with_tool(() => {
    expect run_command("--show 0", input: input) == CommandResult { stdout }
  })
}

test "clues keep their names, and a flip may take one onto another" with scenarios {
  input =
    "board\n#####\n.###.\npiece L x2\n##\n#.\npiece A\n#\npiece B\n#\nclue B\n#\nclue A\n....#\n"
  stdout = """
    The board has 8 squares, with 2 under clues.

    piece  copies  squares  orientations
    L           2        3             4
    A           1        1             1
    B           1        1             1

    Unique: 1 solution apart from turning or flipping the board, and 2 in all.
    The search finished in 5 steps.

    Placements common to all solutions:
    ┌───┬───────────┬───┐
    │ B │ .   .   . │ A │
    └───┤           ├───┘
        │ .   .   . │
        └───────────┘

    """

  with_tool(() => {
    expect run_command("--show 0", input: input) == CommandResult { stdout }
  })
}

test "the coloring is tried on the open squares, numbered as the board is" with scenarios {
  input = "board\n....\n.###\n.###\npiece D x2\n##\npiece M x2\n#\nclue M\n..\n.#\nclue M\n...\n...\n..#\n"
  stdout = """
    The board has 6 squares, with 2 under clues.

    piece  copies  squares  orientations
    D           2        2             2
    M           2        1             1

    Impossible: colored like a checkerboard, the open squares are 1 dark and 3 light.
    However the pieces lie, the dark squares under them come to at least 2.

    """

  with_tool(() => {
    expect run_command("", input: input) == CommandResult { exit_code: 1, stdout }
  })
}

test "a clue can put a square out of reach" with scenarios {
  input = "board\n####\n####\n####\npiece L x4\n##\n#.\nclue L\n.#\n##\n"
  stdout = """
    The board has 12 squares, with 3 under clues.

    piece  copies  squares  orientations
    L           4        3             4

    Impossible: no remaining piece can cover the square in row 1, column 1.

    """

  with_tool(() => {
    expect run_command("", input: input) == CommandResult { exit_code: 1, stdout }
  })
}

test "with clues, a search that finds nothing speaks of what they leave" with scenarios {
  with_tool(() => {
    expect run_command("", input: bar_in_the_middle)
      == CommandResult { exit_code: 1, stdout: bar_in_the_middle_report }
  })
}

test "a clue that overlaps an earlier one is bad input" with scenarios {
  input = "board\n###\n###\nclue L\n##\n#.\npiece L x2\n##\n#.\nclue L\n.##\n..#\n"
  with_tool(() => {
    expect run_command("", input: input) == CommandResult {
      exit_code: 2,
      stderr: "squarefit: line 10: this clue overlaps an earlier clue\n",
    }
  })
}

test "clues that fill the board are its one solution, even with no steps" with scenarios {
  input = "board\n##\n##\n\npiece D x2\n##\nclue D\n##\nclue D\n..\n##\n"
  stdout = """
    The board has 4 squares, with 4 under clues.

    piece  copies  squares  orientations
    D           2        2             2

    Solution 1:
    ┌───────┐
    │ D   D │
    ├───────┤
    │ D   D │
    └───────┘

    Unique: 1 solution apart from turning or flipping the board, and 1 in all.
    The search finished in 0 steps.

    Placements common to all solutions:
    ┌───────┐
    │ D   D │
    ├───────┤
    │ D   D │
    └───────┘

    """

  with_tool(() => {
    expect run_command("--steps 0", input: input) == CommandResult { stdout }
  })
}

test "a clue that isn't indented as the board is gets refused, even above it" with scenarios {
  input = "// A tray.\nclue D\n##\n\nboard\n  ##\n  ##\n\npiece D x2\n##\n"
  with_tool(() => {
    expect run_command("", input: input) == CommandResult {
      exit_code: 2,
      stderr: "squarefit: line 2: this clue isn't indented as the board is: draw its leading gaps "
        + "with dots\n",
    }
  })
}
