// These tests run the real main on a simulated machine, for its input, options and exit codes. Each
// feature's examples and the tests on random puzzles are in command/.
import server/scenarios { CommandResult, run_command }
import ./command/puzzles { three_dominoes }

pub fn with_tool(scene: fn()) {
  files: [(Str, [u8])] = [("dominoes", three_dominoes)]
  scenarios.run(main, autostart: false, files: files, scene)
}

test "the whole report is the same from a file or from standard input" with scenarios {
  stdout = """
    The board has 6 squares.

    piece  copies  squares  orientations
    D           3        2             2

    Solution 1:
    ┌───────┬───┐
    │ D   D │ D │
    ├───────┤   │
    │ D   D │ D │
    └───────┴───┘

    Solution 2:
    ┌───┬───┬───┐
    │ D │ D │ D │
    │   │   │   │
    │ D │ D │ D │
    └───┴───┴───┘

    Solved: 2 solutions apart from turning or flipping the board, and 3 in all.
    The search finished in 8 steps.

    No placement is common to all solutions, counting turned and flipped ones.

    """

  with_tool(() => {
    expect run_command("dominoes") == CommandResult { stdout }
    expect run_command("", input: three_dominoes) == CommandResult { stdout }
    expect run_command("-", input: three_dominoes) == CommandResult { stdout }
  })
}

test "bad input gets one line on standard error, and exit code 2" with scenarios {
  with_tool(() => {
    expect run_command("", input: "board\n##\npiece A\n#.#") == CommandResult {
      exit_code: 2,
      stderr: "squarefit: line 3: this piece's squares aren't all joined edge to edge\n",
    }

    expect run_command("") == CommandResult {
      exit_code: 2,
      stderr: "squarefit: there's no board: draw one below a line that says `board`\n",
    }

    expect run_command("missing")
      == CommandResult { exit_code: 2, stderr: "squarefit: \"missing\": no such file or folder\n" }
  })
}

test "the exit code tells solved, impossible and incomplete apart" with scenarios {
  with_tool(() => {
    expect run_command("", input: "board\n##\npiece A\n##").exit_code == 0
    expect run_command("", input: "board\n##\npiece A\n#").exit_code == 1
    expect run_command("dominoes --steps 7").exit_code == 3
    expect run_command("dominoes --steps 8").exit_code == 0
  })
}

test "--show limits the pictures and not the count" with scenarios {
  with_tool(() => {
    shown = each(0, 1, 2)
    stdout = run_command("dominoes --show {shown}").stdout
    expect stdout.count("Solution ") == shown
    expect stdout.contains("Solved: 2 solutions")
    expect stdout.contains("raise --show") == (shown == 1)
  })
}

test "a negative option is refused" with scenarios {
  with_tool(() => {
    expect run_command(
      each("dominoes --steps -1", "dominoes --show -1", "dominoes --cards -1")
    ).exit_code == 2
  })
}

test "the five tetrominoes are ruled out by the coloring, with no search" with scenarios {
  input = "board\n#####\n#####\n#####\n#####\n\npiece I\n####\n\npiece O\n##\n##\n\n"
    + "piece L\n###\n#..\n\npiece S\n.##\n##.\n\npiece T\n###\n.#.\n"
  stdout = """
    The board has 20 squares.

    piece  copies  squares  orientations
    I           1        4             2
    O           1        4             1
    L           1        4             8
    S           1        4             4
    T           1        4             4

    Impossible: colored like a checkerboard, the board's squares are 10 dark and 10 light.
    However the pieces lie, the dark squares under them come to at most 9 or at least 11.

    """

  with_tool(() => {
    expect run_command("", input: input) == CommandResult { exit_code: 1, stdout }
  })
}

test "a stopped search shows what it found so far, and marks it incomplete" with scenarios {
  input = "board\n##\n##\n\npiece D x2\n##\n"
  stdout = """
    The board has 4 squares.

    piece  copies  squares  orientations
    D           2        2             2

    Solution 1:
    ┌───┬───┐
    │ D │ D │
    │   │   │
    │ D │ D │
    └───┴───┘

    Incomplete: the search stopped at its limit of 3 steps. To go further, raise --steps.
    There is at least 1 solution apart from turning or flipping the board, and at least 1 in all.

    Placements common to the solutions found so far (incomplete):
    ┌───┬───┐
    │ D │ D │
    │   │   │
    │ D │ D │
    └───┴───┘

    """

  with_tool(() => {
    expect run_command("--steps 3", input: input) == CommandResult { exit_code: 3, stdout }
  })
}
