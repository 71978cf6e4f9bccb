// Examples of --blame.
import server/scenarios { CommandResult, run_command }
import ../main { with_tool }
import ../output { out_of_steps }
import ./puzzles { bar_in_the_middle, bar_in_the_middle_report }

test "--blame tells the clue that spoils a puzzle from one that doesn't" with scenarios {
  input =
    "board\n####\n####\n\npiece L x2\n##\n#.\n\npiece D\n##\n\nclue L\n##\n#.\n\nclue D\n..#\n..#\n"
  stdout = """
    The board has 8 squares, with 5 under clues.

    piece  copies  squares  orientations
    L           2        3             4
    D           1        2             2

    Impossible: piece L doesn't fit anywhere on the open squares.

    Without clue L on line 12, it's still impossible.
    Without clue D on line 16, there's a solution.

    """

  with_tool(() => {
    expect run_command("--blame", input: input) == CommandResult { exit_code: 1, stdout }
  })
}

test "--blame takes back one clue at a time, wherever it's drawn" with scenarios {
  input = "// Each clue is fine alone.\nclue D\n##\n\nboard\n####\n####\n\npiece D x4\n##\n\nclue D\n..\n.##\n"
  stdout = """
    The board has 8 squares, with 4 under clues.

    piece  copies  squares  orientations
    D           4        2             2

    Impossible: no remaining piece can cover the square in row 2, column 1.

    Without clue D on line 2, there's a solution.
    Without clue D on line 12, there's a solution.

    """

  with_tool(() => {
    expect run_command("--blame --show 0", input: input) == CommandResult { exit_code: 1, stdout }
  })
}

test "--blame may find that no one clue is at fault" with scenarios {
  input = "board\n######\n\npiece D x3\n##\n\nclue D\n.##\n\nclue D\n...##\n"
  stdout = """
    The board has 6 squares, with 4 under clues.

    piece  copies  squares  orientations
    D           3        2             2

    Impossible: piece D doesn't fit anywhere on the open squares.

    Without clue D on line 7, it's still impossible.
    Without clue D on line 10, it's still impossible.
    Without any clues, there's a solution.

    """

  with_tool(() => {
    expect run_command("--blame", input: input) == CommandResult { exit_code: 1, stdout }
  })
}

test "with two mistakes, --blame says if the board and bag are fine, in the steps that are left"
    with scenarios {
  input = "board\n####\n####\n####\n####\npiece D x8\n##\nclue D\n.##\nclue D\n.\n#\n#\n"
    + "clue D\n...\n...\n...\n.##\nclue D\n....\n...#\n...#\n"
  (options, outcome) = each(
    ("--blame", "there's a solution."),
    ("--blame --steps 8", "there's a solution."),
    ("--blame --steps 7", out_of_steps(7)),
  )
  stdout = """
    The board has 16 squares, with 8 under clues.

    piece  copies  squares  orientations
    D           8        2             2

    Impossible: no remaining piece can cover the square in row 1, column 1.

    Without clue D on line 8, it's still impossible.
    Without clue D on line 10, it's still impossible.
    Without clue D on line 14, it's still impossible.
    Without clue D on line 19, it's still impossible.
    Without any clues, {outcome}

    """

  with_tool(() => {
    expect run_command(options, input: input) == CommandResult { exit_code: 1, stdout }
  })
}

test "--blame says if the board and bag are at fault, which a part shows in no steps"
    with scenarios {
  input = "board\n#####..#####\npiece D x3\n##\npiece I\n####\nclue D\n##\nclue D\n.......##\n"
  stdout = """
    The board has 10 squares, with 4 under clues.

    piece  copies  squares  orientations
    D           3        2             2
    I           1        4             2

    Impossible: piece I doesn't fit anywhere on the open squares.

    Without clue D on line 7, it's still impossible.
    Without clue D on line 9, it's still impossible.
    Without any clues, it's still impossible.

    """

  with_tool(() => {
    expect run_command("--blame --steps 0", input: input) == CommandResult { exit_code: 1, stdout }
  })
}

test "--blame follows a search too, whatever --cards and --show say" with scenarios {
  options = each("--blame", "--cards 2 --blame", "--blame --show 0")
  stdout = "{bar_in_the_middle_report}\nWithout clue I on line 13, there's a solution.\n"
  with_tool(() => {
    expect run_command(options, input: bar_in_the_middle) == CommandResult { exit_code: 1, stdout }
  })
}

test "a clue's line is incomplete if its search reaches the limit" with scenarios {
  stdout = "{bar_in_the_middle_report}\nWithout clue I on line 13, {out_of_steps(1)}\n"
  with_tool(() => {
    expect run_command("--blame --steps 1", input: bar_in_the_middle)
      == CommandResult { exit_code: 1, stdout }
  })
}

test "the lines of --blame share one limit, and may use all of it" with scenarios {
  input = "board\n####\n####\n####\n####\npiece D x8\n##\nclue D\n.##\nclue D\n.\n##\n"
  (steps, outcome) = each((13, out_of_steps(13)), (14, "there's a solution."))
  stdout = """
    The board has 16 squares, with 4 under clues.

    piece  copies  squares  orientations
    D           8        2             2

    Impossible: no remaining piece can cover the square in row 1, column 1.

    Without clue D on line 8, there's a solution.
    Without clue D on line 10, {outcome}

    """

  with_tool(() => {
    expect run_command("--blame --steps {steps}", input: input)
      == CommandResult { exit_code: 1, stdout }
  })
}

test "--blame only gets the steps that the report's search left" with scenarios {
  (steps, outcome) = each((4, out_of_steps(4)), (5, "there's a solution."))
  stdout = "{bar_in_the_middle_report}\nWithout clue I on line 13, {outcome}\n"
  with_tool(() => {
    expect run_command("--blame --steps {steps}", input: bar_in_the_middle)
      == CommandResult { exit_code: 1, stdout }
  })
}

test "a simple reason settles a line of --blame when no steps are left" with scenarios {
  input = "board\n####\n####\npiece L x2\n##\n#.\npiece D\n##\nclue D\n..#\n..#\nclue L\n##\n#.\n"
  stdout = """
    The board has 8 squares, with 5 under clues.

    piece  copies  squares  orientations
    L           2        3             4
    D           1        2             2

    Impossible: piece L doesn't fit anywhere on the open squares.

    Without clue D on line 9, {out_of_steps(1)}
    Without clue L on line 12, it's still impossible.

    """

  with_tool(() => {
    expect run_command("--blame --steps 1", input: input) == CommandResult { exit_code: 1, stdout }
  })
}

test "if the areas differ, no clue is at fault, however large the bag" with scenarios {
  input = "{"\n".repeat(999)}clue A\n#\nboard\n##\npiece A x9223372036854775807\n#\n"
  with_tool(() => {
    expect run_command("--blame --steps 0", input: input).stdout
      .ends_with(".\n\nWithout clue A on line 1000, it's still impossible.\n")
  })
}

test "--blame adds nothing to a puzzle that's solved" with scenarios {
  input = "board\n###\n###\n\npiece L x2\n##\n#.\n\nclue L\n##\n#.\n"
  stdout = """
    The board has 6 squares, with 3 under clues.

    piece  copies  squares  orientations
    L           2        3             4

    Unique: 1 solution apart from turning or flipping the board, and 1 in all.
    The search finished in 1 step.

    Placements common to all solutions:
    ┌───────┬───┐
    │ L   L │ L │
    │   ┌───┘   │
    │ L │ L   L │
    └───┴───────┘

    """

  with_tool(() => {
    expect run_command("--blame --show 0", input: input) == CommandResult { stdout }
  })
}

test "--blame adds nothing to a puzzle that has no clues" with scenarios {
  input = "board\n###\n###\n###\n\npiece L x3\n##\n#.\n"
  stdout = """
    The board has 9 squares.

    piece  copies  squares  orientations
    L           3        3             4

    Impossible: no arrangement of the pieces fills the board.
    The search finished in 4 steps.

    """

  with_tool(() => {
    expect run_command("--blame", input: input) == CommandResult { exit_code: 1, stdout }
  })
}

test "--blame adds nothing to an incomplete answer, or to a bad clue's message" with scenarios {
  (input, exit_code) = each((bar_in_the_middle, 3), ("{bar_in_the_middle}clue L\n##\n#.\n", 2))
  with_tool(() => {
    run = run_command("--blame --steps 0", input: input)
    expect run.exit_code == exit_code and run == run_command("--steps 0", input: input)
  })
}

test "the line about no clues may run out of steps, with clues drawn above the board"
    with scenarios {
  input = "clue D\n.##\nclue D\n.\n#\n#\n\nboard\n####\n####\n####\n####\n\npiece D x8\n##\n"
    + "clue D\n...\n...\n...\n.##\nclue D\n....\n...#\n...#\n"
  stdout = """
    The board has 16 squares, with 8 under clues.

    piece  copies  squares  orientations
    D           8        2             2

    Impossible: no remaining piece can cover the square in row 1, column 1.

    Without clue D on line 1, it's still impossible.
    Without clue D on line 3, it's still impossible.
    Without clue D on line 16, it's still impossible.
    Without clue D on line 21, it's still impossible.
    Without any clues, the answer is incomplete: the search stopped at its limit of 7 steps. To go further, raise --steps.

    """

  with_tool(() => {
    expect run_command("--blame --steps 7", input: input) == CommandResult { exit_code: 1, stdout }
  })
}
