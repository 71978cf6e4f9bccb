// Examples of --cards.
import server/scenarios { CommandResult, run_command }
import ../main { with_tool }
import ./puzzles { three_dominoes }

test "there are at most as many cards as solutions apart from symmetry" with scenarios {
  stdout = """
    The board has 6 squares.

    piece  copies  squares  orientations
    D           3        2             2

    Solved: 2 solutions apart from turning or flipping the board, and 3 in all.
    The search finished in 8 steps.

    No placement is common to all solutions, counting turned and flipped ones.

    Card 1 adds 1 clue:
    ┌───────┬───┐
    │ D   D │ . │
    ├───────┘   │
    │ .   .   . │
    └───────────┘
    clue D
    ##

    Its solution:
    ┌───────┬───┐
    │ D   D │ D │
    ├───────┤   │
    │ D   D │ D │
    └───────┴───┘

    Card 2 adds 1 clue:
    ┌───┬───┬───┐
    │ . │ D │ . │
    │   │   │   │
    │ . │ D │ . │
    └───┴───┴───┘
    clue D
    .#
    .#

    Its solution:
    ┌───┬───┬───┐
    │ D │ D │ D │
    │   │   │   │
    │ D │ D │ D │
    └───┴───┴───┘

    """

  with_tool(() => {
    expect run_command("--show 0 --cards 5", input: three_dominoes) == CommandResult { stdout }
  })
}

test "a card adds no clues if mine leave one solution" with scenarios {
  input = "board\n###\n###\npiece L x2\n##\n#.\nclue L\n.##\n..#\n"
  stdout = """
    The board has 6 squares, with 3 under clues.

    piece  copies  squares  orientations
    L           2        3             4

    Solution 1:
    ┌───┬───────┐
    │ L │ L   L │
    │   └───┐   │
    │ L   L │ L │
    └───────┴───┘

    Unique: 1 solution apart from turning or flipping the board, and 1 in all.
    The search finished in 1 step.

    Placements common to all solutions:
    ┌───┬───────┐
    │ L │ L   L │
    │   └───┐   │
    │ L   L │ L │
    └───────┴───┘

    Card 1 adds 0 clues:
    ┌───┬───────┐
    │ . │ L   L │
    │   └───┐   │
    │ .   . │ L │
    └───────┴───┘

    Its solution:
    ┌───┬───────┐
    │ L │ L   L │
    │   └───┐   │
    │ L   L │ L │
    └───────┴───┘

    """

  with_tool(() => {
    expect run_command("--cards 2", input: input) == CommandResult { stdout }
  })
}

test "cards need a finished search" with scenarios {
  stdout = """
    The board has 6 squares.

    piece  copies  squares  orientations
    D           3        2             2

    Incomplete: the search stopped at its limit of 2 steps. To go further, raise --steps.
    It found no solution, but there may be some.

    The cards are incomplete. To go further, raise --steps.

    """

  with_tool(() => {
    expect run_command("--steps 2 --cards 1", input: three_dominoes)
      == CommandResult { exit_code: 3, stdout }
  })
}

test "a card's text has the board's indent and border, in reading order" with scenarios {
  input = "board\n  .....\n  .####\n  .####\npiece A\n#\npiece B\n#\npiece C x3\n##\n"
  ending = """
    Card 2 adds 2 clues:
    ┌───┬───────────┐
    │ A │ .   .   . │
    ├───┼───────┐   │
    │ . │ C   C │ . │
    └───┴───────┴───┘
    clue A
      ..
      .#
    clue C
      ....
      ....
      ..##

    Its solution:
    ┌───┬───────┬───┐
    │ A │ C   C │ C │
    ├───┼───────┤   │
    │ B │ C   C │ C │
    └───┴───────┴───┘

    """

  with_tool(() => {
    expect run_command("--cards 2", input: input).stdout.ends_with(ending)
  })
}

test "an impossible puzzle says nothing of cards" with scenarios {
  input = each("board\n##\npiece A\n#", "board\n###\n###\n###\npiece L x3\n##\n#")
  with_tool(() => {
    run = run_command("--cards 1", input: input)
    expect run.exit_code == 1 and run == run_command("", input: input)
  })
}

test "a puzzle in a file that's ruled out by its area gets no cards" with scenarios {
  stdout = """
    The board has 1 square.

    piece  copies  squares  orientations
    D           3        2             2

    Impossible: the board has 1 square, but the pieces have 6.

    """

  with_tool(() => {
    scenarios.write_file("tray.txt", "board\n#\n\npiece D x3\n##\n")
    expect run_command("tray.txt --cards 1") == CommandResult { exit_code: 1, stdout }
  })
}

test "if the tries run out after a finished search, the cards so far are printed" with scenarios {
  input = "board\n#####\n#####\n\npiece D x5\n##\n"
  stdout = """
    The board has 10 squares.

    piece  copies  squares  orientations
    D           5        2             2

    Solved: 5 solutions apart from turning or flipping the board, and 8 in all.
    The search finished in 26 steps.

    No placement is common to all solutions, counting turned and flipped ones.

    Card 1 adds 2 clues:
    ┌───────┬───────┬───┐
    │ D   D │ D   D │ . │
    ├───────┴───────┘   │
    │ .   .   .   .   . │
    └───────────────────┘
    clue D
    ##
    clue D
    ..##

    Its solution:
    ┌───────┬───────┬───┐
    │ D   D │ D   D │ D │
    ├───────┼───────┤   │
    │ D   D │ D   D │ D │
    └───────┴───────┴───┘

    Card 2 adds 2 clues:
    ┌───────┬───┬───────┐
    │ D   D │ . │ D   D │
    ├───────┘   └───────┤
    │ .   .   .   .   . │
    └───────────────────┘
    clue D
    ##
    clue D
    ...##

    Its solution:
    ┌───────┬───┬───────┐
    │ D   D │ D │ D   D │
    ├───────┤   ├───────┤
    │ D   D │ D │ D   D │
    └───────┴───┴───────┘

    Card 3 adds 2 clues:
    ┌───────┬───┬───┬───┐
    │ D   D │ . │ D │ . │
    ├───────┘   │   │   │
    │ .   .   . │ D │ . │
    └───────────┴───┴───┘
    clue D
    ##
    clue D
    ...#
    ...#

    Its solution:
    ┌───────┬───┬───┬───┐
    │ D   D │ D │ D │ D │
    ├───────┤   │   │   │
    │ D   D │ D │ D │ D │
    └───────┴───┴───┴───┘

    The cards are incomplete. To go further, raise --steps.

    """

  with_tool(() => {
    expect run_command("--show 0 --cards 9 --steps 26", input: input)
      == CommandResult { exit_code: 3, stdout }
  })
}
