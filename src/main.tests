// These tests run the real main on a simulated machine.
import random
import server/scenarios { CommandResult, run_command }
import ./command/trials { expect_phrases, run_trials }
import ./model
import ./output { out_of_steps }
import ./puzzle { Puzzle }
import ./samples

const three_dominoes = "board\n###\n###\n\npiece D x3\n##\n"

pub fn with_tool(scene: fn()) {
  files: [(Str, [u8])] = [("dominoes", three_dominoes)]
  scenarios.run(main, autostart: false, files: files, scene)
}

test "the whole report is the same from a file or from standard input" with scenarios {
  stdout = """
    The board has 6 squares.

    piece  copies  squares  orientations
    D           3        2             2

    Solution 1:
    ┌───────┬───┐
    │ D   D │ D │
    ├───────┤   │
    │ D   D │ D │
    └───────┴───┘

    Solution 2:
    ┌───┬───┬───┐
    │ D │ D │ D │
    │   │   │   │
    │ D │ D │ D │
    └───┴───┴───┘

    Solved: 2 solutions apart from turning or flipping the board, and 3 in all.
    The search finished in 8 steps.

    No placement is common to all solutions, counting turned and flipped ones.

    """

  with_tool(() => {
    expect run_command("dominoes") == CommandResult { stdout }
    expect run_command("", input: three_dominoes) == CommandResult { stdout }
    expect run_command("-", input: three_dominoes) == CommandResult { stdout }
  })
}

test "bad input gets one line on standard error, and exit code 2" with scenarios {
  with_tool(() => {
    expect run_command("", input: "board\n##\npiece A\n#.#") == CommandResult {
      exit_code: 2,
      stderr: "squarefit: line 3: this piece's squares aren't all joined edge to edge\n",
    }

    expect run_command("") == CommandResult {
      exit_code: 2,
      stderr: "squarefit: there's no board: draw one below a line that says `board`\n",
    }

    expect run_command("missing")
      == CommandResult { exit_code: 2, stderr: "squarefit: \"missing\": no such file or folder\n" }
  })
}

test "the rows below a commented-out heading don't join the drawing above" with scenarios {
  (input, line) = each(
    ("board\n###\n###\npiece A\n##\n// piece B\n#\npiece C\n###\n", 7),
    ("board\n###\n###\n  // piece B\n###\npiece C x3\n###\n", 5),
  )

  with_tool(() => {
    expect run_command("", input: input) == CommandResult {
      exit_code: 2,
      stderr: "squarefit: line {line}: this row needs `board`, `piece NAME` or `clue NAME` above "
        + "it, with no blank line between; a comment line ends a drawing too\n",
    }
  })
}

test "comments may go around a drawing, and a whole piece may be commented out" with scenarios {
  input = """
    board // the tray
    // with a rim
    .....
    .###. // top
    .###.
    // piece B
    // ##
    piece C x2
    // a bar
    ###
    // done

    """
  stdout = """
    The board has 6 squares.

    piece  copies  squares  orientations
    C           2        3             2

    Solution 1:
    ┌───────────┐
    │ C   C   C │
    ├───────────┤
    │ C   C   C │
    └───────────┘

    Unique: 1 solution apart from turning or flipping the board, and 1 in all.
    The search finished in 2 steps.

    Placements common to all solutions:
    ┌───────────┐
    │ C   C   C │
    ├───────────┤
    │ C   C   C │
    └───────────┘

    """

  with_tool(() => {
    expect run_command("", input: input) == CommandResult { stdout }
  })
}

test "a reason counts the gaps that I drew, and not an indent that all rows share" with scenarios {
  (board, square) = each(
    (".......\n.###.#.\n.##....\n.......", "row 2, column 6"),
    ("    ###.#\n    ##", "row 1, column 5"),
    ("    ### #\n    ##\n  .", "row 1, column 7"),
    ("// This isn't a row.\n  .\n   ### #\n   ##", "row 2, column 6"),
  )
  stdout = """
    The board has 6 squares.

    piece  copies  squares  orientations
    L           2        3             4

    Impossible: no piece can cover the square in {square}.

    """

  with_tool(() => {
    expect run_command("", input: "board\n{board}\npiece L x2\n##\n#.\n")
      == CommandResult { exit_code: 1, stdout }
  })
}

test "the coloring begins with a dark square in my drawing's row 1, column 1" with scenarios {
  stdout = """
    The board has 4 squares.

    piece  copies  squares  orientations
    D           2        2             2

    Impossible: colored like a checkerboard, the board's squares are 1 dark and 3 light.
    However the pieces lie, the dark squares under them come to at least 2.

    """

  with_tool(() => {
    expect run_command("", input: "board\n....\n###.\n.#..\npiece D x2\n##\n")
      == CommandResult { exit_code: 1, stdout }
  })
}

test "the exit code tells solved, impossible and incomplete apart" with scenarios {
  with_tool(() => {
    expect run_command("", input: "board\n##\npiece A\n##").exit_code == 0
    expect run_command("", input: "board\n##\npiece A\n#").exit_code == 1
    expect run_command("dominoes --steps 7").exit_code == 3
    expect run_command("dominoes --steps 8").exit_code == 0
  })
}

test "--show limits the pictures and not the count" with scenarios {
  with_tool(() => {
    shown = each(0, 1, 2)
    stdout = run_command("dominoes --show {shown}").stdout
    expect stdout.count("Solution ") == shown
    expect stdout.contains("Solved: 2 solutions")
    expect stdout.contains("raise --show") == (shown == 1)
  })
}

test "a negative option is refused" with scenarios {
  with_tool(() => {
    expect run_command(
      each("dominoes --steps -1", "dominoes --show -1", "dominoes --cards -1")
    ).exit_code == 2
  })
}

test "only solutions that have the clue count, and the open squares' symmetry doesn't"
    with scenarios {
  input =
    "board\n####\n####\n###.\npiece L x2\n##\n#.\npiece P\n###\n##.\nclue P\n..##\n..##\n..#.\n"
  stdout = """
    The board has 11 squares, with 5 under clues.

    piece  copies  squares  orientations
    L           2        3             4
    P           1        5             8

    Solved: 2 solutions apart from turning or flipping the board, and 2 in all.
    The search finished in 5 steps.

    Placements common to all solutions:
    ┌───────┬───────┐
    │ .   . │ P   P │
    │       │       │
    │ .   . │ P   P │
    │       │   ┌───┘
    │ .   . │ P │
    └───────┴───┘

    """

  with_tool(() => {
    expect run_command("--show 0", input: input) == CommandResult { stdout }
  })
}

test "clues keep their names, and a flip may take one onto another" with scenarios {
  input =
    "board\n#####\n.###.\npiece L x2\n##\n#.\npiece A\n#\npiece B\n#\nclue B\n#\nclue A\n....#\n"
  stdout = """
    The board has 8 squares, with 2 under clues.

    piece  copies  squares  orientations
    L           2        3             4
    A           1        1             1
    B           1        1             1

    Unique: 1 solution apart from turning or flipping the board, and 2 in all.
    The search finished in 5 steps.

    Placements common to all solutions:
    ┌───┬───────────┬───┐
    │ B │ .   .   . │ A │
    └───┤           ├───┘
        │ .   .   . │
        └───────────┘

    """

  with_tool(() => {
    expect run_command("--show 0", input: input) == CommandResult { stdout }
  })
}

test "the coloring is tried on the open squares, numbered as the board is" with scenarios {
  input = "board\n....\n.###\n.###\npiece D x2\n##\npiece M x2\n#\nclue M\n..\n.#\nclue M\n...\n...\n..#\n"
  stdout = """
    The board has 6 squares, with 2 under clues.

    piece  copies  squares  orientations
    D           2        2             2
    M           2        1             1

    Impossible: colored like a checkerboard, the open squares are 1 dark and 3 light.
    However the pieces lie, the dark squares under them come to at least 2.

    """

  with_tool(() => {
    expect run_command("", input: input) == CommandResult { exit_code: 1, stdout }
  })
}

test "a clue can put a square out of reach" with scenarios {
  input = "board\n####\n####\n####\npiece L x4\n##\n#.\nclue L\n.#\n##\n"
  stdout = """
    The board has 12 squares, with 3 under clues.

    piece  copies  squares  orientations
    L           4        3             4

    Impossible: no remaining piece can cover the square in row 1, column 1.

    """

  with_tool(() => {
    expect run_command("", input: input) == CommandResult { exit_code: 1, stdout }
  })
}

const bar_in_the_middle =
  "board\n####\n####\n####\n\npiece I x2\n###\n\npiece L x2\n##\n#.\n\nclue I\n.\n###\n"

const bar_in_the_middle_report = """
  The board has 12 squares, with 3 under clues.

  piece  copies  squares  orientations
  I           2        3             2
  L           2        3             4

  Impossible: no arrangement of the remaining pieces fills the open squares.
  The search finished in 1 step.

  """

test "with clues, a search that finds nothing speaks of what they leave" with scenarios {
  with_tool(() => {
    expect run_command("", input: bar_in_the_middle)
      == CommandResult { exit_code: 1, stdout: bar_in_the_middle_report }
  })
}

test "a clue that overlaps an earlier one is bad input" with scenarios {
  input = "board\n###\n###\nclue L\n##\n#.\npiece L x2\n##\n#.\nclue L\n.##\n..#\n"
  with_tool(() => {
    expect run_command("", input: input) == CommandResult {
      exit_code: 2,
      stderr: "squarefit: line 10: this clue overlaps an earlier clue\n",
    }
  })
}

test "there are at most as many cards as solutions apart from symmetry" with scenarios {
  stdout = """
    The board has 6 squares.

    piece  copies  squares  orientations
    D           3        2             2

    Solved: 2 solutions apart from turning or flipping the board, and 3 in all.
    The search finished in 8 steps.

    No placement is common to all solutions, counting turned and flipped ones.

    Card 1 adds 1 clue:
    ┌───────┬───┐
    │ D   D │ . │
    ├───────┘   │
    │ .   .   . │
    └───────────┘
    clue D
    ##

    Its solution:
    ┌───────┬───┐
    │ D   D │ D │
    ├───────┤   │
    │ D   D │ D │
    └───────┴───┘

    Card 2 adds 1 clue:
    ┌───┬───┬───┐
    │ . │ D │ . │
    │   │   │   │
    │ . │ D │ . │
    └───┴───┴───┘
    clue D
    .#
    .#

    Its solution:
    ┌───┬───┬───┐
    │ D │ D │ D │
    │   │   │   │
    │ D │ D │ D │
    └───┴───┴───┘

    """

  with_tool(() => {
    expect run_command("--show 0 --cards 5", input: three_dominoes) == CommandResult { stdout }
  })
}

test "a card adds no clues if mine leave one solution" with scenarios {
  input = "board\n###\n###\npiece L x2\n##\n#.\nclue L\n.##\n..#\n"
  stdout = """
    The board has 6 squares, with 3 under clues.

    piece  copies  squares  orientations
    L           2        3             4

    Solution 1:
    ┌───┬───────┐
    │ L │ L   L │
    │   └───┐   │
    │ L   L │ L │
    └───────┴───┘

    Unique: 1 solution apart from turning or flipping the board, and 1 in all.
    The search finished in 1 step.

    Placements common to all solutions:
    ┌───┬───────┐
    │ L │ L   L │
    │   └───┐   │
    │ L   L │ L │
    └───────┴───┘

    Card 1 adds 0 clues:
    ┌───┬───────┐
    │ . │ L   L │
    │   └───┐   │
    │ .   . │ L │
    └───────┴───┘

    Its solution:
    ┌───┬───────┐
    │ L │ L   L │
    │   └───┐   │
    │ L   L │ L │
    └───────┴───┘

    """

  with_tool(() => {
    expect run_command("--cards 2", input: input) == CommandResult { stdout }
  })
}

test "cards need a finished search" with scenarios {
  stdout = """
    The board has 6 squares.

    piece  copies  squares  orientations
    D           3        2             2

    Incomplete: the search stopped at its limit of 2 steps. To go further, raise --steps.
    It found no solution, but there may be some.

    The cards are incomplete. To go further, raise --steps.

    """

  with_tool(() => {
    expect run_command("--steps 2 --cards 1", input: three_dominoes)
      == CommandResult { exit_code: 3, stdout }
  })
}

test "a card's text has the board's indent and border, in reading order" with scenarios {
  input = "board\n  .....\n  .####\n  .####\npiece A\n#\npiece B\n#\npiece C x3\n##\n"
  ending = """
    Card 2 adds 2 clues:
    ┌───┬───────────┐
    │ A │ .   .   . │
    ├───┼───────┐   │
    │ . │ C   C │ . │
    └───┴───────┴───┘
    clue A
      ..
      .#
    clue C
      ....
      ....
      ..##

    Its solution:
    ┌───┬───────┬───┐
    │ A │ C   C │ C │
    ├───┼───────┤   │
    │ B │ C   C │ C │
    └───┴───────┴───┘

    """

  with_tool(() => {
    expect run_command("--cards 2", input: input).stdout.ends_with(ending)
  })
}

test "an impossible puzzle says nothing of cards" with scenarios {
  input = each("board\n##\npiece A\n#", "board\n###\n###\n###\npiece L x3\n##\n#")
  with_tool(() => {
    run = run_command("--cards 1", input: input)
    expect run.exit_code == 1 and run == run_command("", input: input)
  })
}

test "--blame tells the clue that spoils a puzzle from one that doesn't" with scenarios {
  input =
    "board\n####\n####\n\npiece L x2\n##\n#.\n\npiece D\n##\n\nclue L\n##\n#.\n\nclue D\n..#\n..#\n"
  stdout = """
    The board has 8 squares, with 5 under clues.

    piece  copies  squares  orientations
    L           2        3             4
    D           1        2             2

    Impossible: piece L doesn't fit anywhere on the open squares.

    Without clue L on line 12, it's still impossible.
    Without clue D on line 16, there's a solution.

    """

  with_tool(() => {
    expect run_command("--blame", input: input) == CommandResult { exit_code: 1, stdout }
  })
}

test "--blame takes back one clue at a time, wherever it's drawn" with scenarios {
  input = "// Each clue is fine alone.\nclue D\n##\n\nboard\n####\n####\n\npiece D x4\n##\n\nclue D\n..\n.##\n"
  stdout = """
    The board has 8 squares, with 4 under clues.

    piece  copies  squares  orientations
    D           4        2             2

    Impossible: no remaining piece can cover the square in row 2, column 1.

    Without clue D on line 2, there's a solution.
    Without clue D on line 12, there's a solution.

    """

  with_tool(() => {
    expect run_command("--blame --show 0", input: input) == CommandResult { exit_code: 1, stdout }
  })
}

test "--blame may find that no one clue is at fault" with scenarios {
  input = "board\n######\n\npiece D x3\n##\n\nclue D\n.##\n\nclue D\n...##\n"
  stdout = """
    The board has 6 squares, with 4 under clues.

    piece  copies  squares  orientations
    D           3        2             2

    Impossible: piece D doesn't fit anywhere on the open squares.

    Without clue D on line 7, it's still impossible.
    Without clue D on line 10, it's still impossible.
    Without any clues, there's a solution.

    """

  with_tool(() => {
    expect run_command("--blame", input: input) == CommandResult { exit_code: 1, stdout }
  })
}

test "with two mistakes, --blame says if the board and bag are fine, in the steps that are left"
    with scenarios {
  input = "board\n####\n####\n####\n####\npiece D x8\n##\nclue D\n.##\nclue D\n.\n#\n#\n"
    + "clue D\n...\n...\n...\n.##\nclue D\n....\n...#\n...#\n"
  (options, outcome) = each(
    ("--blame", "there's a solution."),
    ("--blame --steps 8", "there's a solution."),
    ("--blame --steps 7", out_of_steps(7)),
  )
  stdout = """
    The board has 16 squares, with 8 under clues.

    piece  copies  squares  orientations
    D           8        2             2

    Impossible: no remaining piece can cover the square in row 1, column 1.

    Without clue D on line 8, it's still impossible.
    Without clue D on line 10, it's still impossible.
    Without clue D on line 14, it's still impossible.
    Without clue D on line 19, it's still impossible.
    Without any clues, {outcome}

    """

  with_tool(() => {
    expect run_command(options, input: input) == CommandResult { exit_code: 1, stdout }
  })
}

test "--blame says if the board and bag are at fault, which a part shows in no steps"
    with scenarios {
  input = "board\n#####..#####\npiece D x3\n##\npiece I\n####\nclue D\n##\nclue D\n.......##\n"
  stdout = """
    The board has 10 squares, with 4 under clues.

    piece  copies  squares  orientations
    D           3        2             2
    I           1        4             2

    Impossible: piece I doesn't fit anywhere on the open squares.

    Without clue D on line 7, it's still impossible.
    Without clue D on line 9, it's still impossible.
    Without any clues, it's still impossible.

    """

  with_tool(() => {
    expect run_command("--blame --steps 0", input: input) == CommandResult { exit_code: 1, stdout }
  })
}

test "--blame follows a search too, whatever --cards and --show say" with scenarios {
  options = each("--blame", "--cards 2 --blame", "--blame --show 0")
  stdout = "{bar_in_the_middle_report}\nWithout clue I on line 13, there's a solution.\n"
  with_tool(() => {
    expect run_command(options, input: bar_in_the_middle) == CommandResult { exit_code: 1, stdout }
  })
}

test "a clue's line is incomplete if its search reaches the limit" with scenarios {
  stdout = "{bar_in_the_middle_report}\nWithout clue I on line 13, {out_of_steps(1)}\n"
  with_tool(() => {
    expect run_command("--blame --steps 1", input: bar_in_the_middle)
      == CommandResult { exit_code: 1, stdout }
  })
}

test "the lines of --blame share one limit, and may use all of it" with scenarios {
  input = "board\n####\n####\n####\n####\npiece D x8\n##\nclue D\n.##\nclue D\n.\n##\n"
  (steps, outcome) = each((13, out_of_steps(13)), (14, "there's a solution."))
  stdout = """
    The board has 16 squares, with 4 under clues.

    piece  copies  squares  orientations
    D           8        2             2

    Impossible: no remaining piece can cover the square in row 1, column 1.

    Without clue D on line 8, there's a solution.
    Without clue D on line 10, {outcome}

    """

  with_tool(() => {
    expect run_command("--blame --steps {steps}", input: input)
      == CommandResult { exit_code: 1, stdout }
  })
}

test "--blame only gets the steps that the report's search left" with scenarios {
  (steps, outcome) = each((4, out_of_steps(4)), (5, "there's a solution."))
  stdout = "{bar_in_the_middle_report}\nWithout clue I on line 13, {outcome}\n"
  with_tool(() => {
    expect run_command("--blame --steps {steps}", input: bar_in_the_middle)
      == CommandResult { exit_code: 1, stdout }
  })
}

test "a simple reason settles a line of --blame when no steps are left" with scenarios {
  input = "board\n####\n####\npiece L x2\n##\n#.\npiece D\n##\nclue D\n..#\n..#\nclue L\n##\n#.\n"
  stdout = """
    The board has 8 squares, with 5 under clues.

    piece  copies  squares  orientations
    L           2        3             4
    D           1        2             2

    Impossible: piece L doesn't fit anywhere on the open squares.

    Without clue D on line 9, {out_of_steps(1)}
    Without clue L on line 12, it's still impossible.

    """

  with_tool(() => {
    expect run_command("--blame --steps 1", input: input) == CommandResult { exit_code: 1, stdout }
  })
}

test "if the areas differ, no clue is at fault, however large the bag" with scenarios {
  input = "{"\n".repeat(999)}clue A\n#\nboard\n##\npiece A x9223372036854775807\n#\n"
  with_tool(() => {
    expect run_command("--blame --steps 0", input: input).stdout
      .ends_with(".\n\nWithout clue A on line 1000, it's still impossible.\n")
  })
}

test "--blame adds nothing to a puzzle that's solved" with scenarios {
  input = "board\n###\n###\n\npiece L x2\n##\n#.\n\nclue L\n##\n#.\n"
  stdout = """
    The board has 6 squares, with 3 under clues.

    piece  copies  squares  orientations
    L           2        3             4

    Unique: 1 solution apart from turning or flipping the board, and 1 in all.
    The search finished in 1 step.

    Placements common to all solutions:
    ┌───────┬───┐
    │ L   L │ L │
    │   ┌───┘   │
    │ L │ L   L │
    └───┴───────┘

    """

  with_tool(() => {
    expect run_command("--blame --show 0", input: input) == CommandResult { stdout }
  })
}

test "--blame adds nothing to a puzzle that has no clues" with scenarios {
  input = "board\n###\n###\n###\n\npiece L x3\n##\n#.\n"
  stdout = """
    The board has 9 squares.

    piece  copies  squares  orientations
    L           3        3             4

    Impossible: no arrangement of the pieces fills the board.
    The search finished in 4 steps.

    """

  with_tool(() => {
    expect run_command("--blame", input: input) == CommandResult { exit_code: 1, stdout }
  })
}

test "--blame adds nothing to an incomplete answer, or to a bad clue's message" with scenarios {
  (input, exit_code) = each((bar_in_the_middle, 3), ("{bar_in_the_middle}clue L\n##\n#.\n", 2))
  with_tool(() => {
    run = run_command("--blame --steps 0", input: input)
    expect run.exit_code == exit_code and run == run_command("--steps 0", input: input)
  })
}

test "a corner that my clues wall off is called impossible" with scenarios {
  board = "board\n{"##########\n".repeat(10)}piece D x50\n##\n"
  input = board
    + "clue D\n{"..........\n".repeat(6)}........##\n"
    + "clue D\n{"........\n".repeat(6)}......##\n"
    + "clue D\n{".......\n".repeat(7)}.....##\n"
    + "clue D\n{".......\n".repeat(8)}......#\n......#\n"
  stdout = """
    The board has 100 squares, with 8 under clues.

    piece  copies  squares  orientations
    D          50        2             2

    Impossible: the separate part at row 8, column 8 has 9 squares, but no choice of the remaining pieces adds up to that.

    Without clue D on line 14, there's a solution.
    Without clue D on line 22, there's a solution.
    Without clue D on line 30, there's a solution.
    Without clue D on line 39, there's a solution.

    """

  with_tool(() => {
    expect run_command("--blame", input: input) == CommandResult { exit_code: 1, stdout }
  })
}

test "the first of the smallest parts at fault is named, in no steps" with scenarios {
  input = "board\n..........\n.#######..\n..........\n.##....##.\n.##....##.\npiece L x3\n##\n#.\npiece I x2\n###\n"
  stdout = """
    The board has 15 squares.

    piece  copies  squares  orientations
    L           3        3             4
    I           2        3             2

    Impossible: the separate part at row 4, column 2 has 4 squares, but no choice of the pieces adds up to that.

    """

  with_tool(() => {
    expect run_command("--steps 0", input: input) == CommandResult { exit_code: 1, stdout }
  })
}

fn random_puzzle(has_clues: Bool, edit rng: random.Rng) -> Puzzle {
  sample = samples.any_puzzle(edit rng)
  if has_clues { samples.with_random_clues(sample, edit rng) } else { sample }
}

// Runs the command on a puzzle, with random borders and options, and returns what it printed.
fn expect_model_output(unbordered: Puzzle, edit rng: random.Rng) -> Text {
  sample = samples.with_borders(unbordered, edit rng)
  steps = if rng.chance(0.3) { rng.below(30) } else { 1_000_000 }
  show = [0, 1, 3, 20][rng.below(4)]
  run = run_command("--steps {steps} --show {show}", input: samples.text_of(sample, edit rng))
  expect run.stderr == ""
  expect run.exit_code == output.expect_report(sample, run.stdout, steps, show)
  run.stdout
}

test "all that's printed agrees with a plain model, for every kind of answer" with scenarios {
  set_time_limit(120s)
  outputs = run_trials(3, 600, rng => expect_model_output(random_puzzle(false, edit rng), edit rng))
  expect_phrases(outputs, at_least: 5, phrases: [
    "but the pieces have",
    "like a checkerboard",
    "doesn't fit anywhere",
    "no piece can cover",
    "no arrangement",
    "Unique:",
    "Solved:",
    "It found no solution",
    "There is at least",
    "There are at least",
    "raise --show",
    "No placement is common",
    "Placements common to all",
    "found so far",
  ])
}

test "with clues, all that's printed agrees with a plain model" with scenarios {
  set_time_limit(120s)
  outputs = run_trials(5, 600, rng => expect_model_output(random_puzzle(true, edit rng), edit rng))
  expect_phrases(outputs.filter(stdout => stdout.contains("under clues")), at_least: 3, phrases: [
    "but the pieces have",
    "the open squares are",
    "anywhere on the open squares",
    "no remaining piece",
    "no arrangement",
    "Unique:",
    "Solved:",
    "finished in 0 steps",
    "It found no solution",
    "found so far",
  ])
}

test "all that's printed agrees with a plain model, on new puzzles" (seed: u64) with scenarios {
  set_time_limit(120s)
  has_clues = each(false, true)
  _ = run_trials(seed, 1, rng => expect_model_output(random_puzzle(has_clues, edit rng), edit rng))
}

// Half of these have clues, which often wall off more parts.
fn random_walled_puzzle(edit rng: random.Rng) -> Puzzle {
  sample = samples.walled_puzzle(edit rng)
  if rng.chance(0.5) {
    samples.with_random_clues(sample, edit rng, fair_chance: 0.3)
  } else {
    sample
  }
}

test "on boards with parts, all that's printed agrees with a plain model" with scenarios {
  set_time_limit(120s)
  var faults = List<List<model.Region>>()
  outputs = run_trials(9, 1000, rng => {
    sample = random_walled_puzzle(edit rng)
    stdout = expect_model_output(sample, edit rng)
    if stdout.contains("separate part") { faults.push(model.parts_at_fault(sample)) }
    stdout
  })

  expect_phrases(outputs, at_least: 5, phrases: [
    "choice of the pieces",
    "choice of the remaining",
    "no arrangement",
    "Solved:",
  ])

  // The part that was named came after a larger one at fault, or was as small as another.
  expect faults.count(parts => parts.any(part => part[0] < parts[0][0])) >= 5
  expect faults.count(parts => parts[1..].any(part => part.size == parts[0].size)) >= 5
}

test "on new boards with parts, all that's printed agrees with a plain model" (seed: u64)
    with scenarios {
  set_time_limit(120s)
  _ = run_trials(seed, 1, rng => expect_model_output(random_walled_puzzle(edit rng), edit rng))
}

// Identical pieces may swap names, so this makes every capital letter the same.
fn unnamed(text: Str) -> Text {
  var hidden = ""
  for symbol in text.chars {
    hidden.push_char(if symbol is 'A'..='Z' { 'X' } else { symbol })
  }

  hidden
}

// Asks for a random puzzle's cards, and pastes each one into it. Returns what was printed.
fn expect_pasted_cards(edit rng: random.Rng) -> Text {
  var sample = samples.small_puzzle(edit rng)
  if rng.chance(0.4) { sample = samples.with_random_clues(sample, edit rng) }
  sample = samples.with_borders(sample, edit rng)
  input = samples.text_of(sample, edit rng)
  options = "--steps {if rng.chance(0.4) { rng.below(60) } else { 1_000_000 }}"
  wanted = [1, 3, 10][rng.below(3)]

  usual = run_command(options, input: input)
  run = run_command("{options} --cards {wanted}", input: input)
  added = run.stdout.strip_prefix(usual.stdout) else panic("the usual report has changed")
  (cards, is_complete) = output.expect_cards(sample, added, wanted)
  expect run.stderr == "" and run.exit_code == if is_complete { usual.exit_code } else { 3 }
  if usual.exit_code == 3 { expect cards.is_empty() and not is_complete }
  if options == "--steps 1000000" { expect is_complete }

  for card in cards {
    pasted = run_command("", input: input + card.to_paste)
    expect unnamed(pasted.stdout).contains(unnamed("Solution 1:\n{card.solution}\n\nUnique: "))
    expect pasted.stdout.contains(", and 1 in all.")
  }

  run.stdout
}

test "printed cards agree with a plain model, and each leaves its one solution" with scenarios {
  set_time_limit(120s)
  outputs = run_trials(7, 600, rng => expect_pasted_cards(edit rng))
  expect_phrases(outputs, at_least: 3, phrases: [
    "adds 0 clues",
    "adds 1 clue:",
    "adds 3 clues",
    "Card 10",
    "cards are incomplete",
  ])

  // The search finished, and then the tries ran out.
  expect outputs.any(
    stdout => stdout.contains("Card 1") and stdout.contains("cards are incomplete")
  )
}

test "printed cards agree with a plain model, on new puzzles" (seed: u64) with scenarios {
  set_time_limit(120s)
  _ = run_trials(seed, 1, rng => expect_pasted_cards(edit rng))
}

// Runs a puzzle with and without --blame. Returns what that added, and the steps taken in all.
fn expect_blame_by_hand(input: Str, steps: Int, edit rng: random.Rng) -> (Text, Int) {
  options = "--steps {steps} --show {rng.below(3)} --cards {rng.below(2)}"
  usual = run_command(options, input: input)
  (added, taken) = output.blame_by_hand(input, usual, steps)
  stdout = if added.is_empty() { usual.stdout } else { "{usual.stdout}\n{added}" }
  expect run_command("{options} --blame", input: input) == CommandResult { ..usual, stdout }
  (added, taken)
}

// Tries a random puzzle, and then again with just the steps that it took, and with too few. Returns
// what --blame added each time.
fn expect_model_blame(edit rng: random.Rng) -> List<Text> {
  var sample = if rng.chance(0.25) {
    samples.walled_puzzle(edit rng)
  } else {
    samples.any_puzzle(edit rng)
  }

  sample =
    samples.with_borders(samples.with_random_clues(sample, edit rng, fair_chance: 0.1), edit rng)
  input = samples.text_of(sample, edit rng)
  steps = if rng.chance(0.4) { rng.below(8) } else { 1_000_000 }
  (added, taken) = expect_blame_by_hand(input, steps, edit rng)
  if added.is_empty() or taken == 0 { return [added] }

  tight_limits = [taken, taken - 1, rng.below(taken)]
  [added] + tight_limits.map(limit => expect_blame_by_hand(input, limit, edit rng).0)
}

test "--blame only adds what I'd learn by deleting each clue, as the model does" with scenarios {
  set_time_limit(120s)
  outputs = run_trials(8, 800, rng => expect_model_blame(edit rng)).flatten()
  expect outputs.count(added => added.is_empty()) >= 50
  expect_phrases(outputs.filter(added => added.contains("impossible")), at_least: 3, phrases: [
    "there's a solution",
    "incomplete",
  ])

  expect_phrases(outputs, at_least: 3, phrases: [
    "Without any clues, there's a solution",
    "Without any clues, it's still impossible",
    "Without any clues, the answer is incomplete",
  ])

  // An earlier line used up steps that a later one needed.
  expect outputs.count(added => added.contains("a solution") and added.contains("incomplete")) >= 3
}

test "--blame only adds what I'd learn by deleting each clue, on new puzzles" (seed: u64)
    with scenarios {
  set_time_limit(120s)
  _ = run_trials(seed, 1, rng => expect_model_blame(edit rng))
}

// Drops a reason's numbers that follow the drawing, and may drop its end. The model checks those.
fn without_numbering(stdout: Str) -> Text {
  if stdout.cut_text("part at row") is (before, some(after)) {
    return before + (after.cut_text(" has ").1 else panic("the part has no size"))
  }

  stdout.cut_text("the square in row").0.cut_text("squares are").0
}

test "a border of gaps changes nothing but a reason's numbering" (seed: u64) with scenarios {
  set_time_limit(120s)
  with_tool(() => {
    var rng = random.new(seed)
    sample = random_puzzle(each(false, true), edit rng)
    options = "--steps {if rng.chance(0.3) { rng.below(30) } else { 1_000_000 }}"
    plain = run_command(options, input: samples.text_of(sample, edit rng))
    bordered_sample = samples.with_borders(sample, edit rng)
    bordered = run_command(options, input: samples.text_of(bordered_sample, edit rng))

    expect plain.stderr == "" and bordered.stderr == ""
    expect bordered.exit_code == plain.exit_code
    expect without_numbering(bordered.stdout) == without_numbering(plain.stdout)
  })
}
