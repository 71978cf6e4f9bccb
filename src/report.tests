import ./drawings { puzzle_of }

// The report's sections after the summary.
fn report_of(puzzle: Puzzle, step_limit: Int = 1000, max_examples: Int = 0) -> Text {
  whole = describe(puzzle, solver.solve(puzzle, step_limit, max_examples))
  whole.trim_prefix(summary(puzzle)).trim()
}

test "the area argument gives both areas" {
  expect report_of(puzzle_of("#", [("##", 3)]))
    == "Impossible: the board has 1 square, but the pieces have 6."
}

test "the coloring argument gives the nearest totals that the pieces can cover" {
  expect report_of(puzzle_of("######/".repeat(6), [("###/.#.", 9)])) == """
    Impossible: colored like a checkerboard, the board's squares are 18 dark and 18 light.
    However the pieces lie, the dark squares under them come to at most 17 or at least 19.
    """
  expect report_of(puzzle_of("###/.#.", [("##", 2)])).ends_with("come to at most 2.")
  expect report_of(puzzle_of(".#./###", [("##", 2)])).ends_with("come to at least 2.")
}

test "a piece that fits nowhere is named" {
  expect report_of(puzzle_of("###/###", [("##", 1), ("####", 1)]))
    == "Impossible: piece B doesn't fit anywhere on the board."
}

test "a square that nothing can cover is pointed out" {
  expect report_of(puzzle_of("##.###/##.#", [("##/##", 2)]))
    == "Impossible: no piece can cover the square in row 1, column 4."
}

test "a finished search can show that a puzzle is impossible" {
  expect report_of(puzzle_of("###/###/###", [("##/#", 3)])).starts_with(
    "Impossible: no arrangement of the pieces fills the board.\nThe search finished in "
  )
}

test "a unique solution on a symmetric board needn't have a common placement" {
  expect report_of(puzzle_of("##/##", [("##", 2)])) == """
    Unique: 1 solution apart from turning or flipping the board, and 2 in all.
    The search finished in 4 steps.

    No placement is common to all solutions, counting turned and flipped ones.
    """
}

test "a stopped search marks its counts and its common placements as incomplete" {
  puzzle = puzzle_of("##/##", [("##", 2)])
  expect report_of(puzzle, 1) == """
    Incomplete: the search stopped at its limit of 1 step. To go further, raise --steps.
    It found no solution, but there may be some.
    """
  expect report_of(puzzle, 2) == """
    Incomplete: the search stopped at its limit of 2 steps. To go further, raise --steps.
    There is at least 1 solution apart from turning or flipping the board, and at least 1 in all.

    Placements common to the solutions found so far (incomplete):
    ┌───┬───┐
    │ A │ A │
    │   │   │
    │ A │ A │
    └───┴───┘
    """
}

test "a common placement has the same name in every picture" {
  report = report_of(puzzle_of("##..../##.##.", [("##", 2), ("##", 1)]), max_examples: 1)
  expect report.starts_with("""
    Solution 1:
    ┌───┬───┐
    │ A │ B │
    │   │   │   ┌───────┐
    │ A │ B │   │ A   A │
    """)
  expect report.ends_with("""
    Placements common to all solutions:
    ┌───────┐
    │ .   . │
    │       │   ┌───────┐
    │ .   . │   │ A   A │
    └───────┘   └───────┘
    """)
}

test "in a card's solution, the names that are left go to the common placements first" {
  puzzle = puzzle_of("###.##", [("#", 1), ("##", 1), ("##", 1)])
  report = describe(puzzle, solver.solve(puzzle, 1000, 0, 1))
  expect report.contains("│ .   .   . │   │ B   B │")
  expect report.contains("│ A │ C   C │   │ B   B │")
}
