import ./cover { Problem }
import ./drawings { puzzle_of }
import ./puzzle { Puzzle }

// Draws the placements that have these squares.
fn picture_of(puzzle: Puzzle, pieces: [List<Size>]) -> Text {
  problem = Problem.of(puzzle)
  laid: List<Size> = pieces.map(squares => {
    problem.placements.find_where(placement => placement.squares == squares) else panic("no fit")
  })

  draw(puzzle.board, problem.placed(laid, puzzle.board))
}

test "copies are outlined apart, and a hole is blank" {
  puzzle = puzzle_of("###/#.#/###", [("##", 3), ("#/#", 1)])
  expect picture_of(puzzle, [[0, 1], [2, 4], [3, 5], [6, 7]]) == """
    ┌───────┬───┐
    │ A   A │ A │
    ├───┬───┤   │
    │ A │   │ A │
    │   ├───┴───┤
    │ A │ B   B │
    └───┴───────┘

    """
}

test "open squares are dots, and a long name widens every square" {
  var puzzle = puzzle_of("##./###/..#", [("#", 6)])
  puzzle.pieces[0].name = "dot"
  expect picture_of(puzzle, [[3]]) == """
    ┌───────────┐
    │ .     .   │
    │     ┌─────┼─────┐
    │ .   │ dot │ .   │
    └─────┴─────┤     │
                │ .   │
                └─────┘

    """
}
