import ./drawings { drawn, puzzle_of, with_clues }

const tray: Puzzle = puzzle_of("..../.###/.###/.#..", [("##/#", 1), ("##", 1), ("#/#", 1)])

fn lay_all(clues: [(Str, Str)]) {
  var setup = Setup(tray)
  for clue in with_clues(tray, clues).clues { setup.lay(clue) }
}

test "a clue takes its squares, and a copy of the piece that it names" {
  puzzle = puzzle_of("..../.###/.###", [("##", 2), ("#/#", 1)])
  expect remainder(puzzle) == puzzle
  expect remainder(with_clues(puzzle, [("A", "/..##")]))
    == puzzle_of("/.#/.###", [("##", 1), ("#/#", 1)])
  expect remainder(with_clues(puzzle, [("B", "/..##")])) == puzzle_of("/.#/.###", [("##", 2)])
}

test "clues may leave nothing" {
  expect remainder(with_clues(tray, [("C", "//.#/.#"), ("A", "/..##/...#")])).board
    == drawn("/.#/..#")
  expect remainder(with_clues(puzzle_of("##", [("#", 2)]), [("A", ".#"), ("A", "#")]))
    == Puzzle { board: [], pieces: [] }
}

test "a clue may be turned or flipped" {
  lay_all([("A", each("/.##/.#", "/.##/..#", "/..#/.##", "/.#/.##"))])
}

test "a clue that can't be laid is refused for its first fault" {
  expect lay_all([("Z", "#")]) fails :unknown_piece
  expect lay_all([("B", "/.##"), ("B", "#")]) fails :no_copy_left
  expect lay_all([("A", each("###", "/.##", "/.#.#/..#"))]) fails :wrong_shape
  expect lay_all([("B", "/.##"), ("C", each("/##", "///.##", "/////##"))]) fails :off_board
  expect lay_all([("B", "/.##"), ("C", each("/.##", "/..#/..#"))]) fails :overlap
}
