import ./drawings { puzzle_of }

fn symmetry_count(board: Str) -> Int {
  puzzle = puzzle_of(board, [("##", 1)])
  Symmetries.of(puzzle, Problem.of(puzzle)).count()
}

test "a board's symmetries come from its whole outline" {
  expect symmetry_count("###/#.#/###") == 8
  expect symmetry_count("###/###") == 4
  expect symmetry_count(".#../.###/###./..#.") == 4  // A pinwheel turns, but doesn't flip.
  expect symmetry_count("##/#.") == 2
  expect symmetry_count(".##/##.") == 2
  expect symmetry_count("###/##.") == 1
  expect symmetry_count("/..##/..##") == 8
}

test "solutions share a key only if one turns into the other" {
  // Placements 0 to 2 are the domino's, and 3 to 6 are the single square's.
  puzzle = puzzle_of("####", [("##", 1), ("#", 2)])
  symmetries = Symmetries.of(puzzle, Problem.of(puzzle))
  expect symmetries.key([0, 5, 6]) == symmetries.key([4, 2, 3])
  expect symmetries.key([0, 5, 6]) != symmetries.key([1, 3, 6])
  expect symmetries.count_keeping([0, 5, 6]) == 2
  expect symmetries.count_keeping([1, 3, 6]) == 4
}
