import ./drawings { pentomino_puzzle, puzzle_of }

test "a piece is placed everywhere that it fits, and never over a gap" {
  expect Problem.of(puzzle_of("###/#.#", [("##", 1)])).placements
      .map(placement => placement.squares)
    == [[0, 1], [1, 2], [0, 3], [2, 4]]
}

test "the pentominoes have their published 2,056 placements on a 6 by 10 board" {
  expect Problem.of(pentomino_puzzle("##########/".repeat(6))).placements.size == 2056
}

test "pieces of one shape are one kind, however they're named and drawn" {
  problem = Problem.of(puzzle_of("#####/".repeat(3), [("###/#", 2), ("###", 1), (".#/.#/##", 1)]))
  expect problem.kinds.map(kind => kind.names) == [["A", "A", "C"], ["B"]]
}

test "the check refuses a gap, an overlap and the wrong pieces" {
  // Placements 0 to 2 are the domino's, and 3 to 6 are the single square's.
  problem = Problem.of(puzzle_of("####", [("##", 1), ("#", 2)]))
  expect problem.is_solution([1, 3, 6])
  expect not problem.is_solution([1, 3])
  expect not problem.is_solution([1, 3, 4])
  expect not problem.is_solution([1, 3, 6, 6])
  expect not problem.is_solution([0, 2])
}
