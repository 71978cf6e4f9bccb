import ./drawings { pentomino_puzzle, puzzle_of }

const no_limit = Int.max_value()

fn findings_of(puzzle: Puzzle) -> Findings {
  :searched(findings) = solve(puzzle, no_limit, 0) else panic("the puzzle was ruled out")
  findings
}

test "the area is tried first, and then the coloring" {
  expect solve(puzzle_of("###/.#.", [("##", 3)]), 0, 0) is :ruled_out(:area(_))
  expect solve(puzzle_of("###/.#.", [("##", 2)]), 0, 0) is :ruled_out(:coloring(_))
}

test "each verdict" {
  expect solve(puzzle_of("###/.#.", [("##", 2)]), 0, 0).verdict() == :impossible
  expect solve(puzzle_of("###/###/###", [("##/#", 3)]), no_limit, 0).verdict() == :impossible
  expect solve(puzzle_of("##/##", [("##", 2)]), no_limit, 0).verdict() == :unique
  expect solve(puzzle_of("###/###", [("##", 3)]), no_limit, 0).verdict() == :several
}

test "a search that's cut short is incomplete, even if it has found no solution or just one" {
  expect solve(puzzle_of("##/##", [("##", 2)]), each(0..4), 9).verdict() == :incomplete
}

test "counts apart from symmetry agree with the published ones" {
  expect findings_of(puzzle_of("####/".repeat(4), [("##", 8)])).distinct == 9
  expect findings_of(puzzle_of("######/".repeat(6), [("##", 18)])).distinct == 930
  expect findings_of(pentomino_puzzle("###/".repeat(20))).distinct == 2
}
