import ./drawings { pentomino_puzzle, puzzle_of }
import ./puzzle { Puzzle }
import ./solving { no_limit }

// Also checks that each solution is valid, and that none is found twice.
fn count_solutions(puzzle: Puzzle, step_limit: StepLimit = no_limit) -> (Int, Progress) {
  problem = Problem.of(puzzle)
  var found = Set<List<Size>>(), search = Search(problem, step_limit)
  while search.find_next() {
    laid = search.laid()
    expect problem.is_solution(laid)
    expect found.add(laid.sorted())
  }

  (found.size, search.progress())
}

test "dominoes fill rectangles in the published numbers of ways" {
  expect count_solutions(puzzle_of("##########/".repeat(2), [("##", 10)])).0 == 89
  expect count_solutions(puzzle_of("####/".repeat(4), [("##", 8)])).0 == 36
  expect count_solutions(puzzle_of("######/".repeat(6), [("##", 18)])).0 == 6728
}

test "the pentominoes fill a 3 by 20 board in 8 ways" {
  expect count_solutions(pentomino_puzzle("###/".repeat(20))).0 == 8
}

test "swapping identical pieces isn't a new solution" {
  expect count_solutions(puzzle_of("##/##", [("#", 4)])).0 == 1
  expect count_solutions(puzzle_of("##/##", [("##", 1), ("#/#", 1)])).0 == 2
}

test "a search that needs exactly its limit is finished, and with one step less it isn't" {
  puzzle = puzzle_of("##/##", [("##", 2)])
  expect count_solutions(puzzle, 4) == (2, Progress { steps: 4, is_finished: true })
  expect count_solutions(puzzle, 3) == (1, Progress { steps: 3, is_finished: false })
  expect count_solutions(puzzle, 0) == (0, Progress { steps: 0, is_finished: false })
}

test "a dead end at the start takes no steps" {
  expect count_solutions(puzzle_of("##/##", [("####", 1)]), 0)
    == (0, Progress { steps: 0, is_finished: true })
}

test "a board with no squares has one solution, which takes no steps" {
  expect count_solutions(puzzle_of("", []), each(0, 1))
    == (1, Progress { steps: 0, is_finished: true })
}
