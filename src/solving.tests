// Runs the real solver for the tests, and puts what it found in the model's terms.
import ./findings { Findings }
import ./model { Region }
import ./puzzle { Puzzle }
import ./solver

// More steps, examples or cards than any puzzle here can use.
pub const no_limit = Int.max_value()

// Returns none if a simple reason rules the puzzle out.
pub fn findings_of(puzzle: Puzzle, step_limit: Int = no_limit, max_cards: Int = 0) -> Findings? {
  :searched(findings) = solver.solve(puzzle, step_limit, 0, max_cards) else return none
  findings
}

// The squares under each of these placements, in their order.
pub fn regions_of(laid: [Size], findings: Findings) -> List<Region> {
  findings.problem.placed(laid, findings.rest.board).map(piece => model.cells(piece.squares))
}

// The same with the puzzle's own clues, and sorted as the model's tilings are.
pub fn regions_and_clues(puzzle: Puzzle, laid: [Size], findings: Findings) -> List<Region> {
  (model.clue_regions(puzzle) + regions_of(laid, findings)).sorted()
}
