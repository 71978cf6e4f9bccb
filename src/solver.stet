// Tries the simple arguments, and then the search, and decides what may be said of the puzzle.
import ./area
import ./coloring
import ./common { Common }
import ./cover { Problem }
import ./geometry { Square }
import ./puzzle { Puzzle }
import ./search { Progress, Search, StepLimit }
import ./symmetry { Symmetries }
import ./tally { Tally }
import ./tilings { Layout, has_piece_that_fits_nowhere, has_square_out_of_reach, is_tiling }

pub type Answer = ruled_out(Reason) | searched(Findings)

// Why a puzzle is impossible, found without a search.
pub type Reason =
  | area(area.Mismatch)
  | coloring(coloring.Mismatch)
  | unplaceable_piece(name: Text)
  | unreachable_square(Square)

// If the search didn't finish, these only cover the solutions that it found.
pub data Findings {
  problem: Problem,
  progress: Progress,
  total: Int,                  // This counts turned and flipped solutions separately.
  distinct: Int,               // This doesn't. It's a lower bound if the search didn't finish.
  examples: List<List<Size>>,  // Some distinct solutions.
  common: List<Size>,
}

pub type Verdict = impossible | unique | several | incomplete

pub fn Answer.verdict(self) -> Verdict {
  :searched(findings) = self else return :impossible
  if not findings.progress.is_finished { return :incomplete }
  if findings.total == 0 {
    :impossible
  } else if findings.distinct == 1 {
    :unique
  } else {
    :several
  }
}

pub fn solve(puzzle: Puzzle, step_limit: StepLimit, max_examples: Int) -> Answer {
  proved require puzzle.is_well_drawn()

  // A puzzle that has a solution is never ruled out.
  claim every layout: Layout {
    if is_tiling(puzzle, layout.poses) { result is not :ruled_out(_) }
  }

  // The piece or the square that a reason names really is at fault.
  claim if result is :ruled_out(:unplaceable_piece(name)) {
    has_piece_that_fits_nowhere(puzzle, name)
  }

  claim if result is :ruled_out(:unreachable_square(square)) {
    has_square_out_of_reach(puzzle, square)
  }

  // Any other answer is incomplete unless the search finished.
  claim result is :ruled_out(_)
    or result.verdict() == :incomplete
    or search.Search.progress returned Progress { is_finished: true, .. }

  // The search keeps to the limit, and only gives up once it has reached it.
  claim if result is :searched(findings) {
    findings.progress.steps <= step_limit
      and (result.verdict() != :incomplete or findings.progress.steps == step_limit)
  }

  claim search.Position.lay.calls.size
    == if result is :searched(findings) { findings.progress.steps } else { 0 }

  if area.mismatch(puzzle) is some(mismatch) { return :ruled_out(:area(mismatch)) }
  if coloring.mismatch(puzzle) is some(mismatch) { return :ruled_out(:coloring(mismatch)) }

  problem = Problem.of(puzzle)
  if problem.unplaceable_kind() is some(kind) {
    proof cover.unplaceable_kind_rules_out(problem, puzzle, kind)
    return :ruled_out(:unplaceable_piece(problem.kinds[kind].names[0]))
  }

  if problem.unreachable_square() is some(square) {
    proof cover.unreachable_square_rules_out(problem, puzzle, square)
    return :ruled_out(:unreachable_square(puzzle.board[square]))
  }

  var tally = Tally(Symmetries.of(puzzle.board, problem), max_examples), common = Common()
  proof cover.model_is_well_formed(problem, puzzle)
  var searcher = Search(problem, step_limit)
  while searcher.find_next() {
    invariant searcher.step_limit == step_limit and search.Position.lay.calls.size == searcher.steps

    laid = searcher.laid()

    // allow(slow-guard): every solution is meant to be checked before it's counted.
    tally.add(problem, laid)
    common.add(laid)
  }

  progress = searcher.progress()
  :searched(Findings {
    problem,
    progress,
    total: tally.total,
    distinct: tally.distinct(),
    examples: tally.examples(),
    common: common.placements else [],
  })
}
