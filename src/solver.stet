// Tries the simple reasons, and then the search, and decides what may be said of the puzzle.
// `solve` gives the whole answer, and `solvability` only says whether there's any solution.
import ./cover
import ./findings { Findings, count_decides_verdict, search_for_solutions, search_lists_tilings }
import ./puzzle { Puzzle }
import ./reasons { Reason, try_reasons }
import ./search { Search, StepLimit }
import ./subsets
import ./tilings {
  has_different_solutions, has_piece_that_fits_nowhere, has_solution, has_square_out_of_reach,
  has_unfillable_part, is_remainder_of,
}

pub type Answer = ruled_out(Reason) | searched(Findings)

pub type Verdict = impossible | unique | several | incomplete

pub fn Answer.verdict(self) -> Verdict {
  :searched(findings) = self else return :impossible
  if not findings.progress.is_finished { return :incomplete }
  if findings.total == 0 {
    :impossible
  } else if findings.distinct == 1 {
    :unique
  } else {
    :several
  }
}

pub fn Answer.steps(self) -> Int {
  if self is :searched(findings) { findings.progress.steps } else { 0 }
}

pub fn solve(
  puzzle: Puzzle,
  step_limit: StepLimit,
  max_examples: Int,
  max_cards: Int = 0,
) -> Answer {
  proved require puzzle.is_well_drawn()

  // A puzzle that has a solution is never ruled out.
  claim if has_solution(puzzle) { result is not :ruled_out(_) }

  // The piece, the square or the part that a reason names really is at fault, given the clues.
  claim if result is :ruled_out(:unplaceable_piece(name)) {
    any rest: Puzzle {
      is_remainder_of(rest, puzzle) and has_piece_that_fits_nowhere(rest, name)
    }
  }

  claim if result is :ruled_out(:unreachable_square(square)) {
    any rest: Puzzle {
      is_remainder_of(rest, puzzle) and has_square_out_of_reach(rest, square)
    }
  }

  claim if result is :ruled_out(:unfillable_part(part)) {
    any rest: Puzzle {
      is_remainder_of(rest, puzzle) and has_unfillable_part(rest, part.first, part.size)
    }
  }

  // The verdict is true of the puzzle as it was drawn.
  claim match result.verdict() {
    :impossible => not has_solution(puzzle)
    :unique => has_solution(puzzle) and not has_different_solutions(puzzle)
    :several => has_different_solutions(puzzle)
    :incomplete => true
  }

  // A search's answer is incomplete unless it finished, and then it has missed nothing.
  claim if result is :searched(findings) {
    findings.lists_tilings_of(puzzle)
      and (result.verdict() == :incomplete) == not findings.progress.is_finished
  }

  // The distinct count, the examples and the common placements are those of what it found.
  claim if result is :searched(findings) {
    findings.has_distinct_count(puzzle)
      and findings.has_examples(puzzle, max_examples)
      and findings.has_common_placements()
  }

  // Each card leaves just its solution, with as few clues as can be. Too few cards are incomplete.
  claim if result is :searched(findings) {
    findings.has_fair_cards(puzzle)
      and findings.deck.is_complete == findings.has_enough_cards(max_cards)
  }

  // The search keeps to the limit, and only gives up once it has reached it.
  claim if result is :searched(findings) {
    findings.progress.steps <= step_limit
      and (result.verdict() != :incomplete or findings.progress.steps == step_limit)
  }

  // Choosing cards tries no more sets of clues than the limit.
  claim if succeeds { subsets.Subset.only_one_in.calls.size <= step_limit }

  // The steps that it reports are the pieces that it laid.
  claim search.Position.lay.calls.size == result.steps()

  // That says nothing until there's a result. This holds as each piece is laid, even in a run that
  // then panics, which main's claim about a whole run needs.
  claim search.Position.lay.calls.size <= step_limit

  (rest, problem) = match take try_reasons(puzzle) {
    :ruled_out(reason) => return :ruled_out(reason)
    :needs_search(rest, problem) => (rest, problem)
  }

  findings = search_for_solutions(puzzle, rest, problem, step_limit, max_examples, max_cards)
  proof if findings.progress.is_finished { count_decides_verdict(findings.found, puzzle) }
  :searched(findings)
}

pub type Solvability = solvable | impossible | incomplete

pub spec fn Solvability.is_true_of(self, puzzle: Puzzle) -> Bool {
  match self {
    :solvable => has_solution(puzzle)
    :impossible => not has_solution(puzzle)
    :incomplete => true
  }
}

// Says whether there's any solution. It takes the steps that `solve` would, up to the first one.
pub fn solvability(puzzle: Puzzle, edit steps_left: StepLimit) -> Solvability {
  proved require puzzle.is_well_drawn()
  claim result.is_true_of(puzzle)

  // Each piece that it lays uses up a step, and it only gives up once none are left.
  claim search.Position.lay.calls.size == old steps_left - steps_left
  claim if result == :incomplete { steps_left == 0 }

  // As in `solve`, only this one holds before the call returns, and main's claim needs that.
  claim search.Position.lay.calls.size <= old steps_left

  :needs_search(rest, problem) = try_reasons(puzzle) else return :impossible
  proof cover.model_is_well_formed(problem, rest)
  var searcher = Search(problem, steps_left)
  has_found_one = searcher.find_next()
  steps_left -= searcher.steps
  if not has_found_one {
    proof search_lists_tilings(searcher, puzzle, rest)
    return if searcher.progress().is_finished { :impossible } else { :incomplete }
  }

  if not problem.is_solution(searcher.laid()) { panic("the search only finds solutions") }
  proof {
    cover.solutions_are_tilings(problem, rest, searcher.laid())
    tilings.completions_tile_the_rest(puzzle, rest)
  }

  :solvable
}
