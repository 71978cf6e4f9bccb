// The five simple reasons why a puzzle may be impossible, and the order that they're tried in.
import ./area
import ./clues
import ./coloring
import ./cover { Problem }
import ./geometry { Square }
import ./parts
import ./puzzle { Puzzle }
import ./tilings { has_solution, is_remainder_of }

// Why a puzzle is impossible, found without a search.
pub type Reason =
  | area(area.Mismatch)
  | coloring(coloring.Mismatch)
  | unplaceable_piece(name: Text)
  | unreachable_square(Square)
  | unfillable_part(parts.Mismatch)

// `problem` is that of `rest`, which is what the clues leave.
pub type Screening = ruled_out(Reason) | needs_search(rest: Puzzle, problem: Problem)

pub fn try_reasons(puzzle: Puzzle) -> Screening {
  proved require puzzle.is_well_drawn()
  claim match result {
    :ruled_out(_) => not has_solution(puzzle)
    :needs_search(rest, problem) => problem.models(rest) and is_remainder_of(rest, puzzle)
  }

  if area.mismatch(puzzle) is some(mismatch) { return :ruled_out(:area(mismatch)) }

  rest = clues.remainder(puzzle)
  proof tilings.completions_tile_the_rest(puzzle, rest)
  if coloring.mismatch(rest) is some(mismatch) { return :ruled_out(:coloring(mismatch)) }

  problem = Problem.of(rest)
  if problem.unplaceable_kind() is some(kind) {
    proof cover.unplaceable_kind_rules_out(problem, rest, kind)
    return :ruled_out(:unplaceable_piece(problem.kinds[kind].names[0]))
  }

  if problem.unreachable_square() is some(square) {
    proof cover.unreachable_square_rules_out(problem, rest, square)
    return :ruled_out(:unreachable_square(rest.board[square]))
  }

  if parts.mismatch(rest) is some(mismatch) { return :ruled_out(:unfillable_part(mismatch)) }

  :needs_search(rest, problem)
}
