// All of --blame: it takes back an impossible puzzle's clues, one at a time and then perhaps all at
// once, and says each time whether there's a solution.
import ./puzzle { Clue, Puzzle }
import ./report { print }
import ./search { StepLimit }
import ./solver { Solvability }

// Which of a puzzle's clues are taken back.
type TakenBack = one_clue(index: Size) | all_clues

// The same board and bag, with every other clue where it was drawn. This checks
// `solvability_without`, so the two share no code.
spec fn without(taken_back: TakenBack, puzzle: Puzzle) -> Puzzle {
  clues = match taken_back {
    :one_clue(index) if index < puzzle.clues.size => puzzle.clues.without(index)
    :one_clue(_) => puzzle.clues
    :all_clues => []
  }

  Puzzle { board: puzzle.board, pieces: puzzle.pieces, clues }
}

// Each clue may need a long search, so its line is printed as soon as it's known. The searches
// share what the report's search left of the limit.
pub fn print_lines(puzzle: Puzzle, step_limit: StepLimit, steps_taken: Int) {
  proved require puzzle.is_well_drawn()

  // Each line is true of the puzzle with just the clues that it names deleted.
  claim before line_for(named, taken_back, solvability, _) {
    named == puzzle and solvability.is_true_of(without(taken_back, puzzle))
  }

  if not puzzle.clues.is_empty() { print("\n") }
  var steps_left: StepLimit = step_limit - steps_taken, are_all_impossible = true
  for index in 0..puzzle.clues.size {
    invariant search.Position.lay.calls.size == step_limit - steps_taken - steps_left

    solvability = solvability_without(puzzle, :one_clue(index), edit steps_left)
    print(line_for(puzzle, :one_clue(index), solvability, step_limit))
    if solvability != :impossible { are_all_impossible = false }
  }

  // Those lines alone can't tell several bad clues from a bad board or bag.
  if puzzle.clues.size >= 2 and are_all_impossible {
    solvability = solvability_without(puzzle, :all_clues, edit steps_left)
    print(line_for(puzzle, :all_clues, solvability, step_limit))
  }
}

// Says whether there's any solution once these clues have been taken back.
fn solvability_without(
  puzzle: Puzzle,
  taken_back: TakenBack,
  edit steps_left: StepLimit,
) -> Solvability {
  proved require puzzle.is_well_drawn(),
    if taken_back is :one_clue(index) { index < puzzle.clues.size }
  claim result.is_true_of(without(taken_back, puzzle))

  // Each piece that it lays uses up a step, and it only gives up once none are left.
  claim search.Position.lay.calls.size == old steps_left - steps_left
  claim if result == :incomplete { steps_left == 0 }

  others: List<Clue> = match taken_back {
    :one_clue(index) => puzzle.clues[..index] + puzzle.clues[index + 1..]
    :all_clues => []
  }

  solver.solvability(
    Puzzle { board: puzzle.board, pieces: puzzle.pieces, clues: others },
    edit steps_left,
  )
}

// Says what became of the puzzle without these clues.
fn line_for(
  puzzle: Puzzle,
  taken_back: TakenBack,
  solvability: Solvability,
  step_limit: Int,
) -> Text {
  clues = match taken_back {
    :one_clue(index) => "clue {puzzle.clues[index].name} on line {puzzle.clues[index].line_number}"
    :all_clues => "any clues"
  }

  outcome = match solvability {
    :solvable => "there's a solution."
    :impossible => "it's still impossible."
    :incomplete => "the answer is incomplete: {report.stopped_at(step_limit)}"
  }

  "Without {clues}, {outcome}\n"
}
