// Why a puzzle is impossible if a kind has no placement, or no placement has some square.
part of cover

import ../tilings {
  Layout, cut_of, fits, has_piece_that_fits_nowhere, has_square_out_of_reach, is_tiling,
}

proof fn layout_is_a_solution(problem: Problem, puzzle: Puzzle, layout: Layout) {
  require problem.models(puzzle), is_tiling(puzzle, layout.poses)
  claim problem.is_solved_by(problem.laid_for(cut_of(puzzle.pieces, layout.poses), puzzle.board))

  tilings_are_solutions(problem, puzzle, cut_of(puzzle.pieces, layout.poses))
}

proof fn fitting_piece_is_listed(problem: Problem, puzzle: Puzzle, piece: Piece, pose: Pose) {
  require problem.models(puzzle), puzzle.pieces.has(piece), fits(piece, pose, puzzle.board)

  spec region = region_of(piece.squares).moved(pose)
  spec index = problem.index_of(region, puzzle.board)
  claim index < problem.placements.size
    and problem.region_under(index, puzzle.board).is_same(region)
  claim problem.region_under(index, puzzle.board).has_shape_of(region_of(piece.squares))

  fitting_region_is_listed(problem, puzzle, region, piece)
}

pub proof fn unplaceable_kind_rules_out(problem: Problem, puzzle: Puzzle, kind: Size) {
  require problem.models(puzzle), kind < problem.kinds.size, not problem.can_place(kind)
  claim problem.kinds[kind].names.first() is some(name)
    and has_piece_that_fits_nowhere(puzzle, name)
  claim every layout: Layout { not is_tiling(puzzle, layout.poses) }

  prove are_kinds_of(problem.kinds, puzzle.pieces) by { unfold problem.models(puzzle) }

  piece = piece_of(problem.kinds[kind], puzzle.pieces)
  kind_has_a_piece(problem.kinds[kind], puzzle.pieces)
  prove every pose: Pose { not fits(piece, pose, puzzle.board) } by {
    index = problem.index_of(region_of(piece.squares).moved(pose), puzzle.board)
    region = problem.region_under(index, puzzle.board)
    fitting_piece_is_listed(problem, puzzle, piece, pose)
    regions.shapes_agree(region, region_of(piece.squares), problem.kinds[kind].shape)
    one_kind_has_the_shape(problem.kinds, puzzle.pieces, kind, region)
  }

  prove every layout: Layout { not is_tiling(puzzle, layout.poses) } by {
    layout_is_a_solution(problem, puzzle, layout)
    prove problem.times_used(
      problem.laid_for(cut_of(puzzle.pieces, layout.poses), puzzle.board),
      kind,
    ) == 0
  }
}

pub proof fn unreachable_square_rules_out(problem: Problem, puzzle: Puzzle, square: Size) {
  require problem.models(puzzle), square < problem.square_count, not problem.can_reach(square)
  claim puzzle.board.get(square) is some(drawn) and has_square_out_of_reach(puzzle, drawn)
  claim every layout: Layout { not is_tiling(puzzle, layout.poses) }

  spot = spot_of(puzzle.board[square])
  prove every piece in puzzle.pieces {
    every pose: Pose {
      not (fits(piece, pose, puzzle.board) and region_of(piece.squares).moved(pose).spots.has(spot))
    }
  } by {
    index = problem.index_of(region_of(piece.squares).moved(pose), puzzle.board)
    fitting_piece_is_listed(problem, puzzle, piece, pose)
    region_covers_its_squares(problem.placements[index].squares, puzzle.board, square)
    prove problem.region_under(index, puzzle.board).spots.count_of(spot) == 0
  }

  prove every layout: Layout { not is_tiling(puzzle, layout.poses) } by {
    layout_is_a_solution(problem, puzzle, layout)
    prove problem.times_covered(
      problem.laid_for(cut_of(puzzle.pieces, layout.poses), puzzle.board),
      square,
    ) == 0
  }
}
