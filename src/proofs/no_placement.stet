// Why a puzzle is impossible if a kind has no placement, or no placement has some square.
part of cover

import ../tilings {
  Layout, cut_of, fits, has_piece_that_fits_nowhere, has_square_out_of_reach, is_tiling,
}

proof fn layout_is_a_solution(problem: Problem, rest: Puzzle, layout: Layout) {
  require problem.models(rest), is_tiling(rest, layout.poses)
  claim problem.is_solved_by(problem.laid_for(cut_of(rest.pieces, layout.poses), rest.board))

  tilings_are_solutions(problem, rest, cut_of(rest.pieces, layout.poses))
}

proof fn fitting_piece_is_listed(problem: Problem, rest: Puzzle, piece: Piece, pose: Pose) {
  require problem.models(rest), rest.pieces.has(piece), fits(piece, pose, rest.board)

  spec region = region_of(piece.squares).moved(pose)
  spec index = problem.index_of(region, rest.board)
  claim index < problem.placements.size and problem.region_under(index, rest.board).is_same(region)
  claim problem.region_under(index, rest.board).has_shape_of(region_of(piece.squares))

  fitting_region_is_listed(problem, rest, region, piece)
}

pub proof fn unplaceable_kind_rules_out(problem: Problem, rest: Puzzle, kind: Size) {
  require problem.models(rest), kind < problem.kinds.size, not problem.can_place(kind)
  claim problem.kinds[kind].names.first() is some(name) and has_piece_that_fits_nowhere(rest, name)
  claim every layout: Layout { not is_tiling(rest, layout.poses) }

  piece = piece_of(problem.kinds[kind], rest.pieces)
  kind_has_a_piece(problem.kinds[kind], rest.pieces)
  prove every pose: Pose { not fits(piece, pose, rest.board) } by {
    index = problem.index_of(region_of(piece.squares).moved(pose), rest.board)
    region = problem.region_under(index, rest.board)
    fitting_piece_is_listed(problem, rest, piece, pose)
    regions.shapes_agree(region, region_of(piece.squares), problem.kinds[kind].shape)
    one_kind_has_the_shape(problem.kinds, rest.pieces, kind, region)
  }

  prove every layout: Layout { not is_tiling(rest, layout.poses) } by {
    layout_is_a_solution(problem, rest, layout)
    prove problem.times_used(problem.laid_for(cut_of(rest.pieces, layout.poses), rest.board), kind)
      == 0
  }
}

pub proof fn unreachable_square_rules_out(problem: Problem, rest: Puzzle, square: Size) {
  require problem.models(rest), square < problem.square_count, not problem.can_reach(square)
  claim rest.board.get(square) is some(drawn) and has_square_out_of_reach(rest, drawn)
  claim every layout: Layout { not is_tiling(rest, layout.poses) }

  spot = spot_of(rest.board[square])
  prove every piece in rest.pieces {
    every pose: Pose {
      not (fits(piece, pose, rest.board) and region_of(piece.squares).moved(pose).spots.has(spot))
    }
  } by {
    index = problem.index_of(region_of(piece.squares).moved(pose), rest.board)
    fitting_piece_is_listed(problem, rest, piece, pose)
    region_covers_its_squares(problem.placements[index].squares, rest.board, square)
  }

  prove every layout: Layout { not is_tiling(rest, layout.poses) } by {
    layout_is_a_solution(problem, rest, layout)
    prove problem.times_covered(
      problem.laid_for(cut_of(rest.pieces, layout.poses), rest.board),
      square,
    ) == 0
  }
}
