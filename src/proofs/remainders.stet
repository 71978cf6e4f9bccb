// Why solving what the clues leave is solving the puzzle.
part of tilings

pub proof fn completions_tile_the_rest(puzzle: Puzzle, rest: Puzzle) {
  require is_remainder_of(rest, puzzle)
  claim every cut: Cut { is_completed_by(puzzle, cut) == is_tiled_by(rest, cut) } by {
    completion_covers_the_rest(puzzle, rest, cut)
    tilings_are_exact_covers(puzzle, cut_under(puzzle.clues).plus(cut))
  }
}

proof fn completion_covers_the_rest(puzzle: Puzzle, rest: Puzzle, cut: Cut) {
  require is_remainder_of(rest, puzzle)

  spec clues = cut_under(puzzle.clues)
  claim is_exact_cover(puzzle, clues.plus(cut)) == is_exact_cover(rest, cut)
}

// A pose that keeps the clues keeps the whole board exactly when it keeps the open squares.
pub proof fn symmetry_keeps_the_rest(puzzle: Puzzle, rest: Puzzle, pose: Pose) {
  spec clues = cut_under(puzzle.clues)

  require is_remainder_of(rest, puzzle)

  claim cuts.is_symmetry(pose, frame_of(puzzle))
    == (clues.moved(pose).is_same(clues) and region_of(rest.board).is_kept_by(pose))

  (board, open) = (region_of(puzzle.board), region_of(rest.board))
  if clues.moved(pose).is_same(clues) {
    prove every spot: Spot {
      board.moved(pose).spots.count_of(spot) - board.spots.count_of(spot)
        == open.moved(pose).spots.count_of(spot) - open.spots.count_of(spot)
    } by {
      source = spot.moved(pose.undone())
      regions.moved_region_has_moved_spots(board, pose, source)
      regions.moved_region_has_moved_spots(open, pose, source)
      cuts.moved_cut_covers_moved_spots(clues, pose, source)
      cuts.same_cuts_cover_alike(clues.moved(pose), clues, spot)
    }
  }
}
