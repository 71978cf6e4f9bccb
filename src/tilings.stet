// What it means to solve a puzzle, in terms of the drawings alone. Only claims use this module, and
// it calls none of the solver's code.
import ./cuts { Cut, Frame, are_alike, times_among }
import ./geometry { Square, Turn }
import ./puzzle { Clue, Piece, Puzzle }
import ./regions { Pose, Spot, Region, landing, region_of, spot_of }

part proofs/remainders, proofs/tilings

pub spec data Layout { poses: List<List<Pose>> }

pub spec fn has_solution(puzzle: Puzzle) -> Bool {
  any cut: Cut { is_completed_by(puzzle, cut) }
}

// Says whether two solutions differ beyond turning or flipping the board.
pub spec fn has_different_solutions(puzzle: Puzzle) -> Bool {
  any a: Cut {
    any b: Cut {
      is_completed_by(puzzle, a)
        and is_completed_by(puzzle, b)
        and not are_alike(a, b, frame_of(puzzle))
    }
  }
}

pub spec fn frame_of(puzzle: Puzzle) -> Frame {
  Frame { board: region_of(puzzle.board), clues: cut_under(puzzle.clues) }
}

pub spec fn cut_under(clues: [Clue]) -> Cut {
  Cut { regions: clues.map(clue => region_of(clue.squares)) }
}

// Says whether a solution has every clue where it was drawn, and cuts the open squares this way.
pub spec fn is_completed_by(puzzle: Puzzle, cut: Cut) -> Bool {
  opaque
  is_tiled_by(puzzle, cut_under(puzzle.clues).plus(cut))
}

// `found` has only ways to complete the clues, and has none twice. If it's complete, it has them
// all.
pub spec fn are_tilings(found: [Cut], puzzle: Puzzle, is_complete: Bool) -> Bool {
  (every cut in found { is_completed_by(puzzle, cut) }) and every cut: Cut {
    if is_completed_by(puzzle, cut) { Int(is_complete) <= times_among(cut, found) <= 1 }
  }
}

// With these clues added to the puzzle's own, this solution is left and no other is.
pub spec fn is_only_solution_with(added: Cut, solution: Cut, puzzle: Puzzle) -> Bool {
  opaque
  is_completed_by(puzzle, solution) and every cut: Cut {
    if is_completed_by(puzzle, cut) { cut.has_all(added) == cut.is_same(solution) }
  }
}

// The added clues leave just this solution, and no fewer would.
pub spec fn is_fair_card(added: Cut, solution: Cut, puzzle: Puzzle) -> Bool {
  opaque
  is_only_solution_with(added, solution, puzzle) and every others: Cut {
    if is_only_solution_with(others, solution, puzzle) { others.regions.size >= added.regions.size }
  }
}

// `rest` has just the squares that no clue covers, and just the copies that no clue uses.
pub spec fn is_remainder_of(rest: Puzzle, puzzle: Puzzle) -> Bool {
  opaque
  clues = cut_under(puzzle.clues)
  (every spot: Spot {
    region_of(puzzle.board).spots.count_of(spot)
      == clues.times_covering(spot) + region_of(rest.board).spots.count_of(spot)
  })
    and (every shape: Region {
      copies_of(shape, puzzle.pieces)
        == clues.count_shaped_like(shape) + copies_of(shape, rest.pieces)
    })
    and every piece in rest.pieces { is_from_bag(piece, puzzle.pieces) }
}

pub spec fn is_from_bag(piece: Piece, pieces: [Piece]) -> Bool {
  any drawn in pieces { drawn.name == piece.name and drawn.squares == piece.squares }
}

// Says whether the pieces can be laid so that they fill the board, and cut it this way. This and
// the terms below take no notice of clues, so they suit a `rest` as well as a whole puzzle.
pub spec fn is_tiled_by(puzzle: Puzzle, cut: Cut) -> Bool {
  opaque
  any layout: Layout {
    is_tiling(puzzle, layout.poses) and cut_of(puzzle.pieces, layout.poses).is_same(cut)
  }
}

// Says whether the pieces cover each board square exactly once and nothing else, when the copies of
// `puzzle.pieces[i]` lie in `poses[i]`.
pub spec fn is_tiling(puzzle: Puzzle, poses: [List<Pose>]) -> Bool {
  has_pose_for_each_copy(puzzle.pieces, poses)
    and is_permutation(under_bag(puzzle.pieces, poses), puzzle.board.map(square => spot_of(square)))
}

pub spec fn has_pose_for_each_copy(pieces: [Piece], poses: [List<Pose>]) -> Bool {
  poses.size == pieces.size and every i, piece in pieces { poses[i].size == piece.count }
}

pub spec fn under_bag(pieces: [Piece], poses: [List<Pose>]) -> [Spot] {
  piece = pieces.last() else return []
  its_poses = poses.last() else return []
  under_bag(pieces[..pieces.size - 1], poses[..poses.size - 1]) + under_copies(piece, its_poses)
}

pub spec fn under_copies(piece: Piece, poses: [Pose]) -> [Spot] {
  pose = poses.last() else return []
  under_copies(piece, poses[..poses.size - 1]) + piece.squares.map(square => landing(square, pose))
}

pub spec fn cut_of(pieces: [Piece], poses: [List<Pose>]) -> Cut {
  piece = pieces.last() else return Cut { regions: [] }
  its_poses = poses.last() else return Cut { regions: [] }
  earlier = cut_of(pieces[..pieces.size - 1], poses[..poses.size - 1])
  Cut { regions: earlier.regions + its_poses.map(pose => region_of(piece.squares).moved(pose)) }
}

// Says whether a piece in this pose lies wholly on the board.
pub spec fn fits(piece: Piece, pose: Pose, board: [Square]) -> Bool {
  region_of(piece.squares).moved(pose).is_inside(region_of(board))
}

pub spec fn has_piece_that_fits_nowhere(rest: Puzzle, name: Text) -> Bool {
  any piece in rest.pieces {
    piece.name == name and every pose: Pose { not fits(piece, pose, rest.board) }
  }
}

pub spec fn has_square_out_of_reach(rest: Puzzle, square: Square) -> Bool {
  rest.board.has(square) and every piece in rest.pieces {
    every pose: Pose {
      not (fits(piece, pose, rest.board)
        and region_of(piece.squares).moved(pose).spots.has(spot_of(square)))
    }
  }
}

// How many pieces in the bag have this shape.
pub spec fn copies_of(shape: Region, pieces: [Piece]) -> Int {
  pieces.sum(piece => if region_of(piece.squares).has_shape_of(shape) { piece.count } else { 0 })
}

// Some pieces, of which only the sizes count.
pub spec data PieceChoice { sizes: List<Int> }

pub spec fn PieceChoice.is_from(self, pieces: [Piece]) -> Bool {
  every size in @sizes { @sizes.count_of(size) <= copies_sized(size, pieces) }
}

pub spec fn copies_sized(size: Int, pieces: [Piece]) -> Int {
  pieces.sum(piece => if piece.squares.size == size { piece.count } else { 0 })
}

// Says whether some choice of the pieces has exactly this many squares.
pub spec fn can_add_up_to(total: Int, pieces: [Piece]) -> Bool {
  any choice: PieceChoice { choice.is_from(pieces) and choice.sizes.sum() == total }
}

// The board has a part of this size with this square in it, which no choice of pieces adds up to.
pub spec fn has_unfillable_part(rest: Puzzle, square: Square, size: Int) -> Bool {
  not can_add_up_to(size, rest.pieces) and any part: Region {
    part.is_part_of(region_of(rest.board))
      and part.spots.has(spot_of(square))
      and part.spots.size == size
  }
}

// If nothing were a tiling, any argument that a puzzle has none would be proved, right or wrong.
pub proof fn turned_domino_is_tiling(puzzle: Puzzle, pose: Pose) {
  require puzzle.board == [Square { row: 3, column: 5 }, Square { row: 2, column: 5 }]
  require puzzle.pieces.size == 1, puzzle.pieces[0].count == 1
  require puzzle.pieces[0].squares == [Square { row: 0, column: 0 }, Square { row: 0, column: 1 }]
  require pose.turn == Turn { swaps_axes: true, flips_rows: true, flips_columns: false }
  require pose.rows == 3, pose.columns == 5
  claim is_tiling(puzzle, [[pose]])
}
