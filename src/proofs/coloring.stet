// Why the checkerboard argument holds, from one piece up to the whole bag.
part of coloring

import ../regions { Spot, landing, spot_of }
import ../tilings { has_pose_for_each_copy, under_bag, under_copies }

spec fn is_dark(spot: Spot) -> Bool { (spot.row + spot.column).floor_mod(2) == 0 }

spec fn dark_spots(spots: [Spot]) -> Int { spots.count(spot => is_dark(spot)) }

spec fn dark_squares(squares: [Square]) -> Int { squares.count(square => is_dark(spot_of(square))) }

// Turning and flipping keep a square's color, so only an odd slide changes it.
spec fn swaps_colors(pose: Pose) -> Bool { (pose.rows + pose.columns).floor_mod(2) == 1 }

// The dark squares under some copies of a piece, if `swapped` of them have their colors swapped.
spec fn dark_under(piece: Piece, copies: Int, swapped: Int) -> Int {
  dark = dark_squares(piece.squares)
  (copies - swapped) * dark + swapped * (piece.squares.size - dark)
}

spec fn can_total(pieces: [Piece], total: Int) -> Bool {
  claim if result { 0 <= total }

  piece = pieces.last() else return total == 0
  any swapped in 0..=piece.count {
    can_total(pieces[..pieces.size - 1], total - dark_under(piece, piece.count, swapped))
  }
}

proof fn colors_under_piece(squares: [Square], pose: Pose) {
  claim dark_spots(squares.map(square => landing(square, pose)))
    == if swaps_colors(pose) { squares.size - dark_squares(squares) } else { dark_squares(squares) }
}

proof fn colors_under_copies(piece: Piece, poses: [Pose]) {
  claim dark_spots(under_copies(piece, poses))
    == dark_under(piece, poses.size, poses.count(pose => swaps_colors(pose)))

  if poses.last() is some(pose) {
    colors_under_copies(piece, poses[..poses.size - 1])
    colors_under_piece(piece.squares, pose)
  }
}

proof fn colors_under_bag(pieces: [Piece], poses: [List<Pose>]) {
  require has_pose_for_each_copy(pieces, poses)
  claim can_total(pieces, dark_spots(under_bag(pieces, poses)))

  if pieces.size > 0 {
    last = pieces.size - 1
    colors_under_bag(pieces[..last], poses[..last])
    colors_under_copies(pieces[last], poses[last])
  }
}

proof fn tiling_covers_board_colors(rest: Puzzle, poses: [List<Pose>]) {
  require is_tiling(rest, poses)
  claim can_total(rest.pieces, dark_squares(rest.board))

  colors_under_bag(rest.pieces, poses)
}
