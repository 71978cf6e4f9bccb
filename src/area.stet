// The area argument: the pieces need as many squares as the board has.
import ./puzzle { Piece, Puzzle }
import ./regions { Pose }
import ./tilings { Layout, has_pose_for_each_copy, is_tiling, under_bag, under_copies }

pub data Mismatch { board: Int, pieces: i128 }

pub fn mismatch(puzzle: Puzzle) -> Mismatch? {
  claim (result is none) == (bag_area(puzzle.pieces) == puzzle.board.size)
  claim every layout: Layout {
    if is_tiling(puzzle, layout.poses) { result is none }
  } by {
    tiling_has_equal_areas(puzzle, layout.poses)
  }

  var area: i128 = 0
  for piece in puzzle.pieces { area += i128(piece.count) * piece.squares.size }

  if area == puzzle.board.size { return none }
  Mismatch { board: puzzle.board.size, pieces: area }
}

pub spec fn bag_area(pieces: [Piece]) -> Int {
  pieces.sum(piece => piece.count * piece.squares.size)
}

proof fn tiling_has_equal_areas(puzzle: Puzzle, poses: [List<Pose>]) {
  require is_tiling(puzzle, poses)
  claim bag_area(puzzle.pieces) == puzzle.board.size

  bag_covers_its_area(puzzle.pieces, poses)
}

proof fn bag_covers_its_area(pieces: [Piece], poses: [List<Pose>]) {
  require has_pose_for_each_copy(pieces, poses)
  claim under_bag(pieces, poses).size == bag_area(pieces)

  if pieces.size > 0 {
    last = pieces.size - 1
    bag_covers_its_area(pieces[..last], poses[..last])
    copies_cover_their_area(pieces[last], poses[last])
  }
}

proof fn copies_cover_their_area(piece: Piece, poses: [Pose]) {
  claim under_copies(piece, poses).size == poses.size * piece.squares.size
}
