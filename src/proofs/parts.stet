// Why the pieces that a solution has in a part add up to it, from one piece up to the whole bag.
part of parts

import ../regions { Pose, Region, Spot, landing, spot_of }
import ../tilings { has_pose_for_each_copy, under_bag, under_copies }

spec fn count_in(part: Region, spots: [Spot]) -> Int { spots.count(spot => part.spots.has(spot)) }

spec fn are_on(board: Region, spots: [Spot]) -> Bool {
  every spot in spots { board.spots.has(spot) }
}

// The size of each copy that lies in the part.
spec fn copies_in(part: Region, piece: Piece, poses: [Pose]) -> [Int] {
  claim result.size <= poses.size and every size in result { size == piece.squares.size }

  pose = poses.last() else return []
  earlier = copies_in(part, piece, poses[..poses.size - 1])
  if region_of(piece.squares).moved(pose).is_inside(part) {
    earlier + [piece.squares.size]
  } else {
    earlier
  }
}

spec fn sizes_in(part: Region, pieces: [Piece], poses: [List<Pose>]) -> [Int] {
  piece = pieces.last() else return []
  its_poses = poses.last() else return []
  sizes_in(part, pieces[..pieces.size - 1], poses[..poses.size - 1])
    + copies_in(part, piece, its_poses)
}

proof fn chain_stays_on_one_side(part: Region, board: Region, chain: Region, pose: Pose, at: Int) {
  require part.is_cut_off_on(board), chain.is_chain(), chain.moved(pose).is_inside(board)
  require 0 <= at < chain.spots.size
  decreases at
  claim part.spots.has(chain.spots[at].moved(pose)) == part.spots.has(chain.spots[0].moved(pose))

  if chain.spots[..at].find_where(spot => spot.touches(chain.spots[at])) is some(earlier) {
    chain_stays_on_one_side(part, board, chain, pose, earlier)
    (a, b) = (chain.moved(pose).spots[earlier], chain.moved(pose).spots[at])
    prove a.touches(b) and b.touches(a)
  }
}

proof fn piece_is_in_or_out(part: Region, board: Region, piece: Region, pose: Pose) {
  spec laid = piece.moved(pose)

  require part.is_cut_off_on(board), piece.is_joined(), laid.is_inside(board)

  claim count_in(part, laid.spots) == if laid.is_inside(part) { piece.spots.size } else { 0 }

  prove every chain: Region {
    if chain.is_chain() and chain.is_inside(piece) and piece.is_inside(chain) {
      laid.is_inside(part) or every spot in laid.spots { not part.spots.has(spot) }
    }
  } by {
    prove every at, spot in chain.spots {
      part.spots.has(spot.moved(pose)) == part.spots.has(chain.spots[0].moved(pose))
    } by {
      chain_stays_on_one_side(part, board, chain, pose, at)
    }
  }
}

proof fn copies_add_up(part: Region, board: Region, piece: Piece, poses: [Pose]) {
  require part.is_cut_off_on(board), region_of(piece.squares).is_joined()
  require are_on(board, under_copies(piece, poses))
  claim copies_in(part, piece, poses).sum() == count_in(part, under_copies(piece, poses))

  if poses.last() is some(last) {
    prove region_of(piece.squares).moved(last).spots
      == piece.squares.map(square => landing(square, last))
    copies_add_up(part, board, piece, poses[..poses.size - 1])
    piece_is_in_or_out(part, board, region_of(piece.squares), last)
  }
}

proof fn bag_adds_up(part: Region, board: Region, pieces: [Piece], poses: [List<Pose>]) {
  require part.is_cut_off_on(board), are_joined(pieces), pieces.size == poses.size
  require are_on(board, under_bag(pieces, poses))
  claim sizes_in(part, pieces, poses).sum() == count_in(part, under_bag(pieces, poses))

  if pieces.size > 0 {
    last = pieces.size - 1
    bag_adds_up(part, board, pieces[..last], poses[..last])
    copies_add_up(part, board, pieces[last], poses[last])
  }
}

proof fn bag_has_the_copies(part: Region, pieces: [Piece], poses: [List<Pose>], size: Int) {
  require has_pose_for_each_copy(pieces, poses)
  claim sizes_in(part, pieces, poses).count_of(size) <= copies_sized(size, pieces)

  if pieces.size > 0 {
    last = pieces.size - 1
    bag_has_the_copies(part, pieces[..last], poses[..last], size)
  }
}

proof fn board_has_the_part_once(part: Region, board: Region) {
  require has_no_repeats(board.spots), has_no_repeats(part.spots), part.is_inside(board)
  claim count_in(part, board.spots) == part.spots.size

  lists.same_members_are_permutation(board.spots.filter(spot => part.spots.has(spot)), part.spots)
}

proof fn tiling_fills_the_part(rest: Puzzle, poses: [List<Pose>], part: Region) {
  require has_no_repeats(rest.board), are_joined(rest.pieces)
  require is_tiling(rest, poses), part.is_part_of(region_of(rest.board))
  claim can_add_up_to(part.spots.size, rest.pieces)

  board = region_of(rest.board)
  choice = PieceChoice { sizes: sizes_in(part, rest.pieces, poses) }
  prove every size in choice.sizes {
    choice.sizes.count_of(size) <= copies_sized(size, rest.pieces)
  } by {
    bag_has_the_copies(part, rest.pieces, poses, size)
  }

  geometry.spots_repeat_alike(rest.board)
  bag_adds_up(part, board, rest.pieces, poses)
  board_has_the_part_once(part, board)
}

proof fn unfillable_part_rules_out(rest: Puzzle, part: Region, square: Square) {
  require has_no_repeats(rest.board), are_joined(rest.pieces)
  require part.is_part_of(region_of(rest.board)), part.spots.has(spot_of(square))
  require not can_add_up_to(part.spots.size, rest.pieces)
  claim has_unfillable_part(rest, square, part.spots.size)
  claim every layout: Layout { not is_tiling(rest, layout.poses) } by {
    if is_tiling(rest, layout.poses) { tiling_fills_the_part(rest, layout.poses, part) }
  }
}
