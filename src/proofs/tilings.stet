// Why a cut is a tiling exactly when it covers the board once and has the bag's shapes.
part of tilings

pub spec fn is_exact_cover(puzzle: Puzzle, cut: Cut) -> Bool {
  opaque
  has_shapes_of(cut, puzzle.pieces) and every spot: Spot {
    cut.times_covering(spot) == region_of(puzzle.board).spots.count_of(spot)
  }
}

pub spec fn has_shapes_of(cut: Cut, pieces: [Piece]) -> Bool {
  every shape: Region { cut.count_shaped_like(shape) == copies_of(shape, pieces) }
}

pub proof fn tilings_are_exact_covers(puzzle: Puzzle, cut: Cut) {
  claim is_tiled_by(puzzle, cut) == is_exact_cover(puzzle, cut)

  prove every layout: Layout {
    if lays_out(puzzle.pieces, layout.poses, cut) {
      is_tiling(puzzle, layout.poses) == is_exact_cover(puzzle, cut)
    }
  } by {
    layout_covers_as_its_cut(puzzle, layout.poses, cut)
  }

  if is_exact_cover(puzzle, cut) { shapes_can_be_laid_out(puzzle.pieces, cut) }
}

spec fn lays_out(pieces: [Piece], poses: [List<Pose>], cut: Cut) -> Bool {
  has_pose_for_each_copy(pieces, poses) and cut_of(pieces, poses).is_same(cut)
}

proof fn layout_covers_as_its_cut(puzzle: Puzzle, poses: [List<Pose>], cut: Cut) {
  require lays_out(puzzle.pieces, poses, cut)
  claim is_tiling(puzzle, poses) == is_exact_cover(puzzle, cut)

  prove has_shapes_of(cut, puzzle.pieces) by {
    prove every shape: Region {
      cut.count_shaped_like(shape) == copies_of(shape, puzzle.pieces)
    } by {
      bag_keeps_its_shapes(puzzle.pieces, poses, shape)
      cuts.same_cuts_have_same_shapes(cut_of(puzzle.pieces, poses), cut, shape)
    }
  }

  prove every spot: Spot {
    cut.times_covering(spot) == under_bag(puzzle.pieces, poses).count_of(spot)
  } by {
    bag_covers_its_regions(puzzle.pieces, poses, spot)
    cuts.same_cuts_cover_alike(cut_of(puzzle.pieces, poses), cut, spot)
  }
}

proof fn bag_keeps_its_shapes(pieces: [Piece], poses: [List<Pose>], shape: Region) {
  require has_pose_for_each_copy(pieces, poses)
  claim cut_of(pieces, poses).count_shaped_like(shape) == copies_of(shape, pieces)

  if pieces.size > 0 {
    last = pieces.size - 1
    bag_keeps_its_shapes(pieces[..last], poses[..last], shape)
    copies_keep_their_shape(region_of(pieces[last].squares), poses[last], shape)
  }
}

proof fn copies_keep_their_shape(piece: Region, poses: [Pose], shape: Region) {
  claim poses.map(pose => piece.moved(pose)).count(region => region.has_shape_of(shape))
    == if piece.has_shape_of(shape) { poses.size } else { 0 }

  if poses.last() is some(last) {
    copies_keep_their_shape(piece, poses[..poses.size - 1], shape)
    regions.landing_keeps_shape(piece, last, piece.moved(last))
    regions.shapes_agree(piece, piece.moved(last), shape)
  }
}

proof fn bag_covers_its_regions(pieces: [Piece], poses: [List<Pose>], spot: Spot) {
  require pieces.size == poses.size
  claim cut_of(pieces, poses).times_covering(spot) == under_bag(pieces, poses).count_of(spot)

  if pieces.size > 0 {
    last = pieces.size - 1
    bag_covers_its_regions(pieces[..last], poses[..last], spot)
    copies_cover_their_regions(pieces[last], poses[last], spot)
  }
}

proof fn copies_cover_their_regions(piece: Piece, poses: [Pose], spot: Spot) {
  claim poses
      .map(pose => region_of(piece.squares).moved(pose))
      .sum(region => region.spots.count_of(spot))
    == under_copies(piece, poses).count_of(spot)

  if poses.last() is some(last) {
    copies_cover_their_regions(piece, poses[..poses.size - 1], spot)
    prove region_of(piece.squares).moved(last).spots
      == piece.squares.map(square => landing(square, last))
  }
}

// Takes one copy of the last piece out of the bag.
spec fn one_fewer(pieces: [Piece]) -> [Piece] {
  last = pieces.last() else return []
  others = pieces[..pieces.size - 1]
  if last.count == 1 { others } else { others + [Piece { ..last, count: last.count - 1 }] }
}

// The last piece takes any region of its shape, and the other regions go to the rest of the bag.
proof fn shapes_can_be_laid_out(pieces: [Piece], cut: Cut) {
  require has_shapes_of(cut, pieces)
  decreases cut.regions.size
  claim any layout: Layout { lays_out(pieces, layout.poses, cut) }

  if pieces.size == 0 { return }

  piece = region_of(pieces[pieces.size - 1].squares)
  regions.same_keeps_shape(piece, piece)
  if cut.regions.find_where(region => region.has_shape_of(piece)) is some(at) {
    others_have_their_shapes(pieces, cut, at)
    shapes_can_be_laid_out(one_fewer(pieces), cut.without(at))
    prove every others: Layout {
      if lays_out(one_fewer(pieces), others.poses, cut.without(at)) {
        any layout: Layout { lays_out(pieces, layout.poses, cut) }
      }
    } by {
      prove every pose: Pose {
        if piece.moved(pose).is_same(cut.regions[at]) {
          any layout: Layout { lays_out(pieces, layout.poses, cut) }
        }
      } by {
        one_more_is_laid(pieces, others.poses, pose, cut, at)
      }
    }
  }
}

proof fn others_have_their_shapes(pieces: [Piece], cut: Cut, at: Int) {
  require has_shapes_of(cut, pieces), pieces.size > 0, 0 <= at < cut.regions.size
  require cut.regions[at].has_shape_of(region_of(pieces[pieces.size - 1].squares))
  claim has_shapes_of(cut.without(at), one_fewer(pieces))

  piece = region_of(pieces[pieces.size - 1].squares)
  prove every shape: Region {
    cut.without(at).count_shaped_like(shape) == copies_of(shape, one_fewer(pieces))
  } by {
    regions.shapes_agree(cut.regions[at], piece, shape)
  }
}

proof fn one_more_is_laid(pieces: [Piece], others: [List<Pose>], pose: Pose, cut: Cut, at: Int) {
  require pieces.size > 0, 0 <= at < cut.regions.size
  require lays_out(one_fewer(pieces), others, cut.without(at))
  require region_of(pieces[pieces.size - 1].squares).moved(pose).is_same(cut.regions[at])
  claim any layout: Layout { lays_out(pieces, layout.poses, cut) }

  last = pieces.size - 1
  its_poses = (others.get(last) else []) + [pose]
  poses = others[..last] + [its_poses]

  prove every other: Region {
    cut_of(pieces, poses).times_has(other) == cut.times_has(other)
  } by {
    prove cut_of(one_fewer(pieces), others).times_has(other) == cut.without(at).times_has(other)
  }
}

// A solution is still one after the board is turned or flipped.
pub proof fn symmetry_keeps_tilings(rest: Puzzle, cut: Cut, pose: Pose) {
  spec board = region_of(rest.board)

  require is_tiled_by(rest, cut), board.is_kept_by(pose)

  claim is_tiled_by(rest, cut.moved(pose))

  tilings_are_exact_covers(rest, cut)
  tilings_are_exact_covers(rest, cut.moved(pose))
  prove every shape: Region {
    cut.moved(pose).count_shaped_like(shape) == cut.count_shaped_like(shape)
  } by {
    prove every region in cut.regions {
      region.moved(pose).has_shape_of(shape) == region.has_shape_of(shape)
    } by {
      regions.landing_keeps_shape(region, pose, region.moved(pose))
      regions.shapes_agree(region, region.moved(pose), shape)
    }
  }

  prove every spot: Spot {
    cut.moved(pose).times_covering(spot) == board.spots.count_of(spot)
  } by {
    source = spot.moved(pose.undone())
    regions.moved_region_has_moved_spots(board, pose, source)
    cuts.moved_cut_covers_moved_spots(cut, pose, source)
  }
}
