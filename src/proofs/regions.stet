// Poses can be chained and undone, so having one shape is an equivalence.
part of regions

pub spec fn unmoved() -> Pose { Pose { turn: no_turn, rows: 0, columns: 0 } }

pub spec fn turn_then(first: Turn, next: Turn) -> Turn {
  (rows, columns) = if next.swaps_axes {
    (first.flips_columns, first.flips_rows)
  } else {
    (first.flips_rows, first.flips_columns)
  }

  Turn {
    swaps_axes: first.swaps_axes != next.swaps_axes,
    flips_rows: rows != next.flips_rows,
    flips_columns: columns != next.flips_columns,
  }
}

pub spec fn turn_undone(turn: Turn) -> Turn {
  if not turn.swaps_axes { return turn }
  Turn { ..turn, flips_rows: turn.flips_columns, flips_columns: turn.flips_rows }
}

pub spec fn Pose.then(self, next: Pose) -> Pose {
  opaque

  claim result.turn == turn_then(@turn, next.turn)

  origin = Spot { row: @rows, column: @columns }.moved(next)
  Pose { turn: turn_then(@turn, next.turn), rows: origin.row, columns: origin.column }
}

pub spec fn Pose.undone(self) -> Pose {
  opaque

  claim result.turn == turn_undone(@turn)

  turn = turn_undone(@turn)
  origin = Spot { row: -@rows, column: -@columns }.moved(Pose { turn, rows: 0, columns: 0 })
  Pose { turn, rows: origin.row, columns: origin.column }
}

pub proof fn moves_chain(region: Region, first: Pose, next: Pose) {
  claim region.moved(first).moved(next) == region.moved(first.then(next))
}

pub proof fn move_is_undone(region: Region, pose: Pose) {
  claim region.moved(pose).moved(pose.undone()) == region
  claim region.moved(pose.undone()).moved(pose) == region
}

pub proof fn unmoved_stays(region: Region) { claim region.moved(unmoved()) == region }

pub proof fn moves_keep_sameness(a: Region, b: Region, pose: Pose) {
  claim a.moved(pose).is_same(b.moved(pose)) == a.is_same(b)

  permutation_map(a.spots, b.spots, spot => spot.moved(pose))
  move_is_undone(a, pose)
  move_is_undone(b, pose)
}

pub proof fn landings_chain(a: Region, first: Pose, b: Region, next: Pose, c: Region) {
  require a.moved(first).is_same(b), b.moved(next).is_same(c)
  claim a.moved(first.then(next)).is_same(c)

  moves_keep_sameness(a.moved(first), b, next)
}

pub proof fn landing_is_undone(a: Region, pose: Pose, b: Region) {
  require a.moved(pose).is_same(b)
  claim b.moved(pose.undone()).is_same(a)

  move_is_undone(a, pose)
}

pub proof fn landing_keeps_shape(a: Region, pose: Pose, b: Region) {
  require a.moved(pose).is_same(b)
  claim a.has_shape_of(b) and b.has_shape_of(a)
  claim if pose.turn == no_turn { a.is_slid_from(b) and b.is_slid_from(a) }

  landing_is_undone(a, pose, b)
}

pub proof fn same_keeps_shape(a: Region, b: Region) {
  require a.is_same(b)
  claim a.has_shape_of(b) and b.has_shape_of(a)

  unmoved_stays(a)
}

pub proof fn shape_is_mutual(a: Region, b: Region) {
  require a.has_shape_of(b)
  claim b.has_shape_of(a)

  prove every pose: Pose {
    if b.moved(pose).is_same(a) { b.has_shape_of(a) }
  } by {
    landing_keeps_shape(b, pose, a)
  }
}

proof fn shape_passes_on(a: Region, b: Region, c: Region) {
  require a.has_shape_of(b), b.has_shape_of(c)
  claim a.has_shape_of(c)

  prove every first: Pose {
    if c.moved(first).is_same(b) { a.has_shape_of(c) }
  } by {
    prove every next: Pose {
      if b.moved(next).is_same(a) { a.has_shape_of(c) }
    } by {
      landings_chain(c, first, b, next, a)
    }
  }
}

// Regions of one shape can stand in for each other.
pub proof fn shapes_agree(a: Region, b: Region, other: Region) {
  require a.has_shape_of(b)
  claim a.has_shape_of(other) == b.has_shape_of(other)
  claim other.has_shape_of(a) == other.has_shape_of(b)
  claim a.has_shape_of(other) == other.has_shape_of(a)

  shape_is_mutual(a, b)
  if a.has_shape_of(other) { shape_passes_on(b, a, other) }
}

pub proof fn corner_pose_reaches_corner(region: Region, turn: Turn) {
  require region.spots.size > 0
  claim region.moved(region.corner_pose(turn)).is_in_corner()
}

// For each turn, only one pose puts a region in the corner.
pub proof fn corner_decides_pose(region: Region, a: Pose, b: Pose) {
  require a.turn == b.turn, region.moved(a).is_in_corner(), region.moved(b).is_in_corner()
  claim a == b
}

// For each turn, only one pose takes a region to a given place.
pub proof fn place_decides_pose(region: Region, a: Pose, b: Pose) {
  require region.spots.size > 0, a.turn == b.turn, region.moved(a).is_same(region.moved(b))
  claim a == b

  slide = region.moved(a).corner_pose(no_turn)
  corner_pose_reaches_corner(region.moved(a), no_turn)
  moves_keep_sameness(region.moved(a), region.moved(b), slide)
  moves_chain(region, a, slide)
  corner_decides_pose(region, a.then(slide), b.then(slide))
}

pub proof fn slides_agree(region: Region, a: Region, b: Region) {
  require region.is_slid_from(a), region.is_slid_from(b)
  claim a.is_slid_from(b)

  prove every of_a: Pose {
    if of_a.turn == no_turn and a.moved(of_a).is_same(region) { a.is_slid_from(b) }
  } by {
    prove every of_b: Pose {
      if of_b.turn == no_turn and b.moved(of_b).is_same(region) { a.is_slid_from(b) }
    } by {
      landing_is_undone(b, of_b, region)
      landings_chain(a, of_a, region, of_b.undone(), b)
    }
  }
}

pub proof fn moves_keep_repeats(region: Region, pose: Pose) {
  claim has_no_repeats(region.moved(pose).spots) == has_no_repeats(region.spots)

  lists.no_repeats_by_position(region.moved(pose).spots)
}

pub proof fn shape_decides_size(a: Region, b: Region) {
  require a.has_shape_of(b), has_no_repeats(b.spots)
  claim a.spots.size == b.spots.size and has_no_repeats(a.spots)

  prove every pose: Pose {
    if b.moved(pose).is_same(a) { a.spots.size == b.spots.size and has_no_repeats(a.spots) }
  } by {
    moves_keep_repeats(b, pose)
  }
}

pub proof fn moved_region_has_moved_spots(region: Region, pose: Pose, spot: Spot) {
  decreases region.spots.size
  claim region.moved(pose).spots.count_of(spot.moved(pose)) == region.spots.count_of(spot)

  if region.spots.size > 0 {
    moved_region_has_moved_spots(
      Region { spots: region.spots[..region.spots.size - 1] },
      pose,
      spot,
    )
  }
}

pub proof fn chain_is_joined(chain: Region) {
  require chain.is_chain()
  claim chain.is_joined()
}
