// The ways to cut a board into regions. A cut doesn't say which piece is which, so swapping
// identical pieces gives the same one. Only claims use this module, and it calls none of the
// solver's code.
import ./regions { Pose, Region, Spot }

part proofs/burnside, proofs/cuts

pub spec data Cut { regions: List<Region> }

pub spec fn Cut.times_has(self, region: Region) -> Int {
  @regions.count(other => other.is_same(region))
}

// The order of the regions doesn't matter.
pub spec fn Cut.is_same(self, other: Cut) -> Bool {
  opaque
  every region: Region { @times_has(region) == other.times_has(region) }
}

pub spec fn Cut.has_all(self, other: Cut) -> Bool {
  every region in other.regions { @times_has(region) > 0 }
}

pub spec fn times_among(cut: Cut, cuts: [Cut]) -> Int { cuts.count(other => cut.is_same(other)) }

pub spec fn Cut.times_covering(self, spot: Spot) -> Int {
  @regions.sum(region => region.spots.count_of(spot))
}

pub spec fn Cut.count_shaped_like(self, shape: Region) -> Int {
  @regions.count(region => region.has_shape_of(shape))
}

pub spec fn Cut.moved(self, pose: Pose) -> Cut {
  Cut { regions: @regions.map(region => region.moved(pose)) }
}

pub spec fn Cut.plus(self, other: Cut) -> Cut { Cut { regions: @regions + other.regions } }

// What a turn or a flip has to leave looking the same.
pub spec data Frame { board: Region, clues: Cut }

pub spec fn is_symmetry(pose: Pose, frame: Frame) -> Bool {
  frame.board.is_kept_by(pose) and frame.clues.moved(pose).is_same(frame.clues)
}

// Says whether turning or flipping the board makes one cut into the other.
pub spec fn are_alike(a: Cut, b: Cut, frame: Frame) -> Bool {
  opaque
  any pose: Pose { is_symmetry(pose, frame) and a.moved(pose).is_same(b) }
}

// The count apart from symmetry, which leaves out each cut that's like an earlier one.
pub spec fn count_distinct(cuts: [Cut], frame: Frame) -> Int {
  claim min(cuts.size, 1) <= result <= cuts.size

  last = cuts.last() else return 0
  earlier = cuts[..cuts.size - 1]
  count_distinct(earlier, frame) + Int(not has_one_like(last, earlier, frame))
}

pub spec fn has_one_like(cut: Cut, cuts: [Cut], frame: Frame) -> Bool {
  any other in cuts { are_alike(other, cut, frame) }
}
