// The ways to cut a board into regions. A cut doesn't say which piece is which, so swapping
// identical pieces gives the same one. Only claims use this module, and it calls none of the
// solver's code.
import ./regions { Region, Spot }

part proofs/cuts

pub spec data Cut { regions: List<Region> }

pub spec fn Cut.times_has(self, region: Region) -> Int {
  @regions.count(other => other.is_same(region))
}

// The order of the regions doesn't matter.
pub spec fn Cut.is_same(self, other: Cut) -> Bool {
  opaque
  every region: Region { @times_has(region) == other.times_has(region) }
}

pub spec fn times_among(cut: Cut, cuts: [Cut]) -> Int { cuts.count(other => cut.is_same(other)) }

pub spec fn Cut.times_covering(self, spot: Spot) -> Int {
  @regions.sum(region => region.spots.count_of(spot))
}

pub spec fn Cut.count_shaped_like(self, shape: Region) -> Int {
  @regions.count(region => region.has_shape_of(shape))
}
