// Why cuts that are the same can stand in for each other.
part of cuts

pub proof fn cut_is_itself(cut: Cut) { claim cut.is_same(cut) }

pub spec fn Cut.without(self, at: Int) -> Cut {
  require 0 <= at < @regions.size

  Cut { regions: @regions.without(at) }
}

pub proof fn region_is_taken_out(cut: Cut, at: Int, like: Region) {
  require 0 <= at < cut.regions.size, cut.regions[at].is_same(like)
  claim every region: Region {
    cut.times_has(region) == cut.without(at).times_has(region) + Int(like.is_same(region))
  }
}

proof fn same_cuts_sum_alike(a: Cut, b: Cut, measure: fn(Region) -> Int) {
  require a.is_same(b)
  require every one in a.regions {
    every other in b.regions {
      if other.is_same(one) { measure(one) == measure(other) }
    }
  }

  decreases a.regions.size
  claim a.regions.sum(measure) == b.regions.sum(measure)

  if a.regions.size == 0 { return }

  first = a.regions[0]
  if b.regions.find_where(other => other.is_same(first)) is some(at) {
    same_cuts_sum_alike(a.without(0), b.without(at), measure)
  }
}

pub proof fn same_cuts_cover_alike(a: Cut, b: Cut, spot: Spot) {
  require a.is_same(b)
  claim a.times_covering(spot) == b.times_covering(spot)

  same_cuts_sum_alike(a, b, region => region.spots.count_of(spot))
}

pub proof fn same_cuts_have_same_shapes(a: Cut, b: Cut, shape: Region) {
  require a.is_same(b)
  claim a.count_shaped_like(shape) == b.count_shaped_like(shape)

  same_cuts_sum_alike(a, b, region => Int(region.has_shape_of(shape)))
}

pub proof fn matching_regions_make_same_cut(a: Cut, b: Cut) {
  require a.regions.size == b.regions.size
  require every at, region in a.regions { region.is_same(b.regions[at]) }
  decreases a.regions.size
  claim a.is_same(b)

  last = a.regions.size - 1
  if last >= 0 {
    matching_regions_make_same_cut(a.without(last), b.without(last))
    region_is_taken_out(a, last, b.regions[last])
  }
}

pub proof fn moved_cut_has_moved_regions(cut: Cut, pose: Pose, region: Region) {
  claim cut.moved(pose).times_has(region.moved(pose)) == cut.times_has(region)

  prove every other in cut.regions {
    other.moved(pose).is_same(region.moved(pose)) == other.is_same(region)
  } by {
    regions.moves_keep_sameness(other, region, pose)
  }
}

pub proof fn moved_cut_covers_moved_spots(cut: Cut, pose: Pose, spot: Spot) {
  claim cut.moved(pose).times_covering(spot.moved(pose)) == cut.times_covering(spot)

  prove every region in cut.regions {
    region.moved(pose).spots.count_of(spot.moved(pose)) == region.spots.count_of(spot)
  } by {
    regions.moved_region_has_moved_spots(region, pose, spot)
  }
}

pub proof fn moves_keep_cuts_same(a: Cut, b: Cut, pose: Pose) {
  require a.is_same(b)
  claim a.moved(pose).is_same(b.moved(pose))

  prove every region: Region {
    a.moved(pose).times_has(region) == b.moved(pose).times_has(region)
  } by {
    source = region.moved(pose.undone())
    regions.move_is_undone(region, pose)
    moved_cut_has_moved_regions(a, pose, source)
    moved_cut_has_moved_regions(b, pose, source)
  }
}

// If `first` takes a to b, then whatever `next` does to b, the two together do to a.
pub proof fn cut_moves_chain(a: Cut, first: Pose, b: Cut, next: Pose, c: Cut) {
  require a.moved(first).is_same(b)
  claim a.moved(first.then(next)).is_same(c) == b.moved(next).is_same(c)

  prove a.moved(first).moved(next) == a.moved(first.then(next))

  moves_keep_cuts_same(a.moved(first), b, next)
}

proof fn symmetries_chain(first: Pose, next: Pose, frame: Frame) {
  require is_symmetry(first, frame), is_symmetry(next, frame)
  claim is_symmetry(first.then(next), frame)

  regions.landings_chain(frame.board, first, frame.board, next, frame.board)
  cut_moves_chain(frame.clues, first, frame.clues, next, frame.clues)
}

proof fn cut_move_is_undone(a: Cut, pose: Pose, b: Cut) {
  require a.moved(pose).is_same(b)
  claim b.moved(pose.undone()).is_same(a)

  prove a.moved(pose).moved(pose.undone()) == a

  moves_keep_cuts_same(a.moved(pose), b, pose.undone())
}

proof fn symmetry_is_undone(pose: Pose, frame: Frame) {
  require is_symmetry(pose, frame)
  claim is_symmetry(pose.undone(), frame)

  regions.landing_is_undone(frame.board, pose, frame.board)
  cut_move_is_undone(frame.clues, pose, frame.clues)
}

pub proof fn moving_makes_alike(a: Cut, pose: Pose, b: Cut, frame: Frame) {
  require is_symmetry(pose, frame), a.moved(pose).is_same(b)
  claim are_alike(a, b, frame) and are_alike(b, a, frame)

  cut_move_is_undone(a, pose, b)
  symmetry_is_undone(pose, frame)
}

proof fn unmoved_cut_stays(cut: Cut) { claim cut.moved(regions.unmoved()) == cut }

pub proof fn same_cuts_are_alike(a: Cut, b: Cut, frame: Frame) {
  require a.is_same(b)
  claim are_alike(a, b, frame) and are_alike(b, a, frame)

  unmoved_cut_stays(frame.clues)
}

pub proof fn likeness_is_mutual(a: Cut, b: Cut, frame: Frame) {
  require are_alike(a, b, frame)
  claim are_alike(b, a, frame)

  prove every pose: Pose {
    if is_symmetry(pose, frame) and a.moved(pose).is_same(b) { are_alike(b, a, frame) }
  } by {
    moving_makes_alike(a, pose, b, frame)
  }
}

pub proof fn likeness_passes_on(a: Cut, b: Cut, c: Cut, frame: Frame) {
  require are_alike(a, b, frame), are_alike(b, c, frame)
  claim are_alike(a, c, frame)

  prove every first: Pose {
    if is_symmetry(first, frame) and a.moved(first).is_same(b) { are_alike(a, c, frame) }
  } by {
    prove every next: Pose {
      if is_symmetry(next, frame) and b.moved(next).is_same(c) { are_alike(a, c, frame) }
    } by {
      symmetries_chain(first, next, frame)
      cut_moves_chain(a, first, b, next, c)
    }
  }
}

pub proof fn one_distinct_means_all_alike(cuts: [Cut], frame: Frame) {
  require cuts.size > 0
  claim (count_distinct(cuts, frame) == 1) == every cut in cuts { are_alike(cuts[0], cut, frame) }

  earlier = cuts[..cuts.size - 1]
  last = cuts[cuts.size - 1]
  if earlier.size == 0 {
    cut_is_itself(last)
  } else {
    one_distinct_means_all_alike(earlier, frame)
    prove every cut in earlier {
      if are_alike(cuts[0], cut, frame) and are_alike(cut, last, frame) {
        are_alike(cuts[0], last, frame)
      }
    } by {
      likeness_passes_on(cuts[0], cut, last, frame)
    }
  }
}
