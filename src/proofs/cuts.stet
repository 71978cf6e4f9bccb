// Why cuts that are the same can stand in for each other.
part of cuts

pub proof fn cut_is_itself(cut: Cut) { claim cut.is_same(cut) }

pub proof fn same_cuts_agree(a: Cut, b: Cut, other: Cut) {
  require a.is_same(b)
  claim b.is_same(a)
  claim a.is_same(other) == b.is_same(other) and other.is_same(a) == other.is_same(b)
}

pub spec fn Cut.without(self, at: Int) -> Cut {
  require 0 <= at < @regions.size

  Cut { regions: @regions.without(at) }
}

pub proof fn region_is_taken_out(cut: Cut, at: Int, like: Region) {
  require 0 <= at < cut.regions.size, cut.regions[at].is_same(like)
  claim every region: Region {
    cut.times_has(region) == cut.without(at).times_has(region) + Int(like.is_same(region))
  } by {
    regions.same_regions_agree(cut.regions[at], like, region)
  }
}

proof fn same_cuts_sum_alike(a: Cut, b: Cut, measure: fn(Region) -> Int) {
  require a.is_same(b)
  require every one in a.regions {
    every other in b.regions {
      if other.is_same(one) { measure(one) == measure(other) }
    }
  }

  decreases a.regions.size
  claim a.regions.sum(measure) == b.regions.sum(measure)

  if a.regions.size == 0 {
    if b.regions.size > 0 { prove b.times_has(b.regions[0]) > 0 }
    return
  }

  first = a.regions[0]
  prove a.times_has(first) > 0 and b.times_has(first) > 0
  if b.regions.find_where(other => other.is_same(first)) is some(at) {
    region_is_taken_out(a, 0, first)
    region_is_taken_out(b, at, first)
    same_cuts_sum_alike(a.without(0), b.without(at), measure)
    sum_without(a.regions, 0, measure)
    sum_without(b.regions, at, measure)
  }
}

pub proof fn same_cuts_cover_alike(a: Cut, b: Cut, spot: Spot) {
  require a.is_same(b)
  claim a.times_covering(spot) == b.times_covering(spot)

  same_cuts_sum_alike(a, b, region => region.spots.count_of(spot))
}

pub proof fn same_cuts_have_same_shapes(a: Cut, b: Cut, shape: Region) {
  require a.is_same(b)
  claim a.count_shaped_like(shape) == b.count_shaped_like(shape)

  prove every one in a.regions {
    every other in b.regions {
      if other.is_same(one) { one.has_shape_of(shape) == other.has_shape_of(shape) }
    }
  } by {
    regions.same_keeps_shape(other, one)
    regions.shapes_agree(one, other, shape)
  }

  same_cuts_sum_alike(a, b, region => Int(region.has_shape_of(shape)))
}

pub proof fn matching_regions_make_same_cut(a: Cut, b: Cut) {
  require a.regions.size == b.regions.size
  require every at, region in a.regions { region.is_same(b.regions[at]) }
  decreases a.regions.size
  claim a.is_same(b)

  last = a.regions.size - 1
  if last >= 0 {
    matching_regions_make_same_cut(a.without(last), b.without(last))
    region_is_taken_out(a, last, b.regions[last])
    region_is_taken_out(b, last, b.regions[last])
  }
}
