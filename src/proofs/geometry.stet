// Why a piece's orientations have each way that it can lie just once, and tell shapes apart.
part of geometry

import ../lists { has_no_repeats }
import ../regions { Spot, spot_of }

pub proof fn same_squares_are_same_region(a: [Square], b: [Square]) {
  claim is_permutation(a, b) == region_of(a).is_same(region_of(b))

  prove every square in a + b {
    a.count_of(square) == region_of(a).spots.count_of(spot_of(square))
      and b.count_of(square) == region_of(b).spots.count_of(spot_of(square))
  }
}

pub proof fn spots_repeat_alike(squares: [Square]) {
  claim has_no_repeats(region_of(squares).spots) == has_no_repeats(squares)

  lists.no_repeats_by_position(squares)
}

proof fn is_corner_pose(region: Region, pose: Pose, moved: Region) {
  require moved == region.moved(pose), moved.is_in_corner()
  claim pose == region.corner_pose(pose.turn)
}

proof fn turning_then_sliding(region: Region, turn: Turn, in_place: Region) {
  require in_place == region.moved(Pose { turn, rows: 0, columns: 0 })
  claim in_place.moved(in_place.corner_pose(no_turn)) == region.moved(region.corner_pose(turn))

  if region.spots.size > 0 {
    (first, slide) = (Pose { turn, rows: 0, columns: 0 }, in_place.corner_pose(no_turn))
    is_corner_pose(region, first.then(slide), in_place.moved(slide))
  }
}

proof fn sorting_gives_view(piece: Region, turn: Turn, squares: [Square], shape: [Square]) {
  require region_of(squares) == piece.moved(piece.corner_pose(turn))
  require is_permutation(squares, shape), shape.sorted((a, b) => a < b)
  claim is_view(shape, piece, turn)

  same_squares_are_same_region(squares, shape)
}

proof fn views_are_orientations(piece: Region, views: [List<Square>], shapes: [List<Square>]) {
  require piece.spots.size > 0, views.size == all_turns.size
  require every at, turn in all_turns { is_view(views[at], piece, turn) }
  require every shape in shapes { views.has(shape) }
  require every view in views { shapes.has(view) }
  require shapes.strictly_sorted((a, b) => a < b)
  claim are_orientations(shapes, piece)
}

proof fn dedup_leaves_no_repeats(in_order: [List<Square>], shapes: [List<Square>]) {
  require in_order.sorted((a, b) => a < b), shapes == in_order.deduped()
  claim shapes.strictly_sorted((a, b) => a < b)
}

// A shape that's in the corner and in reading order has just one way to be written.
spec fn is_tidy(shape: [Square]) -> Bool {
  opaque
  shape.sorted((a, b) => a < b) and region_of(shape).is_in_corner()
}

proof fn view_is_tidy(shape: [Square], piece: Region, turn: Turn) {
  require piece.spots.size > 0, is_view(shape, piece, turn)
  claim is_tidy(shape) and region_of(shape).has_shape_of(piece)

  regions.corner_pose_reaches_corner(piece, turn)
}

proof fn tidy_slides_are_equal(a: [Square], b: [Square]) {
  require is_tidy(a), is_tidy(b), region_of(a).is_slid_from(region_of(b))
  claim a == b

  prove every pose: Pose {
    if pose.turn == no_turn and region_of(b).moved(pose).is_same(region_of(a)) { a == b }
  } by {
    regions.unmoved_stays(region_of(b))
    regions.corner_decides_pose(region_of(b), pose, regions.unmoved())
    same_squares_are_same_region(a, b)
  }
}

proof fn orientations_are_tidy(shapes: [List<Square>], piece: Region) {
  require are_orientations(shapes, piece)
  claim every shape in shapes { is_tidy(shape) and region_of(shape).has_shape_of(piece) } by {
    prove every turn: Turn {
      if is_view(shape, piece, turn) { is_tidy(shape) and region_of(shape).has_shape_of(piece) }
    } by {
      view_is_tidy(shape, piece, turn)
    }
  }
}

proof fn some_orientation_slides(shapes: [List<Square>], piece: Region, region: Region) {
  require are_orientations(shapes, piece), region.has_shape_of(piece)
  claim any shape in shapes { region.is_slid_from(region_of(shape)) }

  prove every pose: Pose {
    if piece.moved(pose).is_same(region) {
      any shape in shapes { region.is_slid_from(region_of(shape)) }
    }
  } by {
    prove every shape in shapes {
      if is_view(shape, piece, pose.turn) { region.is_slid_from(region_of(shape)) }
    } by {
      to_corner = piece.corner_pose(pose.turn)
      regions.landing_is_undone(piece, to_corner, region_of(shape))
      regions.landings_chain(region_of(shape), to_corner.undone(), piece, pose, region)
    }
  }
}

// However a piece lies, it's exactly one of its orientations after a slide, and nothing else is.
pub proof fn one_orientation_slides(shapes: [List<Square>], piece: Region, region: Region) {
  require are_orientations(shapes, piece)
  claim shapes.count(shape => region.is_slid_from(region_of(shape)))
    == Int(region.has_shape_of(piece))

  orientations_are_tidy(shapes, piece)
  if region.has_shape_of(piece) { some_orientation_slides(shapes, piece, region) }
  if shapes.find_where(shape => region.is_slid_from(region_of(shape))) is some(found) {
    prove every at, shape in shapes {
      if region.is_slid_from(region_of(shape)) { at == found }
    } by {
      regions.slides_agree(region, region_of(shape), region_of(shapes[found]))
      tidy_slides_are_equal(shape, shapes[found])
      prove shapes.strictly_sorted((a, b) => a < b)
    }
  }
}

proof fn orientations_are_shared(a: [List<Square>], of_a: Region, b: [List<Square>], of_b: Region) {
  require are_orientations(a, of_a), are_orientations(b, of_b), of_a.has_shape_of(of_b)
  claim every shape in a { b.has(shape) } by {
    orientations_are_tidy(a, of_a)
    some_orientation_slides(b, of_b, region_of(shape))
    prove every other in b {
      if region_of(shape).is_slid_from(region_of(other)) { shape == other }
    } by {
      tidy_slides_are_equal(shape, other)
    }
  }
}

// Two pieces get equal orientations exactly when they have one shape.
pub proof fn orientations_tell_shapes_apart(
  a: [List<Square>],
  of_a: Region,
  b: [List<Square>],
  of_b: Region,
) {
  require are_orientations(a, of_a), are_orientations(b, of_b)
  claim (a == b) == of_a.has_shape_of(of_b)

  if of_a.has_shape_of(of_b) {
    orientations_are_shared(a, of_a, b, of_b)
    orientations_are_shared(b, of_b, a, of_a)
    same_members_sorted(a, b, (x, y) => x < y)
  }

  if a == b { regions.shapes_agree(region_of(a[0]), of_a, of_b) }
}
