// Why a problem has one kind for each shape, and one placement for each place that it fits.
part of cover

import ../regions { spot_of }

spec fn are_groups_of(groups: Map<List<List<Square>>, Kind>, pieces: [Piece]) -> Bool {
  (every orientations, kind in groups {
    are_orientations(orientations, kind.shape) and kind.is_from(pieces)
  })
    and every piece in pieces {
      any _, kind in groups { region_of(piece.squares).has_shape_of(kind.shape) }
    }
}

proof fn piece_joins_its_group(
  before: Map<List<List<Square>>, Kind>,
  after: Map<List<List<Square>>, Kind>,
  pieces: [Piece],
  piece: Piece,
  key: List<List<Square>>,
) {
  require are_groups_of(before, pieces), are_orientations(key, region_of(piece.squares))
  require every other, kind in before { other == key or after.get(other) == kind }
  require every other, kind in after { other == key or before.get(other) == kind }
  require after.has(key)
  require after[key].shape == (before.get(key)?.shape else region_of(piece.squares))
  require has_names_added(before.get(key)?.names else [], after[key].names, piece)
  claim are_groups_of(after, pieces + [piece])

  shape = region_of(piece.squares)
  regions.same_keeps_shape(shape, shape)
  prove every other, kind in before { (other == key) == shape.has_shape_of(kind.shape) } by {
    geometry.orientations_tell_shapes_apart(key, shape, other, kind.shape)
  }

  if not before.has(key) {
    prove every earlier in pieces { not region_of(earlier.squares).has_shape_of(shape) } by {
      prove every _, kind in before { not region_of(earlier.squares).has_shape_of(kind.shape) } by {
        regions.shapes_agree(region_of(earlier.squares), shape, kind.shape)
      }
    }
  }

  prove after[key].is_from(pieces + [piece])

  prove every other, kind in before { other == key or kind.is_from(pieces + [piece]) }
}

spec fn has_names_added(before: [Text], after: [Text], piece: Piece) -> Bool {
  after.size == before.size + piece.count
    and every name in after { name == piece.name or before.has(name) }
}

proof fn groups_are_kinds(groups: Map<List<List<Square>>, Kind>, kinds: [Kind], pieces: [Piece]) {
  require are_groups_of(groups, pieces), kinds == groups.entry_list().map(entry => entry.value)
  claim are_kinds_of(kinds, pieces)

  entries = groups.entry_list()
  prove every at, kind in kinds {
    every other_at, other in kinds { kind.shape.has_shape_of(other.shape) == (at == other_at) }
  } by {
    geometry.orientations_tell_shapes_apart(
      entries[at].key,
      kind.shape,
      entries[other_at].key,
      other.shape,
    )
  }
}

spec fn slide_to(shape: [Square], anchor: Square) -> Pose {
  first = shape.first() else anchor
  Pose { turn: no_turn, rows: anchor.row - first.row, columns: anchor.column - first.column }
}

spec fn anchored(shape: [Square], anchor: Square) -> Region {
  region_of(shape).moved(slide_to(shape, anchor))
}

spec fn is_anchored(region: Region, shape: [Square], anchor: Square, board: [Square]) -> Bool {
  opaque
  region.is_inside(region_of(board)) and anchored(shape, anchor).is_same(region)
}

proof fn one_anchor_fits(shape: [Square], board: [Square], region: Region) {
  require shape.size > 0, has_no_repeats(board)
  claim board.count(anchor => is_anchored(region, shape, anchor, board))
    == Int(region.is_inside(region_of(board)) and region.is_slid_from(region_of(shape)))

  if board.find_where(anchor => is_anchored(region, shape, anchor, board)) is some(found) {
    pose = slide_to(shape, board[found])
    prove every at, anchor in board {
      if is_anchored(region, shape, anchor, board) { at == found }
    } by {
      regions.place_decides_pose(region_of(shape), pose, slide_to(shape, anchor))
    }
  } else if region.is_inside(region_of(board)) {
    prove every pose: Pose {
      not (pose.turn == no_turn and region_of(shape).moved(pose).is_same(region))
    } by {
      spot = region_of(shape).moved(pose).spots[0]
      prove every anchor in board { spot_of(anchor) != spot }
    }
  }
}

pub proof fn order_keeps_region(a: [Size], b: [Size], board: [Square]) {
  require is_permutation(a, b)
  claim region_at(a, board).is_same(region_at(b, board))
}
