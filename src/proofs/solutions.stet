// Why a problem's solutions are exactly the tilings of what the clues leave.
part of cover

import ../regions { Spot }
import ../tilings { has_shapes_of, is_exact_cover }

pub proof fn model_is_well_formed(problem: Problem, rest: Puzzle) {
  require problem.models(rest)
  claim problem.is_well_formed() and problem.square_count == rest.board.size
  claim rest.is_searchable()

  prove every placement in problem.placements {
    placement.squares.size > 0 and has_no_repeats(placement.squares)
  } by {
    region = region_at(placement.squares, rest.board)
    piece = piece_of(problem.kinds[placement.kind], rest.pieces)
    kind_has_a_piece(problem.kinds[placement.kind], rest.pieces)
    regions.shapes_agree(region_of(piece.squares), problem.kinds[placement.kind].shape, region)
    geometry.spots_repeat_alike(piece.squares)
    regions.shape_decides_size(region, region_of(piece.squares))
    lists.no_repeats_by_position(region.spots)
    lists.no_repeats_by_position(placement.squares)
  }
}

spec fn piece_of(kind: Kind, pieces: [Piece]) -> Piece {
  pieces.first_where(
    piece => kind.names.first() == piece.name and region_of(piece.squares).has_shape_of(kind.shape)
  ) else Piece { name: "", count: 1, squares: [] }
}

proof fn kind_has_a_piece(kind: Kind, pieces: [Piece]) {
  require kind.is_from(pieces)
  claim pieces.has(piece_of(kind, pieces)) and kind.names.first() == piece_of(kind, pieces).name
  claim region_of(piece_of(kind, pieces).squares).has_shape_of(kind.shape)
}

proof fn one_kind_has_the_shape(kinds: [Kind], pieces: [Piece], at: Int, region: Region) {
  require are_kinds_of(kinds, pieces), 0 <= at < kinds.size, region.has_shape_of(kinds[at].shape)
  claim every other_at, other in kinds { region.has_shape_of(other.shape) == (other_at == at) }
  claim kinds_shaped_like(region, kinds) == 1

  prove every other_at, other in kinds { region.has_shape_of(other.shape) == (other_at == at) } by {
    regions.shapes_agree(region, kinds[at].shape, other.shape)
  }
}

pub proof fn placements_differ(problem: Problem, rest: Puzzle, a: Int, b: Int) {
  require problem.models(rest), 0 <= a < problem.placements.size, 0 <= b < problem.placements.size
  claim problem.region_under(a, rest.board).is_same(problem.region_under(b, rest.board)) == (a == b)

  region = problem.region_under(b, rest.board)
  one_kind_has_the_shape(problem.kinds, rest.pieces, problem.placements[b].kind, region)
}

// The placement that has this region.
pub spec fn Problem.index_of(self, region: Region, board: [Square]) -> Size {
  opaque
  Size(
    @placements.find_where(placement => region_at(placement.squares, board).is_same(region)) else 0
  )
}

proof fn fitting_region_is_listed(problem: Problem, rest: Puzzle, region: Region, piece: Piece) {
  require problem.models(rest), rest.pieces.has(piece)
  require region.is_inside(region_of(rest.board)), region.has_shape_of(region_of(piece.squares))

  spec index = problem.index_of(region, rest.board)
  claim index < problem.placements.size and problem.region_under(index, rest.board).is_same(region)

  unfold problem.models(rest)
  if problem.kinds.find_where(kind => region_of(piece.squares).has_shape_of(kind.shape))
      is some(at) {
    regions.shapes_agree(region, region_of(piece.squares), problem.kinds[at].shape)
  }
}

pub proof fn cut_has_what_is_laid(problem: Problem, rest: Puzzle, laid: [Size], index: Size) {
  require problem.models(rest), problem.has_placements(laid), index < problem.placements.size
  claim problem.cut_by(laid, rest.board).times_has(problem.region_under(index, rest.board))
    == laid.count_of(index)

  if laid.last() is some(last) {
    cut_has_what_is_laid(problem, rest, laid[..laid.size - 1], index)
    placements_differ(problem, rest, last, index)
  }
}

// Two lists of placements cut the board in the same way only if one is the other in another order.
pub proof fn cut_decides_placements(problem: Problem, rest: Puzzle, a: [Size], b: [Size]) {
  require problem.models(rest), problem.has_placements(a), problem.has_placements(b)
  claim problem.cut_by(a, rest.board).is_same(problem.cut_by(b, rest.board)) == is_permutation(a, b)

  (cut_a, cut_b) = (problem.cut_by(a, rest.board), problem.cut_by(b, rest.board))
  if cut_a.is_same(cut_b) {
    prove every index in a + b { a.count_of(index) == b.count_of(index) } by {
      cut_has_what_is_laid(problem, rest, a, index)
    }
  }
}

proof fn region_covers_its_squares(squares: [Size], board: [Square], square: Int) {
  require has_no_repeats(board),
    0 <= square < board.size,
    every each in squares { each < board.size }
  claim region_at(squares, board).spots.count_of(spot_of(board[square]))
    == squares.count(covered => covered == square)

  if squares.last() is some(last) {
    region_covers_its_squares(squares[..squares.size - 1], board, square)
  }
}

proof fn cut_covers_its_squares(problem: Problem, board: [Square], laid: [Size], square: Int) {
  require problem.is_well_formed(), problem.square_count == board.size, problem.has_placements(laid)
  require has_no_repeats(board), 0 <= square < board.size
  claim problem.cut_by(laid, board).times_covering(spot_of(board[square]))
    == problem.times_covered(laid, square)

  if laid.last() is some(last) {
    cut_covers_its_squares(problem, board, laid[..laid.size - 1], square)
    region_covers_its_squares(problem.placements[last].squares, board, square)
  }
}

proof fn cut_stays_on_board(problem: Problem, board: [Square], laid: [Size], spot: Spot) {
  require problem.is_well_formed(), problem.square_count == board.size, problem.has_placements(laid)
  require not region_of(board).spots.has(spot)
  claim problem.cut_by(laid, board).times_covering(spot) == 0

  if laid.last() is some(last) {
    cut_stays_on_board(problem, board, laid[..laid.size - 1], spot)
  }
}

proof fn covers_agree(problem: Problem, board: [Square], laid: [Size]) {
  require problem.is_well_formed(), problem.square_count == board.size, problem.has_placements(laid)
  require has_no_repeats(board)
  claim problem.covers_each_square_once(laid) == every spot: Spot {
    problem.cut_by(laid, board).times_covering(spot) == region_of(board).spots.count_of(spot)
  }

  (cut, spots) = (problem.cut_by(laid, board), region_of(board).spots)
  prove every square, spot in spots {
    cut.times_covering(spot) == problem.times_covered(laid, square) and spots.count_of(spot) == 1
  } by {
    cut_covers_its_squares(problem, board, laid, square)
  }

  if problem.covers_each_square_once(laid) {
    prove every spot: Spot { cut.times_covering(spot) == spots.count_of(spot) } by {
      if not spots.has(spot) { cut_stays_on_board(problem, board, laid, spot) }
    }
  }
}

// The regions of a shape are the placements of its kind, if it has one.
proof fn cut_uses_its_kinds(
  problem: Problem,
  rest: Puzzle,
  laid: [Size],
  shape: Region,
  kind: Int,
) {
  require problem.models(rest), problem.has_placements(laid)
  require every at, each in problem.kinds { shape.has_shape_of(each.shape) == (at == kind) }
  claim problem.cut_by(laid, rest.board).count_shaped_like(shape) == problem.times_used(laid, kind)

  if laid.last() is some(last) {
    cut_uses_its_kinds(problem, rest, laid[..laid.size - 1], shape, kind)
    its_shape = problem.kinds[problem.placements[last].kind].shape
    regions.shapes_agree(problem.region_under(last, rest.board), its_shape, shape)
  }
}

proof fn same_shapes_have_same_copies(a: Region, b: Region, pieces: [Piece]) {
  require a.has_shape_of(b)
  claim copies_of(a, pieces) == copies_of(b, pieces)

  prove every piece in pieces {
    region_of(piece.squares).has_shape_of(a) == region_of(piece.squares).has_shape_of(b)
  } by {
    regions.shapes_agree(a, b, region_of(piece.squares))
  }
}

proof fn uses_agree(problem: Problem, rest: Puzzle, laid: [Size]) {
  require problem.models(rest), problem.has_placements(laid)
  claim problem.uses_each_piece_once(laid)
    == has_shapes_of(problem.cut_by(laid, rest.board), rest.pieces)

  (cut, kinds, pieces) = (problem.cut_by(laid, rest.board), problem.kinds, rest.pieces)

  prove every kind in kinds { kind.names.size == copies_of(kind.shape, pieces) }

  if has_shapes_of(cut, pieces) {
    prove every at, kind in kinds { problem.times_used(laid, at) == kind.names.size } by {
      cut_uses_its_kinds(problem, rest, laid, kind.shape, at)
    }
  }

  if problem.uses_each_piece_once(laid) {
    prove every shape: Region { cut.count_shaped_like(shape) == copies_of(shape, pieces) } by {
      if kinds.find_where(kind => shape.has_shape_of(kind.shape)) is some(at) {
        one_kind_has_the_shape(kinds, pieces, at, shape)
        cut_uses_its_kinds(problem, rest, laid, shape, at)
        same_shapes_have_same_copies(shape, kinds[at].shape, pieces)
      } else {
        cut_uses_its_kinds(problem, rest, laid, shape, -1)
        prove every piece in pieces { not region_of(piece.squares).has_shape_of(shape) } by {
          prove every kind in kinds { not region_of(piece.squares).has_shape_of(kind.shape) } by {
            regions.shapes_agree(region_of(piece.squares), shape, kind.shape)
          }
        }
      }
    }
  }
}

// Some placements pass the check exactly when they tile the board with the pieces as they were
// drawn.
pub proof fn solutions_are_tilings(problem: Problem, rest: Puzzle, laid: [Size]) {
  require problem.models(rest), problem.has_placements(laid)
  claim problem.is_solved_by(laid) == is_tiled_by(rest, problem.cut_by(laid, rest.board))

  cut = problem.cut_by(laid, rest.board)
  model_is_well_formed(problem, rest)
  tilings.tilings_are_exact_covers(rest, cut)
  covers_agree(problem, rest.board, laid)
  uses_agree(problem, rest, laid)
}

pub spec fn Problem.laid_for(self, cut: Cut, board: [Square]) -> [Size] {
  cut.regions.map(region => @index_of(region, board))
}

proof fn tiling_region_is_listed(problem: Problem, rest: Puzzle, cut: Cut, at: Int) {
  require problem.models(rest), is_exact_cover(rest, cut), 0 <= at < cut.regions.size

  spec index = problem.index_of(cut.regions[at], rest.board)
  claim index < problem.placements.size
    and problem.region_under(index, rest.board).is_same(cut.regions[at])

  unfold is_exact_cover(rest, cut)
  region = cut.regions[at]

  regions.same_keeps_shape(region, region)
  if rest.pieces.first_where(piece => region_of(piece.squares).has_shape_of(region))
      is some(piece) {
    regions.shape_is_mutual(region_of(piece.squares), region)
    fitting_region_is_listed(problem, rest, region, piece)
  }
}

// No tiling is lost in making the problem.
pub proof fn tilings_are_solutions(problem: Problem, rest: Puzzle, cut: Cut) {
  require problem.models(rest), is_tiled_by(rest, cut)

  spec laid = problem.laid_for(cut, rest.board)
  claim problem.is_solved_by(laid) and problem.cut_by(laid, rest.board).is_same(cut)

  tilings.tilings_are_exact_covers(rest, cut)
  ours = problem.cut_by(laid, rest.board)
  prove every at, region in cut.regions {
    laid[at] < problem.placements.size and ours.regions[at].is_same(region)
  } by {
    tiling_region_is_listed(problem, rest, cut, at)
  }

  cuts.matching_regions_make_same_cut(ours, cut)
  solutions_are_tilings(problem, rest, laid)
}

pub proof fn laid_piece_covers(problem: Problem, laid: [Size], index: Size, square: Size) {
  require index < problem.placements.size, problem.placements[index].squares.has(square)
  claim problem.times_covered(laid, square) >= laid.count_of(index)

  if laid.size > 0 {
    laid_piece_covers(problem, laid[..laid.size - 1], index, square)
  }
}

pub proof fn no_overlap_means_no_repeats(problem: Problem, laid: [Size]) {
  require problem.is_well_formed(), problem.has_placements(laid)
  require every square in 0..problem.square_count { problem.times_covered(laid, square) <= 1 }
  claim has_no_repeats(laid)

  prove every index in laid { laid.count_of(index) == 1 } by {
    laid_piece_covers(problem, laid, index, problem.placements[index].squares[0])
  }
}

pub proof fn cut_has_listed_region(problem: Problem, rest: Puzzle, laid: [Size], region: Region) {
  require problem.models(rest), problem.has_placements(laid)

  spec index = problem.index_of(region, rest.board)
  claim (problem.cut_by(laid, rest.board).times_has(region) > 0)
    == (index < problem.placements.size
      and problem.region_under(index, rest.board).is_same(region)
      and laid.has(index))

  if laid.first_where(each => problem.region_under(each, rest.board).is_same(region))
      is some(other) {
    placements_differ(problem, rest, index, other)
  }
}
