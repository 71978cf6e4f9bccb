// What a puzzle's clues leave, as an exact cover problem. So a `board` here is always `rest.board`,
// which has just the open squares. From here on a square is its index among those, and a solution
// is a list of indexes into the problem's placements.
import ./cuts { Cut }
import ./geometry { Square, are_indexes, are_orientations }
import ./lists { has_no_repeats }
import ./puzzle { Piece, Placed, Puzzle, is_drawing }
import ./regions { Pose, Region, no_turn, region_of }
import ./tilings { copies_of, is_tiled_by }

part proofs/cover, proofs/no_placement, proofs/solutions

// All the pieces that have one shape, with a name for each copy. A solution only says where each
// kind goes, so swapping identical pieces can't make another.
pub data Kind { names: List<Text>, shape: ProofOnly<Region> }

// Some board squares, in rising order, that a piece of this kind can cover.
pub data Placement { kind: Size, squares: List<Size> }

// No two placements have the same squares.
pub data Problem { square_count: Size, kinds: List<Kind>, placements: List<Placement> }

// There's one kind for each shape in the bag, and one placement for each way to put it on the
// board.
pub spec fn Problem.models(self, rest: Puzzle) -> Bool {
  opaque
  rest.is_searchable()
    and @square_count == rest.board.size
    and are_kinds_of(@kinds, rest.pieces)
    and (every placement in @placements {
      @kinds.get(placement.kind) is some(kind) and placement.lies_as(kind.shape, rest.board)
    })
    and every region: Region {
      times_listed(region, @placements, rest.board)
        == if region.is_inside(region_of(rest.board)) {
          kinds_shaped_like(region, @kinds)
        } else {
          0
        }
    }
}

// All that the search needs of a problem.
pub spec fn Problem.is_well_formed(self) -> Bool {
  every placement in @placements {
    placement.kind < @kinds.size
      and placement.squares.size > 0
      and has_no_repeats(placement.squares)
      and every square in placement.squares { square < @square_count }
  }
}

// How these placements cut up the board.
pub spec fn Problem.cut_by(self, laid: [Size], board: [Square]) -> Cut {
  Cut { regions: laid.map(index => @region_under(index, board)) }
}

pub spec fn Problem.cuts_by(self, solutions: [List<Size>], board: [Square]) -> [Cut] {
  solutions.map(laid => @cut_by(laid, board))
}

pub spec fn Problem.region_under(self, index: Int, board: [Square]) -> Region {
  region_at(@placements.get(index)?.squares else [], board)
}

spec fn are_kinds_of(kinds: [Kind], pieces: [Piece]) -> Bool {
  (every kind in kinds { kind.is_from(pieces) })
    and (every piece in pieces {
      any kind in kinds { region_of(piece.squares).has_shape_of(kind.shape) }
    })
    and every at, kind in kinds {
      every other_at, other in kinds { kind.shape.has_shape_of(other.shape) == (at == other_at) }
    }
}

spec fn Kind.is_from(self, pieces: [Piece]) -> Bool {
  opaque
  @names.size > 0 and @names.size == copies_of(@shape, pieces) and every name in @names {
    any piece in pieces {
      piece.name == name and region_of(piece.squares).has_shape_of(@shape)
    }
  }
}

pub spec fn Placement.lies_as(self, shape: Region, board: [Square]) -> Bool {
  (every square in @squares { square < board.size })
    and region_at(@squares, board).has_shape_of(shape)
}

pub spec fn region_at(squares: [Size], board: [Square]) -> Region {
  region_of(squares.map(square => board.get(square) else Square { row: 0, column: 0 }))
}

spec fn times_listed(region: Region, placements: [Placement], board: [Square]) -> Int {
  placements.count(placement => region_at(placement.squares, board).is_same(region))
}

spec fn kinds_shaped_like(region: Region, kinds: [Kind]) -> Int {
  kinds.count(kind => region.has_shape_of(kind.shape))
}

// This takes memory for each copy of a piece, so compare the areas first.
pub fn Problem.of(rest: Puzzle) -> Problem {
  proved require rest.is_searchable()
  claim result.models(rest)

  indexes = geometry.indexes(rest.board)
  groups = kinds_by_orientations(rest.pieces)
  entries = groups.entry_list()
  kinds = entries.map(entry => entry.value)
  proof groups_are_kinds(groups, kinds, rest.pieces)

  var placements = List<Placement>()
  for at, entry in entries {
    placements.append(placements_of(at, entry.key, entry.value.shape, rest.board, indexes))
  }

  Problem { square_count: rest.board.size, kinds, placements }
}

fn kinds_by_orientations(pieces: [Piece]) -> Map<List<List<Square>>, Kind> {
  proved require every piece in pieces { is_drawing(piece.squares) }
  claim are_groups_of(result, pieces)

  var kinds = Map<List<List<Square>>, Kind>()
  for at, piece in pieces {
    invariant are_groups_of(kinds, pieces[..at])

    spec before = kinds
    orientations = geometry.orientations(piece.squares)
    edit kind = kinds.get_or_insert(orientations, Kind {
      names: [],
      shape: proof_only(region_of(piece.squares)),
    })

    kind.names.grow_by(piece.count, piece.name)
    proof piece_joins_its_group(before, kinds, pieces[..at], piece, orientations)
  }

  kinds
}

fn placements_of(
  kind: Size,
  orientations: [List<Square>],
  piece: ProofOnly<Region>,
  board: [Square],
  indexes: Map<Square, Size>,
) -> List<Placement> {
  proved require are_orientations(orientations, piece),
    has_no_repeats(board),
    are_indexes(indexes, board)
  claim every placement in result { placement.kind == kind and placement.lies_as(piece, board) }
  claim every region: Region {
    times_listed(region, result, board)
      == Int(region.is_inside(region_of(board)) and region.has_shape_of(piece))
  } by {
    geometry.one_orientation_slides(orientations, piece, region)
  }

  var placements = List<Placement>()
  for at, shape in orientations {
    invariant every region: Region {
      times_listed(region, placements, board)
        == if region.is_inside(region_of(board)) {
          orientations[..at].count(other => region.is_slid_from(region_of(other)))
        } else {
          0
        }
    }

    slides = slides_of(kind, shape, board, indexes)
    prove every placement in slides { placement.lies_as(piece, board) } by {
      regions.shapes_agree(region_of(shape), piece, region_at(placement.squares, board))
    }

    placements.append(slides)
  }

  placements
}

fn slides_of(
  kind: Size,
  shape: [Square],
  board: [Square],
  indexes: Map<Square, Size>,
) -> List<Placement> {
  proved require shape.size > 0, has_no_repeats(board), are_indexes(indexes, board)
  claim every placement in result {
    placement.kind == kind and placement.lies_as(region_of(shape), board)
  }

  claim every region: Region {
    times_listed(region, result, board)
      == Int(region.is_inside(region_of(board)) and region.is_slid_from(region_of(shape)))
  } by {
    one_anchor_fits(shape, board, region)
  }

  var placements = List<Placement>()
  for at, anchor in board {
    invariant every region: Region {
      times_listed(region, placements, board)
        == board[..at].count(other => is_anchored(region, shape, other, board))
    }

    under = anchored_squares(shape, anchor, proof_only(board), indexes)
    prove every region: Region {
      is_anchored(region, shape, anchor, board)
        == (under is some(squares) and region_at(squares, board).is_same(region))
    }

    squares = under else continue
    placements.push(Placement { kind, squares })
  }

  placements
}

// Lays a shape's first square on `anchor`. Returns none if part of it is then off the board.
fn anchored_squares(
  shape: [Square],
  anchor: Square,
  board: ProofOnly<List<Square>>,
  indexes: Map<Square, Size>,
) -> List<Size>? {
  proved require shape.size > 0, are_indexes(indexes, board)
  claim (result is not none) == anchored(shape, anchor).is_inside(region_of(board))
  claim if result is some(squares) {
    (every square in squares { square < board.size })
      and anchored(shape, anchor).is_same(region_at(squares, board))
  }

  (rows, columns) = (anchor.row - shape[0].row, anchor.column - shape[0].column)
  spec spots = anchored(shape, anchor).spots
  var squares = List<Size>()
  for at, square in shape {
    invariant squares.size == at
    invariant every done, index in squares {
      index < board.size and regions.spot_of(board[index]) == spots[done]
    }

    squares.push(try indexes.get(square.shifted(rows, columns)))
  }

  prove region_at(squares, board) == anchored(shape, anchor)
  spec unsorted = squares
  in_order = squares.sorted()
  proof order_keeps_region(unsorted, in_order, board)
  in_order
}

// Puts a piece on each placement. Identical pieces get their names in the order of `laid`.
pub fn Problem.placed(self, laid: [Size], board: [Square]) -> List<Placed> {
  var pieces = List<Placed>(), copies_used = List.filled(@kinds.size, 0)
  for index in laid {
    placement = @placements[index]
    pieces.push(Placed {
      name: @kinds[placement.kind].names[copies_used[placement.kind]],
      squares: placement.squares.map(square => board[square]),
    })

    copies_used[placement.kind] += 1
  }

  pieces
}

// Finds a kind of piece that fits nowhere, even on the empty board.
pub fn Problem.unplaceable_kind(self) -> Size? {
  claim if result is some(kind) { kind < @kinds.size and not @can_place(kind) }
  claim result is not none or every kind in 0..@kinds.size { @can_place(kind) }

  var has_place = List.filled(@kinds.size, false)
  for at, placement in @placements {
    invariant every kind, is_placed in has_place {
      is_placed == @placements[..at].any(each => each.kind == kind)
    }

    has_place[placement.kind] = true
  }

  has_place.find(false)
}

// Finds a square that no piece can cover, even on the empty board.
pub fn Problem.unreachable_square(self) -> Size? {
  claim if result is some(square) { square < @square_count and not @can_reach(square) }
  claim result is not none or every square in 0..@square_count { @can_reach(square) }

  var is_reached = List.filled(@square_count, false)
  for at, placement in @placements {
    invariant every square, is_marked in is_reached {
      is_marked == @placements[..at].any(each => each.squares.has(square))
    }

    for square in placement.squares { is_reached[square] = true }
  }

  is_reached.find(false)
}

pub spec fn Problem.can_place(self, kind: Size) -> Bool {
  @placements.any(placement => placement.kind == kind)
}

pub spec fn Problem.can_reach(self, square: Size) -> Bool {
  @placements.any(placement => placement.squares.has(square))
}

pub fn Problem.is_solution(self, laid: [Size]) -> Bool {
  claim result == @is_solved_by(laid)

  var covers = List.filled(@square_count, 0), used = List.filled(@kinds.size, 0)
  for at, index in laid {
    invariant every square in 0..@square_count {
      covers[square] == @times_covered(laid[..at], square)
    }

    invariant every kind in 0..@kinds.size { used[kind] == @times_used(laid[..at], kind) }

    used[@placements[index].kind] += 1
    for square in @placements[index].squares { covers[square] += 1 }
  }

  (every square in 0..@square_count { covers[square] == 1 })
    and every kind in 0..@kinds.size { used[kind] == @kinds[kind].names.size }
}

pub spec fn Problem.is_solved_by(self, laid: [Size]) -> Bool {
  @has_placements(laid) and @covers_each_square_once(laid) and @uses_each_piece_once(laid)
}

pub spec fn Problem.has_placements(self, laid: [Size]) -> Bool {
  every index in laid { index < @placements.size }
}

pub spec fn Problem.covers_each_square_once(self, laid: [Size]) -> Bool {
  every square in 0..@square_count { @times_covered(laid, square) == 1 }
}

pub spec fn Problem.uses_each_piece_once(self, laid: [Size]) -> Bool {
  every kind in 0..@kinds.size { @times_used(laid, kind) == @kinds[kind].names.size }
}

pub spec fn Problem.times_covered(self, laid: [Size], square: Int) -> Int {
  laid.sum(index => @placements.get(index)?.squares.count(covered => covered == square) else 0)
}

pub spec fn Problem.times_used(self, laid: [Size], kind: Int) -> Int {
  laid.count(index => @placements.get(index) is some(placement) and placement.kind == kind)
}
