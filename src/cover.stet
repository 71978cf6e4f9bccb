// A puzzle as an exact cover problem. From here on a square is its index in the puzzle's board, and
// a solution is a list of indexes into the problem's placements.
import ./geometry { Square }
import ./puzzle { Piece, Puzzle }

// All the pieces that have one shape, with a name for each copy. A solution only says where each
// kind goes, so swapping identical pieces can't make another.
pub data Kind { names: List<Text> }

// Some board squares, in rising order, that a piece of this kind can cover.
pub data Placement { kind: Size, squares: List<Size> }

// No two placements have the same squares.
pub data Problem { square_count: Size, kinds: List<Kind>, placements: List<Placement> }

// This takes memory for each copy of a piece, so compare the areas first.
pub fn Problem.of(puzzle: Puzzle) -> Problem {
  indexes = geometry.indexes(puzzle.board)
  var kinds = List<Kind>(), placements = List<Placement>()
  for orientations, kind in kinds_by_orientations(puzzle.pieces) {
    for shape in orientations {
      for anchor in puzzle.board {
        squares = squares_under(shape, anchor, indexes) else continue
        placements.push(Placement { kind: kinds.size, squares })
      }
    }

    kinds.push(kind)
  }

  Problem { square_count: puzzle.board.size, kinds, placements }
}

fn kinds_by_orientations(pieces: [Piece]) -> Map<List<List<Square>>, Kind> {
  var kinds = Map<List<List<Square>>, Kind>()
  for piece in pieces {
    edit kind = kinds.get_or_insert(geometry.orientations(piece.squares), Kind { names: [] })
    kind.names.grow_by(piece.count, piece.name)
  }

  kinds
}

// Lays a shape's first square on `anchor`. Returns none if part of it is then off the board.
fn squares_under(shape: [Square], anchor: Square, indexes: Map<Square, Size>) -> List<Size>? {
  (rows, columns) = (anchor.row - shape[0].row, anchor.column - shape[0].column)
  var squares = List<Size>()
  for square in shape { squares.push(try indexes.get(square.shifted(rows, columns))) }
  squares.sorted()
}

// Finds a kind of piece that fits nowhere, even on the empty board.
pub fn Problem.unplaceable_kind(self) -> Size? {
  var has_place = List.filled(@kinds.size, false)
  for placement in @placements { has_place[placement.kind] = true }
  has_place.find(false)
}

// Finds a square that no piece can cover, even on the empty board.
pub fn Problem.unreachable_square(self) -> Size? {
  var is_reached = List.filled(@square_count, false)
  for placement in @placements {
    for square in placement.squares { is_reached[square] = true }
  }

  is_reached.find(false)
}

pub fn Problem.is_solution(self, laid: [Size]) -> Bool {
  claim result == (@covers_each_square_once(laid) and @uses_each_piece_once(laid))

  var covers = List.filled(@square_count, 0), used = List.filled(@kinds.size, 0)
  for at, index in laid {
    invariant every square in 0..@square_count {
      covers[square] == @times_covered(laid[..at], square)
    }

    invariant every kind in 0..@kinds.size { used[kind] == @times_used(laid[..at], kind) }

    used[@placements[index].kind] += 1
    for square in @placements[index].squares { covers[square] += 1 }
  }

  (every square in 0..@square_count { covers[square] == 1 })
    and every kind in 0..@kinds.size { used[kind] == @kinds[kind].names.size }
}

pub spec fn Problem.covers_each_square_once(self, laid: [Size]) -> Bool {
  every square in 0..@square_count { @times_covered(laid, square) == 1 }
}

pub spec fn Problem.uses_each_piece_once(self, laid: [Size]) -> Bool {
  every kind in 0..@kinds.size { @times_used(laid, kind) == @kinds[kind].names.size }
}

spec fn Problem.times_covered(self, laid: [Size], square: Int) -> Int {
  laid.sum(index => @placements.get(index)?.squares.count(covered => covered == square) else 0)
}

spec fn Problem.times_used(self, laid: [Size], kind: Int) -> Int {
  laid.count(index => @placements.get(index) is some(placement) and placement.kind == kind)
}
