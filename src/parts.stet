// The argument about parts. No piece can lie in two separate parts of the board, so some choice of
// the pieces has to have just as many squares as each part.
import ./geometry { Square }
import ./puzzle { Piece, Puzzle }

pub data Mismatch { first: Square, size: Size }

// Finds the smallest part that's at fault, and among equals the first on the board.
pub fn mismatch(puzzle: Puzzle) -> Mismatch? {
  is_total = totals_up_to(puzzle.board.size, puzzle.pieces)
  at_fault = geometry.parts(puzzle.board).filter(part => not is_total[part.size])
  part = try at_fault.min_by(part => part.size)
  Mismatch { first: part[0], size: part.size }
}

// Says of each number of squares, from 0 to `most`, whether some choice of the pieces has that
// many. It makes one pass for each size of piece, however many names and copies have that size.
fn totals_up_to(most: Size, pieces: [Piece]) -> List<Bool> {
  var is_total = List.filled_by(most + 1, total => total == 0)
  for size in Set.of(pieces.map(piece => piece.squares.size)) {
    copies = pieces.sum(piece => if piece.squares.size == size { piece.count } else { 0 })
    is_total = with_copies(is_total, size, copies)
  }

  is_total
}

// Marks the totals that can be reached by adding up to this many pieces of one size to a marked
// one.
fn with_copies(is_total: [Bool], size: Size, copies: Int) -> List<Bool> {
  // For each total, this is the most copies that are left once it's reached, or -1 if it can't be.
  var spare = List<Int>()
  for total, is_marked in is_total {
    spare.push(
      if is_marked { copies } else if total >= size { max(spare[total - size] - 1, -1) } else { -1 }
    )
  }

  spare.map(left => left >= 0)
}
