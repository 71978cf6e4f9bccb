// Lays a puzzle's clues, and works out the smaller puzzle that they leave.
import ./geometry { Square }
import ./puzzle { Mistake, Piece, Placed, Puzzle }

type Stock { piece: Piece, copies_left: Int }

// The board and the bag, with some clues laid.
pub type Setup { is_open: Map<Square, Bool>, stocks: List<Stock>, stock_indexes: Map<Text, Size> }

// Begins with none of the puzzle's clues.
pub fn Setup.new(puzzle: Puzzle) -> Setup {
  var stock_indexes = Map<Text, Size>()
  for at, piece in puzzle.pieces { stock_indexes[piece.name] = at }

  Setup {
    is_open: Map.of(puzzle.board, square => (square, true)),
    stocks: puzzle.pieces.map(piece => Stock { piece, copies_left: piece.count }),
    stock_indexes,
  }
}

pub fn Setup.lay(edit self, clue: Placed) {
  at = @stock_indexes.get(clue.name) else fail Mistake.unknown_piece
  if @stocks[at].copies_left == 0 { fail Mistake.no_copy_left }
  if geometry.orientations(clue.squares) != geometry.orientations(@stocks[at].piece.squares) {
    fail Mistake.wrong_shape
  }

  if not clue.squares.all(square => @is_open.has(square)) { fail Mistake.off_board }
  if not clue.squares.all(square => @is_open[square]) { fail Mistake.overlap }

  @stocks[at].copies_left -= 1
  for square in clue.squares { @is_open[square] = false }
}

// Returns a puzzle that has just the open squares and the remaining pieces, which may be none. Its
// squares keep their rows and columns. The clues have to be ones that can be laid.
pub fn remainder(puzzle: Puzzle) -> Puzzle {
  var setup = Setup(puzzle)
  for clue in puzzle.clues {
    setup.lay(clue) catch _ { panic("a bad clue is refused when it's read") }
  }

  var pieces = List<Piece>()
  for stock in setup.stocks {
    if stock.copies_left > 0 {
      pieces.push(Piece { ..stock.piece, count: stock.copies_left })
    }
  }

  Puzzle { board: puzzle.board.filter(square => setup.is_open[square]), pieces }
}
