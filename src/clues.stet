// Lays a puzzle's clues, and works out the smaller puzzle that they leave.
import ./geometry { Square }
import ./parser { Mistake }
import ./puzzle { Clue, Piece, Puzzle, is_drawing }
import ./regions { Region, region_of }
import ./tilings { copies_of, cut_under, is_remainder_of }

part proofs/clues

type Stock { piece: Piece, copies_left: Int }

// The board and the bag, with some clues laid.
pub type Setup {
  is_open: Map<Square, Bool>,
  stocks: List<Stock>,
  stock_indexes: Map<Text, Size>,
  puzzle: ProofOnly<Puzzle>,
  laid: ProofOnly<List<Clue>> = proof_only([]),
}
  claim are_squares_left(@is_open, @puzzle.board, clue_squares(@laid))
  claim are_copies_left(@stocks, @puzzle.pieces, @laid)

// Begins with none of the puzzle's clues.
pub fn Setup.new(puzzle: Puzzle) -> Setup {
  proved require puzzle.is_searchable()
  claim result.puzzle == puzzle and result.laid.is_empty()

  var stock_indexes = Map<Text, Size>()
  for at, piece in puzzle.pieces { stock_indexes[piece.name] = at }

  Setup {
    is_open: Map.of(puzzle.board, square => (square, true)),
    stocks: puzzle.pieces.map(piece => Stock { piece, copies_left: piece.count }),
    stock_indexes,
    puzzle: proof_only(puzzle),
  }
}

pub fn Setup.lay(edit self, clue: Clue) {
  proved require is_drawing(clue.squares)
  claim @puzzle == old @puzzle and if succeeds { @laid == old @laid + [clue] }

  at = @stock_indexes.get(clue.name) else fail Mistake.unknown_piece
  if @stocks[at].copies_left == 0 { fail Mistake.no_copy_left }
  if not have_one_shape(clue.squares, @stocks[at].piece.squares) { fail Mistake.wrong_shape }
  if not clue.squares.all(square => @is_open.has(square)) { fail Mistake.off_board }
  if not clue.squares.all(square => @is_open[square]) { fail Mistake.overlap }

  spec (stocks, is_open) = (@stocks, @is_open)
  @stocks[at].copies_left -= 1
  cover_each(edit @is_open, clue.squares)
  proof {
    clue_takes_a_copy(stocks, @stocks, @puzzle.pieces, @laid, clue, at)
    clue_takes_its_squares(is_open, @is_open, @puzzle.board, clue_squares(@laid), clue.squares)
  }

  @laid = proof_only(@laid + [clue])
}

fn have_one_shape(a: [Square], b: [Square]) -> Bool {
  proved require a.size > 0, b.size > 0
  claim result == region_of(a).has_shape_of(region_of(b))

  (of_a, of_b) = (geometry.orientations(a), geometry.orientations(b))
  proof geometry.orientations_tell_shapes_apart(of_a, region_of(a), of_b, region_of(b))
  of_a == of_b
}

fn cover_each(edit is_open: Map<Square, Bool>, squares: [Square]) {
  claim are_covered(old is_open, is_open, squares)

  for square in squares { is_open[square] = false }
}

// Returns a puzzle that has just the open squares and the remaining pieces, which may be none. Its
// squares keep their rows and columns. The clues have to be ones that can be laid.
pub fn remainder(puzzle: Puzzle) -> Puzzle {
  proved require puzzle.is_well_drawn()
  claim is_remainder_of(result, puzzle) and result.is_searchable()

  var setup = Setup(puzzle)
  for at, clue in puzzle.clues {
    invariant setup.puzzle == puzzle and setup.laid == puzzle.clues[..at]

    setup.lay(clue) catch _ { panic("a bad clue is refused when it's read") }
  }

  rest = Puzzle {
    board: puzzle.board.filter(square => setup.is_open[square]),
    pieces: pieces_left(setup.stocks),
  }

  proof open_squares_are_the_rest(setup.is_open, puzzle.board, puzzle.clues, rest.board)
  rest
}

fn pieces_left(stocks: [Stock]) -> List<Piece> {
  proved require every stock in stocks { stock.copies_left >= 0 }
  claim every shape: Region { copies_of(shape, result) == copies_in_stock(shape, stocks) }
  claim every piece in result { is_from_stock(piece, stocks) }

  var pieces = List<Piece>()
  for at, stock in stocks {
    invariant every shape: Region {
      copies_of(shape, pieces) == copies_in_stock(shape, stocks[..at])
    }

    if stock.copies_left > 0 {
      pieces.push(Piece { ..stock.piece, count: stock.copies_left })
    }
  }

  pieces
}
