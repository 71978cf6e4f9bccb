// A puzzle's board, bag and clues.
import ./geometry { Square }
import ./lists { has_no_repeats }
import ./regions { region_of }

// One drawing from the bag, which holds `count` copies of it.
pub data Piece { name: Text, count: Count, squares: List<Square> }

pub type Count = Int where it >= 1

// One copy of a piece, lying on these board squares.
pub data Placed { name: Text, squares: List<Square> }

// A copy that's fixed in place, and the line of its heading.
pub data Clue { name: Text, squares: List<Square>, line_number: Int }

pub fn Clue.placed(self) -> Placed { Placed { name: @name, squares: @squares } }

// A value that's named `puzzle` is one as it was drawn. One that's named `rest` is what its clues
// leave, which has just the open squares and the remaining pieces, and no clues.
pub data Puzzle {
  board: List<Square>,
  pieces: List<Piece>,
  clues: List<Clue> = [],
  indent: Size = 0,  // That of the board's drawing, which a clue's has to match.
}

pub spec fn Puzzle.is_well_drawn(self) -> Bool {
  @board.size > 0
    and @is_searchable()
    and are_joined(@pieces)
    and every clue in @clues { is_drawing(clue.squares) }
}

// This allows a board with no squares, which is what some clues leave.
pub spec fn Puzzle.is_searchable(self) -> Bool {
  has_no_repeats(@board) and every piece in @pieces { is_drawing(piece.squares) }
}

pub spec fn is_drawing(squares: [Square]) -> Bool { squares.size > 0 and has_no_repeats(squares) }

pub spec fn are_joined(pieces: [Piece]) -> Bool {
  every piece in pieces { region_of(piece.squares).is_joined() }
}
