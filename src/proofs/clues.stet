// Why the clues and what they leave add up to the whole board and the whole bag.
part of clues

import ../lists { has_all, has_no_repeats, others_in }
import ../regions { Spot, spot_of }

spec fn clue_squares(clues: [Clue]) -> [Square] {
  last = clues.last() else return []
  clue_squares(clues[..clues.size - 1]) + last.squares
}

spec fn are_squares_left(is_open: Map<Square, Bool>, board: [Square], covered: [Square]) -> Bool {
  has_no_repeats(board)
    and has_no_repeats(covered)
    and has_all(board, covered)
    and every square: Square {
      is_open.has(square) == board.has(square)
        and (not board.has(square) or is_open[square] == not covered.has(square))
    }
}

spec fn are_covered(
  before: Map<Square, Bool>,
  after: Map<Square, Bool>,
  squares: [Square],
) -> Bool {
  every square: Square {
    if squares.has(square) {
      after.get(square) == false
    } else {
      after.get(square) == before.get(square)
    }
  }
}

spec fn copies_in_stock(shape: Region, stocks: [Stock]) -> Int {
  stocks.sum(stock => if region_of(stock.piece.squares).has_shape_of(shape) {
    stock.copies_left
  } else {
    0
  })
}

spec fn is_from_stock(piece: Piece, stocks: [Stock]) -> Bool {
  any stock in stocks {
    stock.piece.name == piece.name and stock.piece.squares == piece.squares
  }
}

spec fn are_copies_left(stocks: [Stock], pieces: [Piece], clues: [Clue]) -> Bool {
  (every stock in stocks {
    stock.copies_left >= 0 and is_drawing(stock.piece.squares) and pieces.has(stock.piece)
  })
    and every shape: Region {
      copies_of(shape, pieces)
        == cut_under(clues).count_shaped_like(shape) + copies_in_stock(shape, stocks)
    }
}

proof fn clue_takes_a_copy(
  before: [Stock],
  after: [Stock],
  pieces: [Piece],
  clues: [Clue],
  clue: Clue,
  at: Int,
) {
  require are_copies_left(before, pieces, clues), 0 <= at < before.size, before[at].copies_left > 0
  require region_of(clue.squares).has_shape_of(region_of(before[at].piece.squares))
  require after
    == before.with_item_at(at, Stock { ..before[at], copies_left: before[at].copies_left - 1 })
  claim are_copies_left(after, pieces, clues + [clue])

  prove every shape: Region {
    copies_of(shape, pieces)
      == cut_under(clues + [clue]).count_shaped_like(shape) + copies_in_stock(shape, after)
  } by {
    regions.shapes_agree(region_of(clue.squares), region_of(before[at].piece.squares), shape)
  }
}

proof fn clue_takes_its_squares(
  before: Map<Square, Bool>,
  after: Map<Square, Bool>,
  board: [Square],
  covered: [Square],
  squares: [Square],
) {
  require are_squares_left(before, board, covered), are_covered(before, after, squares)
  require has_no_repeats(squares), every square in squares { before.get(square) == true }
  claim are_squares_left(after, board, covered + squares)
}

proof fn clues_cover_their_squares(clues: [Clue], spot: Spot) {
  claim cut_under(clues).times_covering(spot) == region_of(clue_squares(clues)).spots.count_of(spot)

  if clues.size > 0 { clues_cover_their_squares(clues[..clues.size - 1], spot) }
}

proof fn open_squares_are_the_rest(
  is_open: Map<Square, Bool>,
  board: [Square],
  clues: [Clue],
  open: [Square],
) {
  require are_squares_left(is_open, board, clue_squares(clues))
  require open == board.filter(square => is_open.get(square) == true)
  claim has_no_repeats(open)
  claim every spot: Spot {
    region_of(board).spots.count_of(spot)
      == cut_under(clues).times_covering(spot) + region_of(open).spots.count_of(spot)
  } by {
    covered = clue_squares(clues)
    prove open == others_in(board, covered)
    lists.picked_and_others_are_whole(board, covered)
    geometry.same_squares_are_same_region(covered + open, board)
    prove region_of(covered + open).spots == region_of(covered).spots + region_of(open).spots
    clues_cover_their_squares(clues, spot)
  }
}
