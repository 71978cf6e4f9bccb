// The checkerboard argument. Wherever a piece lies, it covers one of two numbers of dark squares,
// so the bag can only cover certain totals. The board's dark squares have to be one of them.
import ./geometry { Square }
import ./puzzle { Piece, Puzzle }
import ./regions { Pose }
import ./tilings { Layout, is_tiling }

part proofs/coloring

pub data Mismatch {
  dark: Int,
  light: Int,
  coverable: List<Int>,  // Every number of dark squares that the colors allow, in rising order.
}

// This takes time for each copy of a piece, so compare the areas first.
pub fn mismatch(rest: Puzzle) -> Mismatch? {
  claim every layout: Layout {
    if is_tiling(rest, layout.poses) { result is none }
  } by {
    tiling_covers_board_colors(rest, layout.poses)
  }

  dark = dark_count(rest.board)
  totals = coverable_totals(rest.pieces)
  if totals.has(dark) { return none }
  Mismatch { dark, light: rest.board.size - dark, coverable: totals.keys().sorted() }
}

// The square in row 0 and column 0 is dark.
fn dark_count(squares: [Square]) -> Int {
  claim result == dark_squares(squares)

  squares.count(square => square.row.floor_mod(2) == square.column.floor_mod(2))
}

fn coverable_totals(pieces: [Piece]) -> Set<Int> {
  claim every total: Int {
    if can_total(pieces, total) { result.has(total) }
  }

  var totals = Set.of([0])
  for at, piece in pieces {
    invariant every total: Int {
      if can_total(pieces[..at], total) { totals.has(total) }
    }

    totals = dark_totals_with(totals, piece)
  }

  totals
}

// Returns the totals that can be reached by adding all the copies of a piece to one of `totals`.
fn dark_totals_with(totals: Set<Int>, piece: Piece) -> Set<Int> {
  claim every total in totals {
    every swapped in 0..=piece.count { result.has(total + dark_under(piece, piece.count, swapped)) }
  }

  dark = dark_count(piece.squares)
  light = piece.squares.size - dark
  var sums = Set<Int>()
  for total in totals {
    // `swapped` is how many copies lie with their dark squares on the board's light ones.
    for swapped in 0..piece.count + 1 {
      sums.add(total + (piece.count - swapped) * dark + swapped * light)
    }
  }

  sums
}
