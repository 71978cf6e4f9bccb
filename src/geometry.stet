// Squares on a grid, and the ways to turn and flip a set of them.

// Rows count down from the top, and columns from the left. Squares sort in reading order.
pub data Square { row: Int, column: Int }

pub Square is Ordered

// One of the eight ways to turn or flip a drawing. Rows and columns are swapped first.
pub data Turn { swaps_axes: Bool, flips_rows: Bool, flips_columns: Bool }

// The first one leaves a drawing as it is.
pub const all_turns: List<Turn> = List.filled_by(8, bits => Turn {
  swaps_axes: (bits & 4) != 0,
  flips_rows: (bits & 2) != 0,
  flips_columns: (bits & 1) != 0,
})

pub fn Square.shifted(self, rows: Int, columns: Int) -> Square {
  Square { row: @row + rows, column: @column + columns }
}

fn Square.turned(self, turn: Turn) -> Square {
  (row, column) = if turn.swaps_axes { (@column, @row) } else { (@row, @column) }
  Square {
    row: if turn.flips_rows { -row } else { row },
    column: if turn.flips_columns { -column } else { column },
  }
}

// Slides the squares until the topmost is in row 0 and the leftmost is in column 0.
pub fn in_corner(squares: [Square]) -> List<Square> {
  top = squares.map(square => square.row).min() else return []
  left = squares.map(square => square.column).min() else return []
  squares.map(square => square.shifted(-top, -left))
}

// Returns where each square ends up when the drawing is turned and then slid into the corner.
pub fn turned(squares: [Square], turn: Turn) -> List<Square> {
  in_corner(squares.map(square => square.turned(turn)))
}

// Returns the distinct ways that a piece can lie, each in the corner and in reading order. They're
// sorted, so two pieces have the same shape exactly when they get equal lists.
pub fn orientations(squares: [Square]) -> List<List<Square>> {
  var shapes = all_turns.map(turn => turned(squares, turn).sorted())
  shapes.sort()
  shapes.dedup()
  shapes
}

// Maps each square to its position in the list.
pub fn indexes(squares: [Square]) -> Map<Square, Size> {
  var positions = Map<Square, Size>()
  for at, square in squares { positions[square] = at }
  positions
}

// Says whether the squares hold together edge to edge. Touching at a corner isn't enough.
pub fn is_joined(squares: [Square]) -> Bool {
  first = squares.first() else return true
  var unreached = Set.of(squares), frontier: List<Square> = [first]
  _ = unreached.swap_remove(first)
  while frontier.pop() is some(square) {
    for (rows, columns) in [(-1, 0), (1, 0), (0, -1), (0, 1)] {
      neighbor = square.shifted(rows, columns)
      if unreached.swap_remove(neighbor) { frontier.push(neighbor) }
    }
  }

  unreached.is_empty()
}
