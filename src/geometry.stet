// Squares on a grid, and the ways to turn and flip a set of them.
import ./regions { Pose, Region, no_turn, region_of }

part proofs/geometry

// Rows count down from the top, and columns from the left. Squares sort in reading order.
pub data Square { row: Int, column: Int }

pub Square is Ordered

// One of the eight ways to turn or flip a drawing. Rows and columns are swapped first.
pub data Turn { swaps_axes: Bool, flips_rows: Bool, flips_columns: Bool }

// A turn or a flip, and then a slide.
pub data Move { turn: Turn, rows: Int, columns: Int }

pub spec fn Move.pose(self) -> Pose { Pose { turn: @turn, rows: @rows, columns: @columns } }

// The first one leaves a drawing as it is.
pub const all_turns: List<Turn> = List.filled_by(8, bits => Turn {
  swaps_axes: (bits & 4) != 0,
  flips_rows: (bits & 2) != 0,
  flips_columns: (bits & 1) != 0,
})

pub fn Square.shifted(self, rows: Int, columns: Int) -> Square {
  Square { row: @row + rows, column: @column + columns }
}

fn Square.turned(self, turn: Turn) -> Square {
  (row, column) = if turn.swaps_axes { (@column, @row) } else { (@row, @column) }
  Square {
    row: if turn.flips_rows { -row } else { row },
    column: if turn.flips_columns { -column } else { column },
  }
}

pub fn Square.moved(self, move: Move) -> Square {
  claim regions.spot_of(result) == regions.landing(self, move.pose())

  @turned(move.turn).shifted(move.rows, move.columns)
}

// The move that turns a drawing, and leaves its top and its left side where they were.
pub fn move_in_place(squares: [Square], turn: Turn) -> Move {
  claim result.pose() == region_of(squares).pose_in_place(turn)

  (from, to) = (corner(squares.map(square => square.turned(turn))), corner(squares))
  Move { turn, rows: to.row - from.row, columns: to.column - from.column }
}

// Where the topmost square's row meets the leftmost one's column.
pub fn corner(squares: [Square]) -> Square {
  Square {
    row: squares.map(square => square.row).min() else 0,
    column: squares.map(square => square.column).min() else 0,
  }
}

// Where the lowest square's row meets the rightmost one's column.
pub fn far_corner(squares: [Square]) -> Square {
  Square {
    row: squares.map(square => square.row).max() else 0,
    column: squares.map(square => square.column).max() else 0,
  }
}

// Slides the squares until the topmost is in row 0 and the leftmost is in column 0.
pub fn in_corner(squares: [Square]) -> List<Square> {
  spec region = region_of(squares)
  claim region_of(result) == region.moved(region.corner_pose(no_turn))

  first = corner(squares)
  squares.map(square => square.shifted(-first.row, -first.column))
}

// Returns where each square ends up when the drawing is turned and then slid into the corner.
pub fn turned(squares: [Square], turn: Turn) -> List<Square> {
  spec region = region_of(squares)
  claim region_of(result) == region.moved(region.corner_pose(turn))

  in_place = squares.map(square => square.turned(turn))
  proof turning_then_sliding(region, turn, region_of(in_place))
  in_corner(in_place)
}

// Returns the distinct ways that a piece can lie, each in the corner and in reading order. They're
// sorted, so two pieces have the same shape exactly when they get equal lists.
pub fn orientations(squares: [Square]) -> List<List<Square>> {
  claim if squares.size > 0 { are_orientations(result, region_of(squares)) }

  shapes = all_turns.map(turn => turned(squares, turn).sorted())
  spec views = shapes
  prove every at, turn in all_turns { is_view(views[at], region_of(squares), turn) } by {
    sorting_gives_view(region_of(squares), turn, turned(squares, turn), views[at])
  }

  distinct = sorted_without_repeats(shapes)
  proof if squares.size > 0 { views_are_orientations(region_of(squares), views, distinct) }
  distinct
}

fn sorted_without_repeats(take shapes: List<List<Square>>) -> List<List<Square>> {
  claim result.strictly_sorted((a, b) => a < b)
  claim (every shape in result { shapes.has(shape) })
    and every shape in shapes { result.has(shape) }

  shapes.sort()
  spec in_order = shapes
  prove in_order.sorted((a, b) => a < b)
  shapes.dedup()
  proof dedup_leaves_no_repeats(in_order, shapes)
  shapes
}

// The shapes are sorted, and they're the piece's eight views without any repeats.
pub spec fn are_orientations(shapes: [List<Square>], piece: Region) -> Bool {
  opaque
  piece.spots.size > 0
    and shapes.strictly_sorted((a, b) => a < b)
    and (every shape in shapes {
      any turn: Turn { is_view(shape, piece, turn) }
    })
    and every turn: Turn {
      any shape in shapes { is_view(shape, piece, turn) }
    }
}

// The shape is the piece after this turn, in the corner and in reading order.
pub spec fn is_view(shape: [Square], piece: Region, turn: Turn) -> Bool {
  opaque
  shape.sorted((a, b) => a < b) and piece.moved(piece.corner_pose(turn)).is_same(region_of(shape))
}

// Maps each square to its position in the list.
pub fn indexes(squares: [Square]) -> Map<Square, Size> {
  claim are_indexes(result, squares)

  var positions = Map<Square, Size>()
  for at, square in squares { positions[square] = at }
  positions
}

pub spec fn are_indexes(positions: Map<Square, Size>, squares: [Square]) -> Bool {
  (every square in squares { positions.has(square) })
    and every square, at in positions { squares.get(at) == square }
}
