// Sets of squares on an endless grid, and what it is for two of them to have one shape. Only claims
// use this module, and it calls none of the solver's code.
import ./geometry { Square, Turn }
import ./lists { has_no_repeats }

part proofs/regions

pub spec data Spot { row: Int, column: Int }

// Where something lies: it's turned or flipped, and then slid by some rows and columns.
pub spec data Pose { turn: Turn, rows: Int, columns: Int }

pub spec data Region { spots: List<Spot> }

pub const no_turn = Turn { swaps_axes: false, flips_rows: false, flips_columns: false }

pub spec fn spot_of(square: Square) -> Spot { Spot { row: square.row, column: square.column } }

pub spec fn Spot.moved(self, pose: Pose) -> Spot {
  down = if pose.turn.swaps_axes { @column } else { @row }
  across = if pose.turn.swaps_axes { @row } else { @column }
  Spot {
    row: pose.rows + (if pose.turn.flips_rows { -down } else { down }),
    column: pose.columns + (if pose.turn.flips_columns { -across } else { across }),
  }
}

pub spec fn landing(square: Square, pose: Pose) -> Spot { spot_of(square).moved(pose) }

pub spec fn region_of(squares: [Square]) -> Region {
  Region { spots: squares.map(square => spot_of(square)) }
}

pub spec fn Region.moved(self, pose: Pose) -> Region {
  Region { spots: @spots.map(spot => spot.moved(pose)) }
}

// The order of the spots doesn't matter.
pub spec fn Region.is_same(self, other: Region) -> Bool { is_permutation(@spots, other.spots) }

pub spec fn Region.is_kept_by(self, pose: Pose) -> Bool { @moved(pose).is_same(self) }

pub spec fn Region.is_inside(self, other: Region) -> Bool {
  every spot in @spots { other.spots.has(spot) }
}

pub spec fn Region.has_shape_of(self, other: Region) -> Bool {
  opaque
  any pose: Pose { other.moved(pose).is_same(self) }
}

pub spec fn Region.is_slid_from(self, other: Region) -> Bool {
  opaque
  any pose: Pose { pose.turn == no_turn and other.moved(pose).is_same(self) }
}

pub spec fn Spot.touches(self, other: Spot) -> Bool {
  (@row - other.row).abs() + (@column - other.column).abs() == 1
}

// Its spots hold together edge to edge.
pub spec fn Region.is_joined(self) -> Bool {
  opaque
  any chain: Region {
    chain.is_chain() and chain.is_inside(self) and @is_inside(chain)
  }
}

// Each spot after the first touches an earlier one.
pub spec fn Region.is_chain(self) -> Bool {
  every at in 1..@spots.size {
    any earlier in 0..at { @spots[earlier].touches(@spots[at]) }
  }
}

// It touches none of the rest of the board.
pub spec fn Region.is_cut_off_on(self, board: Region) -> Bool {
  every spot in @spots {
    every other in board.spots {
      if spot.touches(other) { @spots.has(other) }
    }
  }
}

// It's a whole group of the board's spots that are joined edge to edge.
pub spec fn Region.is_part_of(self, board: Region) -> Bool {
  opaque
  has_no_repeats(@spots) and @is_inside(board) and @is_joined() and @is_cut_off_on(board)
}

// Its topmost spot is in row 0, and its leftmost is in column 0.
pub spec fn Region.is_in_corner(self) -> Bool {
  (every spot in @spots { spot.row >= 0 and spot.column >= 0 })
    and (any spot in @spots { spot.row == 0 })
    and any spot in @spots { spot.column == 0 }
}

// The pose that turns a region, and then slides it into the corner.
pub spec fn Region.corner_pose(self, turn: Turn) -> Pose {
  opaque

  claim result.turn == turn

  spots = @moved(Pose { turn, rows: 0, columns: 0 }).spots
  Pose {
    turn,
    rows: -least(spots.map(spot => spot.row)),
    columns: -least(spots.map(spot => spot.column)),
  }
}

// The pose that turns a region, and leaves its top and its left side where they were.
pub spec fn Region.pose_in_place(self, turn: Turn) -> Pose {
  claim result.turn == turn

  @corner_pose(turn).then(@corner_pose(no_turn).undone())
}

spec fn least(numbers: [Int]) -> Int {
  claim every number in numbers { result <= number }
  claim numbers.is_empty() or numbers.has(result)

  last = numbers.last() else return 0
  if numbers.size == 1 { last } else { min(least(numbers[..numbers.size - 1]), last) }
}
