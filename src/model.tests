// A slow, plain solver that's written from the spec and calls none of the real one. It treats every
// copy of a piece as different, tries each everywhere, and only then merges equal results.
import ./puzzle { Puzzle }

pub type Cell = (Int, Int)
pub type Region = List<Cell>    // These are sorted.
pub type Tiling = List<Region>  // So are these.

pub fn all_tilings(puzzle: Puzzle) -> Set<Tiling> {
  board = Set.of(puzzle.board.map(square => (square.row, square.column)))
  var partial = Set<Tiling>()
  partial.add([])
  for piece in puzzle.pieces {
    regions = regions_for(piece.squares.map(square => (square.row, square.column)), board)
    for _ in 0..piece.count {
      var longer = Set<Tiling>()
      for tiling in partial {
        for region in regions {
          overlaps = tiling.any(other => other.any(cell => region.has(cell)))
          if not overlaps { longer.add((tiling + [region]).sorted()) }
        }
      }

      partial = longer
    }
  }

  partial.retain(tiling => tiling.sum(region => region.size) == board.size)
  partial
}

fn regions_for(piece: Region, board: Set<Cell>) -> Set<Region> {
  var regions = Set<Region>()
  for view in views([piece]) {
    for (down, right) in bounding_box(board) {
      region = view[0].map(((row, column)) => (row + down, column + right))
      if region.all(cell => board.has(cell)) { regions.add(region) }
    }
  }

  regions
}

fn bounding_box(board: Set<Cell>) -> List<Cell> {
  var cells = List<Cell>()
  for row in 0..=(board.map(cell => cell.0).max() else 0) {
    for column in 0..=(board.map(cell => cell.1).max() else 0) { cells.push((row, column)) }
  }

  cells
}

// A tiling seen from four sides, and each of those in a mirror.
pub fn views(tiling: Tiling) -> List<Tiling> {
  var seen = List<Tiling>(), current = tiling
  for _ in 0..4 {
    current = current.map(region => region.map(((row, column)) => (column, -row)))
    seen.push(tidied(current))
    seen.push(tidied(current.map(region => region.map(((row, column)) => (row, -column)))))
  }

  seen
}

fn tidied(tiling: Tiling) -> Tiling {
  top = tiling.flatten().map(cell => cell.0).min() else 0
  left = tiling.flatten().map(cell => cell.1).min() else 0
  tiling.map(region => region.map(((row, column)) => (row - top, column - left)).sorted()).sorted()
}

pub fn count_distinct(tilings: [Tiling]) -> Int {
  Set.of(tilings.map(tiling => views(tiling).sorted()[0])).size
}

pub fn common_regions(tilings: [Tiling]) -> List<Region> {
  first = tilings.first() else return []
  first.filter(region => tilings.all(tiling => tiling.has(region)))
}
