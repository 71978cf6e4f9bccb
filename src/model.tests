// A slow, plain solver that's written from the spec and calls none of the real one. It treats every
// copy of a piece as different, tries each everywhere, and only then merges equal results.
import ./geometry { Square }
import ./puzzle { Piece, Puzzle }

pub type Cell = (Int, Int)
pub type Region = List<Cell>    // These are sorted.
pub type Tiling = List<Region>  // So are these.

pub fn cells(squares: [Square]) -> List<Cell> { squares.map(square => (square.row, square.column)) }

pub fn squares_of(region: Region) -> List<Square> {
  region.map(((row, column)) => Square { row, column })
}

// Slides the board and its clues.
pub fn slid(take puzzle: Puzzle, rows: Int, columns: Int) -> Puzzle {
  for edit square in puzzle.board { square = square.shifted(rows, columns) }
  for edit clue in puzzle.clues {
    for edit square in clue.squares { square = square.shifted(rows, columns) }
  }

  puzzle
}

pub fn without_border(puzzle: Puzzle) -> Puzzle {
  top = puzzle.board.map(square => square.row).min() else 0
  left = puzzle.board.map(square => square.column).min() else 0
  slid(puzzle, -top, -left)
}

pub fn are_neighbors(a: Cell, b: Cell) -> Bool { (a.0 - b.0).abs() + (a.1 - b.1).abs() == 1 }

pub fn all_tilings(puzzle: Puzzle) -> Set<Tiling> {
  board = Set.of(cells(puzzle.board))
  var partial = Set<Tiling>()
  partial.add([])
  for piece in puzzle.pieces {
    regions = regions_for(cells(piece.squares), board)
    for _ in 0..piece.count {
      var longer = Set<Tiling>()
      for tiling in partial {
        for region in regions {
          overlaps = tiling.any(other => other.any(cell => region.has(cell)))
          if not overlaps { longer.add((tiling + [region]).sorted()) }
        }
      }

      partial = longer
    }
  }

  partial.retain(tiling => tiling.sum(region => region.size) == board.size)
  partial.retain(tiling => has_regions(tiling, clue_regions(puzzle)))
  partial
}

pub fn clue_regions(puzzle: Puzzle) -> List<Region> {
  puzzle.clues.map(clue => cells(clue.squares))
}

// The name of each copy that has this region's shape and isn't a clue, in the bag's order.
pub fn names_left(puzzle: Puzzle, region: Region) -> List<Text> {
  var names = List<Text>()
  for piece in puzzle.pieces {
    if shape_of(cells(piece.squares)) == shape_of(region) {
      names.grow_by(copies_left(puzzle, piece), piece.name)
    }
  }

  names
}

fn copies_left(puzzle: Puzzle, piece: Piece) -> Int {
  piece.count - puzzle.clues.count(clue => clue.name == piece.name)
}

pub fn has_regions(tiling: Tiling, regions: [Region]) -> Bool {
  regions.all(region => tiling.has(region))
}

// Finds the same tilings, on boards that are too large for `all_tilings`. It always fills the first
// open square, with any shape that the bag still has.
pub fn tilings_in_order(puzzle: Puzzle) -> List<Tiling> {
  board = cells(puzzle.board)
  var bag = Map<Region, Int>()
  for piece in puzzle.pieces {
    bag.get_or_insert(shape_of(cells(piece.squares)), 0) += piece.count
  }

  var starting_at = Map<Cell, List<(Size, Region)>>()
  for at, shape in bag.keys() {
    for region in regions_for(shape, Set.of(board)) {
      starting_at.get_or_insert(region[0], []).push((at, region))
    }
  }

  ways_to_fill(board.sorted(), bag.values(), starting_at)
    .filter(tiling => has_regions(tiling, clue_regions(puzzle)))
}

fn ways_to_fill(
  open: Region,
  copies: [Int],
  starting_at: Map<Cell, List<(Size, Region)>>,
) -> List<Tiling> {
  first = open.first() else return if copies.sum() == 0 { [[]] } else { [] }
  options = starting_at.get(first) else return []
  var tilings = List<Tiling>()
  for (shape, region) in options {
    if copies[shape] == 0 or not region.all(cell => open.has(cell)) { continue }
    var left = copy copies
    left[shape] -= 1
    for rest in ways_to_fill(open.filter(cell => not region.has(cell)), left, starting_at) {
      tilings.push([region] + rest)
    }
  }

  tilings
}

// This is the same for a region however it's turned, flipped or slid.
pub fn shape_of(region: Region) -> Region { views([region]).sorted()[0][0] }

pub fn regions_for(piece: Region, board: Set<Cell>) -> Set<Region> {
  var regions = Set<Region>()
  for view in views([piece]) {
    for (down, right) in bounding_box(board) {
      region = view[0].map(((row, column)) => (row + down, column + right))
      if region.all(cell => board.has(cell)) { regions.add(region) }
    }
  }

  regions
}

fn bounding_box(board: Set<Cell>) -> List<Cell> {
  var cells = List<Cell>()
  for row in 0..=(board.map(cell => cell.0).max() else 0) {
    for column in 0..=(board.map(cell => cell.1).max() else 0) { cells.push((row, column)) }
  }

  cells
}

// A tiling seen from four sides, and each of those in a mirror.
pub fn views(tiling: Tiling) -> List<Tiling> {
  var seen = List<Tiling>(), current = tiling
  for _ in 0..4 {
    current = current.map(region => region.map(((row, column)) => (column, -row)))
    seen.push(tidied(current))
    seen.push(tidied(current.map(region => region.map(((row, column)) => (row, -column)))))
  }

  seen
}

pub fn tidied(tiling: Tiling) -> Tiling {
  top = tiling.flatten().map(cell => cell.0).min() else 0
  left = tiling.flatten().map(cell => cell.1).min() else 0
  tiling.map(region => region.map(((row, column)) => (row - top, column - left)).sorted()).sorted()
}

// This is the same for two tilings if they count as one. It lists each clue twice, so that a view
// only matches if it has clues where the other does.
pub fn likeness(tiling: Tiling, puzzle: Puzzle) -> Tiling {
  views(tiling + clue_regions(puzzle)).sorted()[0]
}

pub fn count_distinct(tilings: [Tiling], puzzle: Puzzle) -> Int {
  Set.of(tilings.map(tiling => likeness(tiling, puzzle))).size
}

pub fn common_regions(tilings: [Tiling]) -> List<Region> {
  first = tilings.first() else return []
  first.filter(region => tilings.all(tiling => tiling.has(region)))
}

// The added clues are sorted, and the solution has the puzzle's own clues too.
pub data Card { added: List<Region>, solution: Tiling }

// All of a puzzle's cards in order, given all its tilings.
pub fn cards(puzzle: Puzzle, tilings: [Tiling]) -> List<Card> {
  var found = List<Card>(), singled_out = Set<Tiling>(), size = 0
  while singled_out.size < tilings.size {
    var solutions_with = Map<List<Region>, List<Size>>()
    for at, tiling in tilings {
      open = tiling.filter(region => not clue_regions(puzzle).has(region))
      for added in subsets_of(open, size) { solutions_with.get_or_insert(added, []).push(at) }
    }

    for added, solutions in solutions_with {
      [only] = solutions else continue
      found.push(Card { added, solution: tilings[only] })
      singled_out.add(tilings[only])
    }

    size += 1
  }

  likenesses = Map.of(tilings, tiling => (tiling, likeness(tiling, puzzle)))
  var seen = Set<Tiling>(), kept = List<Card>()
  for card in found.sorted_by(card => (card.added.size, card.added[..])) {
    if seen.add(likenesses[card.solution]) { kept.push(card) }
  }

  kept
}

fn subsets_of(regions: [Region], size: Int) -> List<List<Region>> {
  if size == 0 { return [[]] }
  first = regions.first() else return []
  subsets_of(regions[1..], size - 1).map(others => [first] + others)
    + subsets_of(regions[1..], size)
}

// The first simple argument that rules a puzzle out, in the words that the command uses.
pub fn simple_reason(puzzle: Puzzle) -> Text? {
  board = cells(puzzle.board)
  area = puzzle.pieces.sum(piece => piece.count * piece.squares.size)
  if area != board.size {
    return "the board has {board.size.with_noun("square", "squares")}, but the pieces have {area}."
  }

  under_clues = clue_regions(puzzle).flatten()
  open = board.filter(cell => not under_clues.has(cell))
  if coloring_reason(puzzle, open) is some(reason) { return reason }

  (where_to, remaining) = if puzzle.clues.is_empty() {
    ("the board", "")
  } else {
    ("the open squares", "remaining ")
  }

  var reached = Set<Cell>()
  for piece in puzzle.pieces.filter(piece => copies_left(puzzle, piece) > 0) {
    regions = regions_for(cells(piece.squares), Set.of(open))
    if regions.is_empty() {
      return "piece {piece.name} doesn't fit anywhere on {where_to}."
    }

    for region in regions { reached.extend(region) }
  }

  if open.first_where(cell => not reached.has(cell)) is some((row, column)) {
    return "no {remaining}piece can cover the square in row {row + 1}, column {column + 1}."
  }

  part = try parts_at_fault(puzzle).first()
  (row, column) = part[0]
  "the separate part at row {row + 1}, column {column + 1} has {part.size} squares, but no choice "
    + "of the {remaining}pieces adds up to that."
}

// The parts that no choice of the remaining pieces adds up to, smallest first and then in reading
// order.
pub fn parts_at_fault(puzzle: Puzzle) -> List<Region> {
  var totals = Set.of([0])
  for piece in puzzle.pieces {
    for _ in 0..copies_left(puzzle, piece) {
      totals.extend(totals.map(total => total + piece.squares.size))
    }
  }

  under_clues = clue_regions(puzzle).flatten()
  parts_of(cells(puzzle.board).filter(cell => not under_clues.has(cell)))
    .filter(part => not totals.has(part.size))
    .sorted_by(part => (part.size, part[0]))
}

// Each cell joins up all the groups that it touches.
pub fn parts_of(open: Region) -> List<Region> {
  var groups = List<Region>()
  for cell in open {
    touched = groups.filter(group => group.any(other => are_neighbors(cell, other)))
    groups.retain(group => not touched.has(group))
    groups.push((touched.flatten() + [cell]).sorted())
  }

  groups.sorted()
}

fn coloring_reason(puzzle: Puzzle, open: Region) -> Text? {
  var totals = Set.of([0])
  for piece in puzzle.pieces {
    on_dark = dark_cells(cells(piece.squares))
    on_light = piece.squares.size - on_dark
    for _ in 0..copies_left(puzzle, piece) {
      totals = Set.of(totals.map(total => total + on_dark) + totals.map(total => total + on_light))
    }
  }

  dark = dark_cells(open)
  if totals.has(dark) { return none }

  var bounds = List<Text>()
  if totals.keys().filter(total => total < dark).max() is some(most) {
    bounds.push("at most {most}")
  }

  if totals.keys().filter(total => total > dark).min() is some(least) {
    bounds.push("at least {least}")
  }

  which = if puzzle.clues.is_empty() { "board's" } else { "open" }
  "colored like a checkerboard, the {which} squares are {dark} dark and {open.size - dark} "
    + "light.\nHowever the pieces lie, the dark squares under them come to {bounds.join(" or ")}."
}

fn dark_cells(region: Region) -> Int { region.count(((row, column)) => (row + column) % 2 == 0) }
