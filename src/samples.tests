// Draws random puzzles for the tests.
import random
import ./drawings { drawn, puzzle_of, unnumbered_clue }
import ./geometry { Square }
import ./model { Cell, Region, squares_of }
import ./puzzle { Count, Piece, Puzzle }

// Some shapes are here twice, turned or flipped, so that identical pieces get different names.
const shapes: List<Text> = [
  "#", "##", "#/#", "###", "##/#", ".#/##", "##/##", "###/.#.", "###/#", "###/..#", ".##/##",
  "#.#/###", "###/##",
]

// The board is a small rectangle that may have gaps, and the bag nearly always has the same area.
pub fn small_puzzle(edit rng: random.Rng) -> Puzzle {
  (rows, columns) = [(1, 6), (2, 4), (5, 2), (3, 3), (3, 4), (4, 3)][rng.below(6)]
  gap_chance = [0.0, 0.1, 0.3][rng.below(3)]
  var board = ""
  for _ in 0..rows {
    for _ in 0..columns {
      board.add(if rng.chance(gap_chance) { "." } else { "#" })
    }

    board.add("/")
  }

  if not board.has('#') { board = "#" }
  var bag = List<(Str, Count)>(), room = board.count("#") + Int(rng.chance(0.05))
  while room > 0 {
    shape = shapes[rng.below(shapes.size)][..]
    count = 1 + rng.below(3)
    if shape.count("#") * count > room { continue }
    bag.push((shape, count))
    room -= shape.count("#") * count
  }

  Puzzle { ..puzzle_of(board, bag), board: geometry.in_corner(drawn(board)) }
}

// The board is up to 6 by 6, and is often symmetric. The bag is made by cutting it up, so there's a
// solution, unless one piece is then changed for another of its size.
pub fn large_puzzle(edit rng: random.Rng) -> Puzzle {
  board = symmetric_board(edit rng)
  var regions = cut_up(board, edit rng)
  if rng.chance(0.3) {
    size = regions[0].size
    others = shapes.filter(shape => shape.count("#") == size)
    regions[0] = model.cells(drawn(others[rng.below(others.size)]))
  }

  // Identical pieces sometimes share a heading, and are sometimes drawn apart, each its own way.
  var pieces = List<Piece>()
  for region in regions {
    views = model.views([region]).map(view => squares_of(view[0]))
    if pieces.find_where(piece => views.has(piece.squares)) is some(at) and rng.chance(0.5) {
      pieces[at].count += 1
    } else {
      name = "{Char(u8('A' + pieces.size))}".repeat(if rng.chance(0.1) { 3 } else { 1 })
      pieces.push(Piece { name, count: 1, squares: views[rng.below(8)] })
    }
  }

  Puzzle { board: squares_of(model.views([board])[rng.below(8)][0]), pieces }
}

// The board is a ragged one, and the bag has a few larger pieces of the same area. So it's common
// for a piece to fit nowhere, or for a square to be out of reach.
pub fn ragged_puzzle(edit rng: random.Rng) -> Puzzle {
  larger = shapes.filter(shape => shape.count("#") >= 3)
  var bag = List<(Str, Count)>()
  for _ in 0..=rng.below(2) {
    bag.push((larger[rng.below(larger.size)][..], 1 + rng.below(2)))
  }

  var board = drawn("#####/".repeat(5))
  rng.shuffle(edit board)
  board.truncate(bag.sum(((shape, count)) => shape.count("#") * count))
  Puzzle { ..puzzle_of("", bag), board: geometry.in_corner(board.sorted()) }
}

// The board is 6 by 6, less a row and a column that may have doors in them, and a few more squares.
// The bag has small pieces of the same area. So it's common for a part to have the wrong size.
pub fn walled_puzzle(edit rng: random.Rng) -> Puzzle {
  var bag = List<(Str, Count)>(), area = 0
  smaller = shapes.filter(shape => 2 <= shape.count("#") <= 4)
  while area < 22 {
    (shape, count) = (smaller[rng.below(smaller.size)][..], 1 + rng.below(5))
    if area + shape.count("#") * count > 24 { continue }
    bag.push((shape, count))
    area += shape.count("#") * count
  }

  (wall_row, wall_column) = (2 + rng.below(2), 2 + rng.below(2))
  var board = drawn("######/".repeat(6)).filter(square => {
    (square.row != wall_row and square.column != wall_column) or rng.chance(0.15)
  })

  while board.size > area { board.remove(rng.below(board.size)) }
  Puzzle { ..puzzle_of("", bag), board: geometry.in_corner(board) }
}

// A small, a large or a ragged puzzle.
pub fn any_puzzle(edit rng: random.Rng) -> Puzzle {
  match rng.below(3) {
    0 => small_puzzle(edit rng)
    1 => large_puzzle(edit rng)
    else => ragged_puzzle(edit rng)
  }
}

// Adds some clues. With this chance they're from one solution, and otherwise lie wherever they fit.
pub fn with_random_clues(
  take puzzle: Puzzle,
  edit rng: random.Rng,
  fair_chance: F64 = 0.7,
) -> Puzzle {
  board = Set.of(model.cells(puzzle.board))
  var regions =
    puzzle.pieces.flat_map(piece => model.regions_for(model.cells(piece.squares), board).keys())
  if rng.chance(fair_chance) and rng.choice(model.tilings_in_order(puzzle)) is some(tiling) {
    regions = tiling
  }

  rng.shuffle(edit regions)
  wanted = [1, 1, 1, 2, 2, 3, board.size][rng.below(7)]
  for region in regions {
    is_open = not model.clue_regions(puzzle).flatten().any(cell => region.has(cell))
    name = rng.choice(model.names_left(puzzle, region)) else continue
    if is_open and puzzle.clues.size < wanted {
      puzzle.clues.push(unnumbered_clue(name, squares_of(region)))
    }
  }

  puzzle
}

// Leaves up to two rows of gaps above each drawing, and up to two columns to its left. The
// clues get the board's border.
pub fn with_borders(take puzzle: Puzzle, edit rng: random.Rng) -> Puzzle {
  puzzle = model.slid(puzzle, rng.below(3), rng.below(3))
  for edit piece in puzzle.pieces { add_border(edit piece.squares, edit rng) }
  puzzle
}

fn add_border(edit squares: [Square], edit rng: random.Rng) {
  (rows, columns) = (rng.below(3), rng.below(3))
  for edit square in squares { square = square.shifted(rows, columns) }
}

// Writes a puzzle as a person would, with the board and the clues among the pieces and each drawing
// indented.
pub fn text_of(puzzle: Puzzle, edit rng: random.Rng) -> Text {
  var sections = List<Text>()
  for piece in puzzle.pieces {
    count = if piece.count == 1 and rng.chance(0.5) { "" } else { " x{piece.count}" }
    sections.push("piece {piece.name}{count}\n{drawing_of(piece.squares, rng.below(3), edit rng)}")
  }

  indent = rng.below(3)
  for clue in puzzle.clues {
    drawing = drawing_of(clue.squares, indent, edit rng)
    sections.insert(rng.below(sections.size + 1), "clue {clue.name}\n{drawing}")
  }

  sections.insert(
    rng.below(sections.size + 1),
    "board\n{drawing_of(puzzle.board, indent, edit rng)}",
  )
  sections.join(if rng.chance(0.5) { "\n" } else { "" })
}

// Draws from row 0 and column 0, and may go on past the squares. A gap is a dot or a space, but
// there's a # or a dot in every row, and in column 0.
fn drawing_of(squares: [Square], indent: Int, edit rng: random.Rng) -> Text {
  rows = (squares.map(square => square.row + 1).max() else 1) + rng.below(2)
  columns = (squares.map(square => square.column + 1).max() else 1) + rng.below(2)
  leftmost_row = rng.below(rows)
  dot_chance = [0.0, 0.5, 1.0][rng.below(3)]

  var drawing = ""
  for row in 0..rows {
    drawing.add(" ".repeat(indent))
    marked_column = if row == leftmost_row { 0 } else { rng.below(columns) }
    for column in 0..columns {
      gap = if column == marked_column or rng.chance(dot_chance) { "." } else { " " }
      drawing.add(if squares.has(Square { row, column }) { "#" } else { gap })
    }

    drawing.add("\n")
  }

  drawing
}

// Makes holes in a rectangle, in a pattern that's kept by up to two of its turns and flips.
fn symmetric_board(edit rng: random.Rng) -> Region {
  (rows, columns, most) = [(4, 4, 16), (4, 4, 14), (5, 5, 21), (6, 6, 24), (4, 5, 18)][rng.below(5)]
  turns = [rng.below(8), if rng.chance(0.5) { rng.below(8) } else { 0 }]
  var board = model.cells(drawn("{"#".repeat(columns)}/".repeat(rows)))
  while board.size > most {
    var holes: List<Cell> = [board[rng.below(board.size)]]
    while holes.pop() is some((row, column)) {
      at = board.find((row, column)) else continue
      board.remove(at)
      for turn in turns {
        (down, across) = if turn >= 4 and rows == columns { (column, row) } else { (row, column) }
        holes.push(
          (
            if turn % 4 >= 2 { rows - 1 - down } else { down },
            if turn % 2 == 1 { columns - 1 - across } else { across },
          )
        )
      }
    }
  }

  board
}

fn cut_up(board: Region, edit rng: random.Rng) -> List<Region> {
  (least, most) = [(3, 3), (4, 4), (4, 4), (3, 5), (5, 5)][rng.below(5)]
  var left = copy board, regions = List<Region>()
  while left.pop() is some(start) {
    var region: Region = [start]
    for _ in 1..least + rng.below(most - least + 1) {
      beside = left.filter(cell => region.any(other => model.are_neighbors(cell, other)))
      next = rng.choice(beside) else break
      region.push(next)
      left.retain(cell => cell != next)
    }

    regions.push(region)
  }

  regions
}
