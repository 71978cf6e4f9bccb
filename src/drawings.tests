// Shapes for the tests to share.
import ./geometry { Square }
import ./puzzle { Clue, Count, Piece, Puzzle }

// Reads a drawing that's on one line, with a slash after each row, such as "##/#.".
pub fn drawn(drawing: Str) -> List<Square> {
  var squares = List<Square>()
  for row, line in drawing.split('/').list() {
    for column, symbol in line.bytes {
      if symbol == '#' { squares.push(Square { row, column }) }
    }
  }

  squares
}

// Each pentomino's usual name, its drawing and its published number of orientations.
pub const pentominoes: List<(Text, Text, Int)> = [
  ("F", ".##/##./.#.", 8),
  ("I", "#####", 2),
  ("L", "####/#...", 8),
  ("N", "##../.###", 8),
  ("P", "###/##.", 8),
  ("T", "###/.#./.#.", 4),
  ("U", "#.#/###", 4),
  ("V", "#../#../###", 4),
  ("W", "#../##./.##", 4),
  ("X", ".#./###/.#.", 1),
  ("Y", "####/.#..", 8),
  ("Z", "##./.#./.##", 4),
]

// Makes a puzzle from a board, and each piece's drawing and count. The pieces are named A, B, C…
pub fn puzzle_of(board: Str, bag: [(Str, Count)]) -> Puzzle {
  var pieces = List<Piece>()
  for at, (drawing, count) in bag {
    pieces.push(Piece { name: "{Char(u8('A' + at))}", count, squares: drawn(drawing) })
  }

  Puzzle { board: drawn(board), pieces }
}

// A clue that wasn't read from any text, and so is on no line.
pub fn unnumbered_clue(name: Str, squares: [Square]) -> Clue {
  Clue { name, squares, line_number: 0 }
}

// Gives a puzzle clues, each from a piece's name and a drawing.
pub fn with_clues(puzzle: Puzzle, clues: [(Str, Str)]) -> Puzzle {
  Puzzle { ..puzzle, clues: clues.map(((name, drawing)) => unnumbered_clue(name, drawn(drawing))) }
}

pub fn pentomino_puzzle(board: Str) -> Puzzle {
  pieces =
    pentominoes.map(((name, drawing, _)) => Piece { name, count: 1, squares: drawn(drawing) })
  Puzzle { board: drawn(board), pieces }
}
