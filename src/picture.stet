// Draws a board with pieces on it. Each piece has an outline, so that copies can be told apart.
import ./geometry { Square }
import ./puzzle { Placed }

// A piece is its position among those that are drawn.
type Content = off_board | open | piece(Size)

// Its rows and columns count from `corner`, which leaves a border of gaps out.
type Canvas { contents: Map<Square, Content>, corner: Square, names: List<Text>, cell_width: Size }

pub fn draw(board: [Square], pieces: [Placed]) -> Text {
  canvas = Canvas(board, pieces)
  last = geometry.far_corner(board)
  (rows, columns) = (last.row - canvas.corner.row + 1, last.column - canvas.corner.column + 1)

  var picture = ""
  for row in 0..=rows {
    picture.add("{canvas.line_above(row, columns).trim_end()}\n")
    if row < rows {
      picture.add("{canvas.line_through(row, columns).trim_end()}\n")
    }
  }

  picture
}

fn Canvas.new(board: [Square], pieces: [Placed]) -> Canvas {
  var contents = Map.of(board, square => (square, Content.open))
  for at, piece in pieces {
    for square in piece.squares { contents[square] = :piece(at) }
  }

  names = pieces.map(piece => piece.name)
  longest_name = names.map(name => name.size).max() else 1
  Canvas { contents, corner: geometry.corner(board), names, cell_width: longest_name + 2 }
}

fn Canvas.content(self, row: Int, column: Int) -> Content {
  @contents.get(@corner.shifted(row, column)) else :off_board
}

fn Canvas.has_wall_above(self, row: Int, column: Int) -> Bool {
  @content(row - 1, column) != @content(row, column)
}

fn Canvas.has_wall_left(self, row: Int, column: Int) -> Bool {
  @content(row, column - 1) != @content(row, column)
}

fn Canvas.line_above(self, row: Int, columns: Int) -> Text {
  var line = ""
  for column in 0..=columns {
    (up, down) = (@has_wall_left(row - 1, column), @has_wall_left(row, column))
    (left, right) = (@has_wall_above(row, column - 1), @has_wall_above(row, column))
    line.add(junction(up, down, left, right))
    line.add((if right { "─" } else { " " }).repeat(@cell_width))
  }

  line
}

fn Canvas.line_through(self, row: Int, columns: Int) -> Text {
  var line = ""
  for column in 0..=columns {
    label = match @content(row, column) {
      :off_board => ""
      :open => "."
      :piece(at) => @names[at]
    }

    line.add(if @has_wall_left(row, column) { "│" } else { " " })
    line.add(" {label}".pad_end(@cell_width))
  }

  line
}

// A wall never ends at a corner by itself, so the last row only gets corners that have none.
table junction(up: Bool, down: Bool, left: Bool, right: Bool) -> Str {
  true  | true  | true  | true  => "┼"
  true  | true  | true  | false => "┤"
  true  | true  | false | true  => "├"
  true  | true  | false | false => "│"
  true  | false | true  | true  => "┴"
  true  | false | true  | false => "┘"
  true  | false | false | true  => "└"
  false | true  | true  | true  => "┬"
  false | true  | true  | false => "┐"
  false | true  | false | true  => "┌"
  false | false | true  | true  => "─"
  else                          => " "
}
