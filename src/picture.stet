// Draws a board with pieces on it. Each piece has an outline, so that copies can be told apart.
import ./cover { Problem }
import ./geometry { Square }

// A piece is its position among those that are drawn.
type Content = off_board | open | piece(Size)

type Canvas { contents: Map<Square, Content>, names: List<Text>, cell_width: Size }

// A border of gaps is left out. Identical pieces get their names in the order of `laid`.
pub fn draw(drawn_board: [Square], problem: Problem, laid: [Size]) -> Text {
  board = geometry.in_corner(drawn_board)
  canvas = Canvas(board, problem, laid)
  rows = board.map(square => square.row + 1).max() else 0
  columns = board.map(square => square.column + 1).max() else 0

  var picture = ""
  for row in 0..=rows {
    picture.add("{canvas.line_above(row, columns).trim_end()}\n")
    if row < rows {
      picture.add("{canvas.line_through(row, columns).trim_end()}\n")
    }
  }

  picture
}

fn Canvas.new(board: [Square], problem: Problem, laid: [Size]) -> Canvas {
  var contents = Map.of(board, square => (square, Content.open))
  var names = List<Text>(), copies_drawn = List.filled(problem.kinds.size, 0)
  for at, index in laid {
    placement = problem.placements[index]
    for square in placement.squares { contents[board[square]] = :piece(at) }
    names.push(problem.kinds[placement.kind].names[copies_drawn[placement.kind]])
    copies_drawn[placement.kind] += 1
  }

  longest_name = names.map(name => name.size).max() else 1
  Canvas { contents, names, cell_width: longest_name + 2 }
}

fn Canvas.content(self, row: Int, column: Int) -> Content {
  @contents.get(Square { row, column }) else :off_board
}

fn Canvas.has_wall_above(self, row: Int, column: Int) -> Bool {
  @content(row - 1, column) != @content(row, column)
}

fn Canvas.has_wall_left(self, row: Int, column: Int) -> Bool {
  @content(row, column - 1) != @content(row, column)
}

fn Canvas.line_above(self, row: Int, columns: Int) -> Text {
  var line = ""
  for column in 0..=columns {
    (up, down) = (@has_wall_left(row - 1, column), @has_wall_left(row, column))
    (left, right) = (@has_wall_above(row, column - 1), @has_wall_above(row, column))
    line.add(junction(up, down, left, right))
    line.add((if right { "─" } else { " " }).repeat(@cell_width))
  }

  line
}

fn Canvas.line_through(self, row: Int, columns: Int) -> Text {
  var line = ""
  for column in 0..=columns {
    label = match @content(row, column) {
      :off_board => ""
      :open => "."
      :piece(at) => @names[at]
    }

    line.add(if @has_wall_left(row, column) { "│" } else { " " })
    line.add(" {label}".pad_end(@cell_width))
  }

  line
}

// A wall never ends at a corner by itself, so the last row only gets corners that have none.
table junction(up: Bool, down: Bool, left: Bool, right: Bool) -> Str {
  true  | true  | true  | true  => "┼"
  true  | true  | true  | false => "┤"
  true  | true  | false | true  => "├"
  true  | true  | false | false => "│"
  true  | false | true  | true  => "┴"
  true  | false | true  | false => "┘"
  true  | false | false | true  => "└"
  false | true  | true  | true  => "┬"
  false | true  | true  | false => "┐"
  false | true  | false | true  => "┌"
  false | false | true  | true  => "─"
  else                          => " "
}
