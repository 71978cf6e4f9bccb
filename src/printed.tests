// Reads a printed picture back, as a person would. It calls none of the code that draws one.
import ./model { Cell, Region }

// Some squares inside one outline, which all have this label.
pub data Patch { label: Text, region: Region }

type Grid { lines: List<List<Char>>, pitch: Int }

// Returns the patches in reading order, without the blank ones. It also expects that the lines join
// up, and that no wall ends inside a patch.
pub fn patches(picture: Str, columns: Int) -> List<Patch> {
  lines = picture.lines().map(line => line.char_list())
  width = (lines.map(line => line.size).max() else 1) - 1
  expect lines.size % 2 == 1 and width % columns == 0

  grid = Grid { lines, pitch: width / columns }
  var found = List<Patch>()
  for row in 0..=lines.size / 2 {
    for column in 0..=columns {
      cell = (row, column)
      grid.expect_joined_lines(cell)
      if grid.label(cell) != "" and not found.any(patch => patch.region.has(cell)) {
        found.push(grid.patch_around(cell))
      }
    }
  }

  found
}

fn Grid.at(self, line: Int, position: Int) -> Char {
  characters = @lines.get(line) else return ' '
  characters.get(position) else ' '
}

// The text on a line between one column's two sides.
fn Grid.across(self, line: Int, column: Int) -> Text {
  var text = ""
  for offset in 1..@pitch { text.push_char(@at(line, column * @pitch + offset)) }
  text
}

fn Grid.label(self, cell: Cell) -> Text { @across(2 * cell.0 + 1, cell.1).trim() }

fn Grid.has_top(self, cell: Cell) -> Bool {
  side = @across(2 * cell.0, cell.1)
  expect side.is_blank() or side == "─".repeat(@pitch - 1)
  not side.is_blank()
}

fn Grid.has_left(self, cell: Cell) -> Bool {
  side = @at(2 * cell.0 + 1, cell.1 * @pitch)
  expect side == ' ' or side == '│'
  side != ' '
}

// The corner at a square's top left has an arm for each wall that meets there, and no other.
fn Grid.expect_joined_lines(self, cell: Cell) {
  (row, column) = cell
  corner = "{@at(2 * row, column * @pitch)}"
  expect " │─┌┐└┘├┤┬┴┼".contains(corner)
  expect "│└┘├┤┴┼".contains(corner) == @has_left((row - 1, column))
  expect "│┌┐├┤┬┼".contains(corner) == @has_left(cell)
  expect "─┐┘┤┬┴┼".contains(corner) == @has_top((row, column - 1))
  expect "─┌└├┬┴┼".contains(corner) == @has_top(cell)

  // There's no wall between two gaps.
  if @label(cell) == "" {
    expect @has_top(cell) == (@label((row - 1, column)) != "")
    expect @has_left(cell) == (@label((row, column - 1)) != "")
  }
}

// Each of a square's neighbors, and whether there's a wall in the way.
fn Grid.neighbors(self, cell: Cell) -> List<(Cell, Bool)> {
  (row, column) = cell
  [
    ((row - 1, column), @has_top(cell)),
    ((row + 1, column), @has_top((row + 1, column))),
    ((row, column - 1), @has_left(cell)),
    ((row, column + 1), @has_left((row, column + 1))),
  ]
}

fn Grid.patch_around(self, start: Cell) -> Patch {
  var region = Set.of([start]), unvisited: List<Cell> = [start]
  while unvisited.pop() is some(cell) {
    expect @label(cell) == @label(start)
    for (neighbor, has_wall) in @neighbors(cell) {
      if not has_wall and region.add(neighbor) { unvisited.push(neighbor) }
    }
  }

  for cell in region {
    expect @neighbors(cell).all(((neighbor, has_wall)) => has_wall != region.has(neighbor))
  }

  Patch { label: @label(start), region: region.keys().sorted() }
}
