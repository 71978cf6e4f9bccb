// Reads a puzzle from text, or says which line is wrong.
import ./adjacency
import ./clues { Setup }
import ./geometry { Square }
import ./lists { has_no_repeats }
import ./puzzle { Clue, Count, Piece, Puzzle, are_joined, is_drawing }

pub type ParseError = no_board | no_pieces | on_line(Int, Mistake)

pub table Mistake | message: LogLine {
  unknown_line    | "expected `board`, `piece NAME`, `clue NAME` or a row of #, . and spaces"
  bad_heading     | "expected `piece NAME`, or with a count, as in `piece NAME x3`"
  bad_clue        | "expected `clue NAME`"
  bad_name        | "a name can only have ASCII letters, digits, - and _"
  bad_count       | "expected a count from x1 to x9223372036854775807"
  stray_row       | "this row needs `board`, `piece NAME` or `clue NAME` above it, with no blank line between; a comment line ends a drawing too"
  second_board    | "there's a board already"
  repeated_name   | "another piece has this name"
  no_squares      | "the drawing below this line has no squares"
  not_joined      | "this piece's squares aren't all joined edge to edge"
  wrong_indent    | "this clue isn't indented as the board is: draw its leading gaps with dots"
  unknown_piece   | "this clue names no piece"
  no_copy_left    | "this clue's piece has no copy left"
  wrong_shape     | "this clue isn't its piece's shape"
  off_board       | "this clue leaves the board"
  overlap         | "this clue overlaps an earlier clue"
}

type Heading = board | piece(name: Text, count: Count) | clue(name: Text)

// A heading, and the rows that are drawn below it.
type Section { line_number: Int, heading: Heading, rows: List<Text> = [] }

// A clue may come before the board or its piece, so it's only checked at the end. Its indent is
// kept until then.
type UncheckedClue { clue: Clue, indent: Size }

const drawing_symbols = ascii_set("#. ")
const name_symbols = ascii_set_where(c => c.is_letter() or c.is_digit() or c == '-' or c == '_')

// Squares come back in reading order, with the rows and columns that they have in their drawings.
pub fn parse(text: Str) -> Puzzle {
  claim if succeeds { result.is_well_drawn() }

  var board: List<Square>? = none, pieces = List<Piece>(), names = Set<Text>()
  var indent: Size = 0, unchecked = List<UncheckedClue>()
  for section in split_sections(text) {
    invariant if board is some(drawn) { is_drawing(drawn) }
    invariant are_joined(pieces) and every piece in pieces { is_drawing(piece.squares) }
    invariant every drawn in unchecked { is_drawing(drawn.clue.squares) }

    at = section.line_number
    squares = drawn_squares(section.rows)
    if squares.is_empty() { fail ParseError.on_line(at, :no_squares) }

    match section.heading {
      :board => {
        if board is not none { fail ParseError.on_line(at, :second_board) }
        board = squares
        indent = shared_indent(section.rows)
      }
      :piece(name, count) => {
        if not names.add(name) { fail ParseError.on_line(at, :repeated_name) }
        if not adjacency.is_joined(squares) { fail ParseError.on_line(at, :not_joined) }
        pieces.push(Piece { name, count, squares })
      }
      :clue(name) => unchecked.push(UncheckedClue {
        clue: Clue { name, squares, line_number: at },
        indent: shared_indent(section.rows),
      })
    }
  }

  squares = board else fail ParseError.no_board
  if pieces.is_empty() { fail ParseError.no_pieces }
  puzzle = Puzzle { board: squares, pieces, clues: unchecked.map(drawn => drawn.clue), indent }

  var setup = Setup(puzzle)
  for drawn in unchecked {
    at = drawn.clue.line_number
    if drawn.indent != indent { fail ParseError.on_line(at, :wrong_indent) }
    setup.lay(drawn.clue) catch mistake { fail ParseError.on_line(at, mistake) }
  }

  puzzle
}

fn split_sections(text: Str) -> List<Section> {
  // A blank line ends a drawing, and so does a comment line once the drawing has a row. So a piece
  // whose heading is missing or commented out can't join the drawing above it.
  var sections = List<Section>(), is_in_drawing = false
  for index, whole_line in text.lines() {
    (before_comment, comment) = whole_line.cut_text("//")
    line = before_comment.trim_end()
    if line.is_empty() {
      has_row = sections.last() is some(section) and not section.rows.is_empty()
      if comment is none or has_row { is_in_drawing = false }
    } else if line.bytes.all(symbol => drawing_symbols.has(symbol)) {
      if not is_in_drawing { fail ParseError.on_line(index + 1, :stray_row) }
      sections[sections.size - 1].rows.push(line)
    } else {
      heading = parse_heading(line) catch mistake { fail ParseError.on_line(index + 1, mistake) }
      sections.push(Section { line_number: index + 1, heading })
      is_in_drawing = true
    }
  }

  sections
}

fn parse_heading(line: Str) -> Heading {
  match line.words().list() {
    ["board"] => :board
    ["piece", name] => :piece(parse_name(name), 1)
    ["piece", name, count] => :piece(parse_name(name), parse_count(count))
    ["piece", ..] => fail Mistake.bad_heading
    ["clue", name] => :clue(parse_name(name))
    ["clue", ..] => fail Mistake.bad_clue
    else => fail Mistake.unknown_line
  }
}

fn parse_name(word: Str) -> Text {
  if not word.bytes.all(symbol => name_symbols.has(symbol)) { fail Mistake.bad_name }
  word
}

fn parse_count(word: Str) -> Count {
  digits = word.strip_prefix("x") else fail Mistake.bad_heading
  number = digits.parse_digits(10) else fail Mistake.bad_count
  Count.of(number) else fail Mistake.bad_count
}

// Row 0 is the first row, and column 0 is the first after the indent that all rows share.
fn drawn_squares(rows: [Text]) -> List<Square> {
  claim has_no_repeats(result)
  claim every square: Square { result.has(square) == is_drawn(square, rows) }

  indent = shared_indent(rows)
  var squares = List<Square>()
  for row, line in rows {
    for column, symbol in line.bytes[indent..] {
      invariant every square: Square {
        squares.has(square)
          == (is_drawn(square, rows)
            and (square.row < row or (square.row == row and square.column < column)))
      }

      if symbol == '#' { squares.push(Square { row, column }) }
    }
  }

  squares
}

spec fn is_drawn(square: Square, rows: [Text]) -> Bool {
  rows.get(square.row) is some(line) and line.bytes.get(shared_indent(rows) + square.column) == '#'
}

fn shared_indent(rows: [Text]) -> Size {
  claim every line in rows {
    result <= line.size and every at in 0..result { line.bytes[at] == ' ' }
  }

  claim rows.is_empty() or any line in rows { line.bytes.get(result) != ' ' }

  rows.map(line => line.bytes.skip(0, " ")).min() else 0
}
