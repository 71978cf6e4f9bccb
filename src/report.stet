// The words that the command prints.
import unicode
import ./geometry
import ./puzzle { Puzzle }

// Describes the puzzle as it was read, so that a slip in a drawing is easy to see.
pub fn summary(puzzle: Puzzle) -> Text {
  var rows: List<List<Text>> = [["piece", "copies", "squares", "orientations"]]
  for piece in puzzle.pieces {
    orientations = geometry.orientations(piece.squares).size
    rows.push([piece.name, "{piece.count}", "{piece.squares.size}", "{orientations}"])
  }

  "The board has {puzzle.board.size.with_noun("square", "squares")}.\n\n"
    + unicode.format_table(rows, [:left, :right, :right, :right])
}
