import random
import ./drawings { drawn }
import ./samples

test "a board and its pieces are read in any order, however they're indented" {
  text = """
    // A comment.
    piece bar x2  // Another.
      ##

    board
    // This doesn't end the drawing, which has no row yet.
    ....
    .# #
    .###
    piece dot-1
    #
    """

  expect parse(text) == Puzzle {
    board: drawn("..../.#.#/.###"),
    pieces: [
      Piece { name: "bar", count: 2, squares: drawn("##") },
      Piece { name: "dot-1", count: 1, squares: drawn("#") },
    ],
  }
}

test "a board may be in several parts" {
  expect parse("board\n#\n.\n#.#\npiece a x3\n#").board == drawn("#//#.#")
}

test "Windows line ends and a byte order mark are ignored" {
  expect parse("\u{feff}board\r\n##\r\n\r\npiece a\r\n##\r\n") == parse("board\n##\npiece a\n##")
}

test "a puzzle needs a board and a piece" {
  expect parse("") fails :no_board
  expect parse("piece a\n#") fails :no_board
  expect parse("board\n#") fails :no_pieces
}

test "each mistake is reported with its line" {
  expect parse("board\n#x#") fails :on_line(2, :unknown_line)
  expect parse("board\n\t##") fails :on_line(2, :unknown_line)
  expect parse("board 2\n#") fails :on_line(1, :unknown_line)
  expect parse(each("piece", "piece a 2", "piece a x2 b")) fails :on_line(1, :bad_heading)
  expect parse("piece .\n#") fails :on_line(1, :bad_name)
  expect parse("##\nboard") fails :on_line(1, :stray_row)
  expect parse("board\n##\n\n##") fails :on_line(4, :stray_row)
  expect parse("board\n##\n// ##\n##") fails :on_line(4, :stray_row)
  expect parse("board\n..\n// A row of gaps is a row.\n##") fails :on_line(4, :stray_row)
  expect parse("board\n#\nboard\n#") fails :on_line(3, :second_board)
  expect parse("piece a\n#\npiece a\n##") fails :on_line(3, :repeated_name)
  expect parse("board\n..\npiece a\n#") fails :on_line(1, :no_squares)
  expect parse("board\n#\npiece a") fails :on_line(3, :no_squares)
  expect parse("board\n##\npiece a\n#.\n.#") fails :on_line(3, :not_joined)
}

test "a clue may come before its piece and the board, and is numbered as the board is" {
  expect parse("clue a\n  .\n   ##\npiece a x2\n#\n#\nboard\n  .##\n   ##").clues
    == [Clue { name: "a", squares: drawn("/.##"), line_number: 1 }]
}

test "each clue has its heading's line number, counting blank and comment lines" {
  text = "// A note.\nclue a\n#\n\nboard\n##\npiece a x2\n#\n\n\nclue a\n// Another.\n.#"
  clues = parse(text.replace("\n", each("\n", "\r\n"))).clues
  expect clues.map(clue => clue.line_number) == [2, 11]
}

test "commenting out a clue's first row is deleting it, which moves the clue up" {
  start = "board\n##\n##\n##\npiece a x3\n##\nclue a\n"
  expect parse(start + "..\n##").clues[0].squares == drawn("/##")
  expect parse(start + each("// ..\n##", "##")).clues[0].squares == drawn("##")
}

test "a bad clue is reported with its heading's line" {
  start = "board\n ###\n ##\npiece a\n##\npiece b x2\n##\nclue a\n ##\n"
  expect parse(start + each("clue", "clue b x2")) fails :on_line(10, :bad_clue)
  expect parse(start + "clue b\n ..") fails :on_line(10, :no_squares)
  expect parse(start + each("clue b\n.\n##", "clue b\n  .\n  ##", "clue z\n#")) fails :on_line(
    10,
    :wrong_indent,
  )
  expect parse(start + "clue B\n .\n ##") fails :on_line(10, :unknown_piece)
  expect parse(start + "clue a\n .\n ##") fails :on_line(10, :no_copy_left)
  expect parse(start + "clue b\n ..#\n .#") fails :on_line(10, :wrong_shape)
  expect parse(start + "clue b\n .\n .##") fails :on_line(10, :off_board)
  expect parse(start + "clue b\n .##\nclue b\n#") fails :on_line(10, :overlap)
}

const blank_lines: List<Text> = ["", "  ", "\t"]
const comments: List<Text> = ["//", "// a note", "  // piece Z", "\t// board", "// ##", "//."]

// A random puzzle's headings and rows, with nothing between them.
fn sample_lines(edit rng: random.Rng) -> List<Text> {
  var sample = samples.small_puzzle(edit rng)
  if rng.chance(0.5) { sample = samples.with_random_clues(sample, edit rng) }
  text = samples.text_of(samples.with_borders(sample, edit rng), edit rng)
  text.lines().filter(line => not line.is_blank()).map(line => "{line}")
}

fn is_row(line: Str) -> Bool { line.has('#') or line.has('.') }

test "lines put into a puzzle leave it as it was, or the row they cut off is refused" (seed: u64) {
  var rng = random.new(seed)
  lines = sample_lines(edit rng)
  before = parse(lines.join("\n"))
  for at in 0..=lines.size {
    added = rng.sample(blank_lines + comments, 1 + rng.below(3))
    text = (lines[..at] + added + lines[at..]).join("\n")
    is_above_row = lines.get(at) is some(below) and is_row(below)
    if is_above_row and (is_row(lines[at - 1]) or added.any(line => line.is_blank())) {
      row_number = at + added.size + 1
      expect parse(text) fails :on_line(number, :stray_row) and number == row_number
    } else {
      var moved = copy before
      for edit clue in moved.clues {
        if clue.line_number > at { clue.line_number += added.size }
      }

      expect parse(text) == moved
    }
  }
}

test "a comment at the end of a row or a heading changes nothing" (seed: u64) {
  var rng = random.new(seed)
  lines = sample_lines(edit rng)
  commented = lines.map(line => line + comments[rng.below(comments.size)])
  expect parse(commented.join("\n")) == parse(lines.join("\n"))
}

test "a count is a positive number that fits in an Int" {
  count = each("x", "x0", "x-1", "x+1", "x1.5", "x9223372036854775808")
  expect parse("piece a {count}\n#") fails :on_line(1, :bad_count)
  expect parse("board\n#\npiece a x9223372036854775807\n#").pieces[0].count == Int.max_value()
}

test "any text is read or refused without a panic" (lines: List<Text>) {
  _ = parse("board\n#\npiece a\n" + lines.join("\n")) catch _ { return }
}
