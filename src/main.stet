// squarefit [FILE]
//
// Reads a puzzle, and prints what can be said about its solutions.
import cli
import io
import ./puzzle
import ./report

// Fits pieces made of joined squares into a board. Draw the board below a line that says `board`,
// and each piece below `piece NAME` or `piece NAME xCOUNT`, with # for a square and . for a gap.
data Options {
  file: cli.FileOrDash?,  // the puzzle, if it isn't on standard input
}

Options is cli.Cli { file as "FILE" }

const bad_input: u8 = 2

fn main() -> u8 {
  options = cli.read<Options>("squarefit") catch e { return cli.report(e) }
  input = io.reader_or_stdin(options.file?.path()).read_all() catch e {
    return io.report(bad_input, "squarefit: {e}")
  }

  // Only a comment can have bytes that aren't ASCII, so its encoding doesn't matter.
  parsed = puzzle.parse(input.utf8_lossy()) catch e {
    return io.report(bad_input, match e {
      :no_board => "squarefit: there's no board: draw one below a line that says `board`"
      :no_pieces => "squarefit: there are no pieces: draw each below a line that says `piece NAME`"
      :on_line(number, mistake) => "squarefit: line {number}: {mistake.message}"
    })
  }

  Console.print(report.summary(parsed).trim_end())
  0
}
