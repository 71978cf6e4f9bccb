// squarefit [--steps N] [--show N] [--cards N] [--blame] [FILE]
//
// Reads a puzzle, and prints what can be said about its solutions.
import cli
import io
import ./blame
import ./parser
import ./report
import ./search { StepLimit }
import ./solver { Verdict }

// Fits pieces made of joined squares into a board. Draw the board below a line that says `board`,
// and each piece below `piece NAME` or `piece NAME xCOUNT`, with # for a square and . for a gap.
// To fix a piece in place, draw its squares of the board below `clue NAME`.
data Options {
  file: cli.FileOrDash?,          // the puzzle, if it isn't on standard input
  steps: StepLimit = 10_000_000,  // give up after laying N pieces, or trying N sets of clues
  show: ShownCount = 3,           // print up to N different solutions
  cards: ShownCount = 0,          // print up to N challenge cards
  blame: Bool,                    // if it's impossible, try it without each clue in turn
}

Options is cli.Cli { file as "FILE" }

type ShownCount = Int where it >= 0

const bad_input: u8 = 2
const lost_output: u8 = 101  // The runtime uses this code for it too.

table exit_code(verdict: Verdict) -> u8 {
  :unique or :several => 0
  :impossible         => 1
  :incomplete         => 3
}

fn main() -> u8 {
  // A whole run never lays more pieces than --steps, whichever searches lay them.
  claim every cli.read<Options>(_, _, _, _, _) returned options {
    search.Position.lay.calls.size <= options.steps
  }

  // A line of --blame gives the user's limit, and only gives up once that many have been laid.
  claim before blame.line_for(_, _, solvability, limit) {
    any cli.read<Options>(_, _, _, _, _) returned options {
      limit == options.steps
        and (solvability != :incomplete or search.Position.lay.calls.size == limit)
    }
  }

  options = cli.read<Options>("squarefit") catch e { return cli.report(e) }
  input = io.reader_or_stdin(options.file?.path()).read_all() catch e {
    return io.report(bad_input, "squarefit: {e}")
  }

  // Only a comment can have bytes that aren't ASCII, so its encoding doesn't matter.
  puzzle = parser.parse(input.utf8_lossy()) catch e {
    return io.report(bad_input, match e {
      :no_board => "squarefit: there's no board: draw one below a line that says `board`"
      :no_pieces => "squarefit: there are no pieces: draw each below a line that says `piece NAME`"
      :on_line(number, mistake) => "squarefit: line {number}: {mistake.message}"
    })
  }

  answer = solver.solve(puzzle, options.steps, options.show, options.cards)
  {
    report.print("{report.describe(puzzle, answer).trim_end()}\n")
    if options.blame and answer.verdict() == :impossible {
      blame.print_lines(puzzle, options.steps, answer.steps())
    }
  } catch e {
    return io.report(lost_output, "squarefit: the report couldn't be written: {e}")
  }

  if answer is :searched(findings) and not findings.deck.is_complete {
    return exit_code(:incomplete)
  }

  exit_code(answer.verdict())
}
