// The words of the report, which is all that the command prints before the lines of --blame.
import bitset { BitSet }
import io
import unicode
import ./cards { Card }
import ./coloring
import ./findings { Findings }
import ./geometry { Square }
import ./picture
import ./puzzle { Placed, Puzzle }
import ./reasons { Reason }
import ./solver { Answer, Verdict }

pub fn print(text: Str) { io.with_stdout(add => add(text)) }

pub fn describe(puzzle: Puzzle, answer: Answer) -> Text {
  var sections: List<Text> = [summary(puzzle)]
  if answer is :searched(findings) { sections.append(solutions(puzzle, findings)) }
  sections.push("{verdict_word(answer.verdict())}: {explanation(puzzle, answer)}\n")
  if answer is :searched(findings) and findings.total > 0 {
    sections.push(common_placements(puzzle, findings))
  }

  if answer is :searched(findings) { sections.append(card_sections(puzzle, findings)) }
  sections.join("\n")
}

// Describes the puzzle as it was read, so that a slip in a drawing is easy to see.
fn summary(puzzle: Puzzle) -> Text {
  var rows: List<List<Text>> = [["piece", "copies", "squares", "orientations"]]
  for piece in puzzle.pieces {
    orientations = geometry.orientations(piece.squares).size
    rows.push([piece.name, "{piece.count}", "{piece.squares.size}", "{orientations}"])
  }

  covered = puzzle.clues.sum(clue => clue.squares.size)
  under_clues = if covered == 0 { "" } else { ", with {covered.with_commas()} under clues" }
  "The board has {squares(puzzle.board.size)}{under_clues}.\n\n"
    + unicode.format_table(rows, [:left, :right, :right, :right])
}

fn solutions(puzzle: Puzzle, findings: Findings) -> List<Text> {
  var sections = List<Text>()
  for at, laid in findings.examples {
    ordered = common_first(laid, findings)
    sections.push("Solution {at + 1}:\n{picture_of(puzzle, findings, ordered)}")
  }

  if 0 < findings.examples.size < findings.distinct {
    sections.push("There are more solutions than these. To see more, raise --show.\n")
  }

  sections
}

// Common placements come first, so that they get the same names in every picture.
fn common_first(laid: [Size], findings: Findings) -> List<Size> {
  common = BitSet.of(findings.common)
  laid.sorted_by(index => (not common.has(index), index))
}

// Draws the clues, and these placements.
fn picture_of(puzzle: Puzzle, findings: Findings, laid: [Size]) -> Text {
  clues = puzzle.clues.map(clue => clue.placed())
  picture.draw(puzzle.board, clues + findings.problem.placed(laid, findings.rest.board))
}

table verdict_word(verdict: Verdict) -> Str {
  :impossible => "Impossible"
  :unique     => "Unique"
  :several    => "Solved"
  :incomplete => "Incomplete"
}

fn explanation(puzzle: Puzzle, answer: Answer) -> Text {
  terms = Terms.of(puzzle)
  match answer {
    :ruled_out(reason) => reason_text(reason, terms)
    :searched(findings) if findings.progress.is_finished => finished_search(findings, terms)
    :searched(findings) => stopped_search(findings)
  }
}

// What a reason or a search calls the squares and the pieces that it was tried on.
table Terms   | board: Str         | squares: Str          | piece: Str {
  whole       | "the board"        | "the board's squares" | "piece"
  after_clues | "the open squares" | "the open squares"    | "remaining piece"
}

fn Terms.of(puzzle: Puzzle) -> Terms {
  if puzzle.clues.is_empty() { :whole } else { :after_clues }
}

fn reason_text(reason: Reason, terms: Terms) -> Text {
  match reason {
    :area(mismatch) =>
      "the board has {squares(mismatch.board)}, but the pieces have {mismatch.pieces}."
    :coloring(mismatch) => coloring_text(mismatch, terms)
    :unplaceable_piece(name) => "piece {name} doesn't fit anywhere on {terms.board}."
    :unreachable_square(square) => "no {terms.piece} can cover the square in {position(square)}."
    :unfillable_part(part) => "the separate part at {position(part.first)} has "
      + "{squares(part.size)}, but no choice of the {terms.piece}s adds up to that."
  }
}

fn position(square: Square) -> Text { "row {square.row + 1}, column {square.column + 1}" }

fn coloring_text(mismatch: coloring.Mismatch, terms: Terms) -> Text {
  var bounds = List<Text>()
  if mismatch.coverable.last_where(total => total < mismatch.dark) is some(total) {
    bounds.push("at most {total}")
  }

  if mismatch.coverable.first_where(total => total > mismatch.dark) is some(total) {
    bounds.push("at least {total}")
  }

  "colored like a checkerboard, {terms.squares} are {mismatch.dark} dark and "
    + "{mismatch.light} light.\nHowever the pieces lie, the dark squares under them come to "
    + "{bounds.join(" or ")}."
}

fn finished_search(findings: Findings, terms: Terms) -> Text {
  ending = "The search finished in {steps(findings.progress.steps)}."
  if findings.total == 0 {
    return "no arrangement of the {terms.piece}s fills {terms.board}.\n{ending}"
  }

  "{solution_count(findings.distinct)} apart from turning or flipping the board, and "
    + "{findings.total.with_commas()} in all.\n{ending}"
}

fn stopped_search(findings: Findings) -> Text {
  found = if findings.total == 0 {
    "It found no solution, but there may be some."
  } else {
    "There {if findings.distinct == 1 { "is" } else { "are" }} at least "
      + "{solution_count(findings.distinct)} apart from turning or flipping the board, and at "
      + "least {findings.total.with_commas()} in all."
  }

  "{stopped_at(findings.progress.steps)}\n{found}"
}

pub fn stopped_at(step_limit: Int) -> Text {
  "the search stopped at its limit of {steps(step_limit)}. To go further, raise --steps."
}

fn common_placements(puzzle: Puzzle, findings: Findings) -> Text {
  // More solutions could only take common placements away, so this holds for a stopped search too.
  if puzzle.clues.is_empty() and findings.common.is_empty() {
    return "No placement is common to all solutions, counting turned and flipped ones.\n"
  }

  heading = if findings.progress.is_finished {
    "Placements common to all solutions:"
  } else {
    "Placements common to the solutions found so far (incomplete):"
  }

  "{heading}\n{picture_of(puzzle, findings, findings.common)}"
}

fn card_sections(puzzle: Puzzle, findings: Findings) -> List<Text> {
  var sections = List<Text>()
  for at, card in findings.deck.cards {
    sections.push("Card {at + 1} {card_text(puzzle, findings, card)}")
  }

  if not findings.deck.is_complete {
    sections.push("The cards are incomplete. To go further, raise --steps.\n")
  }

  sections
}

fn card_text(puzzle: Puzzle, findings: Findings, card: Card) -> Text {
  added = findings.problem.placed(card.clues, findings.rest.board)
  to_paste = added.map(clue => clue_text(clue, puzzle.indent)).join("")

  // The added clues come first, so that they keep their names.
  others = card.solution.filter(index => not card.clues.has(index))
  solution = card.clues + common_first(others, findings)
  "adds {added.size.with_noun("clue", "clues")}:\n{picture_of(puzzle, findings, card.clues)}"
    + "{to_paste}\nIts solution:\n{picture_of(puzzle, findings, solution)}"
}

// Writes a clue so that it can be pasted into a puzzle whose board has this indent.
fn clue_text(clue: Placed, indent: Size) -> Text {
  (last, squares) = (geometry.far_corner(clue.squares), Set.of(clue.squares))
  var text = "clue {clue.name}\n"
  for row in 0..=last.row {
    text.add(" ".repeat(indent))
    for column in 0..=last.column {
      text.push(if squares.has(Square { row, column }) { '#' } else { '.' })
    }

    text.push('\n')
  }

  text
}

fn squares(count: Int) -> Text { count.with_noun("square", "squares") }

fn solution_count(count: Int) -> Text { count.with_noun("solution", "solutions") }

fn steps(count: Int) -> Text { count.with_noun("step", "steps") }
