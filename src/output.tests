// Says what the command has to print for a puzzle. The report and the cards go by the model and not
// by the solver. The lines of --blame go by plain runs on an edited text, which the model checks.
import server/scenarios { CommandResult, run_command }
import ./drawings { unnumbered_clue }
import ./model { Region, Tiling }
import ./parser
import ./printed { Patch }
import ./puzzle { Puzzle }

// What's left to read of the output.
type Output { puzzle: Puzzle, sections: Deque<Text> }

// Expects the whole of `stdout`, and returns the exit code that goes with it.
pub fn expect_report(as_drawn: Puzzle, stdout: Str, steps: Int, show: Int) -> Int {
  // Only a reason counts a border of gaps.
  puzzle = model.without_border(as_drawn)
  var output = Output { puzzle, sections: sections_of(stdout) }
  output.expect_summary()
  tilings = model.tilings_in_order(puzzle)
  if model.simple_reason(as_drawn) is some(reason) {
    expect tilings.is_empty()
    expect output.next() == "Impossible: {reason}" and output.sections.is_empty()
    return 1
  }

  solutions = output.read_solutions(tilings)
  has_more =
    output.sections.first() == "There are more solutions than these. To see more, raise --show."
  if has_more { _ = output.next() }

  verdict = output.next()
  is_finished = not verdict.starts_with("Incomplete")
  (distinct, total) = if is_finished {
    expect_finished(verdict, puzzle, tilings, steps)
  } else {
    expect_stopped(verdict, puzzle, tilings, steps)
  }

  expect solutions.size == min(show, distinct)
  expect has_more == (0 < solutions.size < distinct)

  if total > 0 { output.expect_common(tilings, solutions, is_finished) }
  expect output.sections.is_empty()
  if not is_finished { 3 } else if total == 0 { 1 } else { 0 }
}

// A section begins with a word, after an empty line. A picture may have empty lines of its own.
fn sections_of(stdout: Str) -> Deque<Text> {
  var sections = Deque<Text>()
  for paragraph in stdout.trim_end().split_text("\n\n") {
    if paragraph.get(0) is some(first) and first.is_letter() {
      sections.push_back(paragraph)
    } else {
      sections[sections.size - 1].add("\n\n{paragraph}")
    }
  }

  sections
}

fn Output.next(edit self) -> Text { @sections.pop_front() else panic("the output ends too soon") }

fn Output.expect_summary(edit self) {
  covered = model.clue_regions(@puzzle).flatten().size
  ending = if @puzzle.clues.is_empty() { "." } else { ", with {covered} under clues." }
  expect @next() == "The board has {@puzzle.board.size.with_noun("square", "squares")}{ending}"

  rows = @puzzle.pieces.map(piece => {
    orientations = Set.of(model.views([model.cells(piece.squares)])).size
    "{piece.name} {piece.count} {piece.squares.size} {orientations}"
  })

  summary = @next()
  expect summary.lines().map(line => line.words().list().join(" "))
    == ["piece copies squares orientations"] + rows
}

// Each picture is a different tiling, and has every copy of every piece.
fn Output.read_solutions(edit self, tilings: [Tiling]) -> List<List<Patch>> {
  var solutions = List<List<Patch>>()
  while @sections.first() is some(section) and section.starts_with("Solution") {
    patches = @picture_in(@next(), "Solution {solutions.size + 1}:")
    expect tilings.has(regions_in(patches))
    for piece in @puzzle.pieces {
      expect patches.count(patch => patch.label == piece.name) == piece.count
    }

    solutions.push(patches)
  }

  expect model.count_distinct(solutions.map(patches => regions_in(patches)), @puzzle)
    == solutions.size
  solutions
}

// Returns the named patches. With the dots they make up the board, and each has its piece's shape.
// The clues are among them, with their own names.
fn Output.picture_in(self, section: Str, heading: Str) -> List<Patch> {
  (first_line, picture) = section.cut('\n')
  expect first_line == heading

  board = model.cells(@puzzle.board)
  patches = printed.patches(picture else "", board.map(cell => cell.1 + 1).max() else 0)
  expect regions_in(patches).flatten().sorted() == board

  named = patches.filter(patch => patch.label != ".")
  for patch in named {
    piece =
      @puzzle.pieces.first_where(piece => piece.name == patch.label) else panic("no such piece")
    expect model.shape_of(patch.region) == model.shape_of(model.cells(piece.squares))
    expect named.count(other => other.label == piece.name) <= piece.count
  }

  for clue in @puzzle.clues {
    expect named.has(Patch { label: clue.name, region: model.cells(clue.squares) })
  }

  named
}

const apart = "apart from turning or flipping the board"

// This and the next return the counts apart from symmetry and in all.
fn expect_finished(verdict: Str, puzzle: Puzzle, tilings: [Tiling], step_limit: Int) -> (Int, Int) {
  distinct = model.count_distinct(tilings, puzzle)
  counts = "{apart}, and {tilings.size.with_commas()} in all."
  answer = match distinct {
    0 if puzzle.clues.is_empty() => "Impossible: no arrangement of the pieces fills the board."
    0 => "Impossible: no arrangement of the remaining pieces fills the open squares."
    1 => "Unique: 1 solution {counts}"
    else => "Solved: {distinct.with_commas()} solutions {counts}"
  }

  steps = numbers_in(verdict).last() else panic("there's no number of steps")
  expect verdict == "{answer}\nThe search finished in {steps.with_noun("step", "steps")}."
  if model.clue_regions(puzzle).flatten().size == puzzle.board.size {
    expect steps == 0
  } else {
    expect tilings.size <= steps <= step_limit
  }

  (distinct, tilings.size)
}

fn expect_stopped(verdict: Str, puzzle: Puzzle, tilings: [Tiling], step_limit: Int) -> (Int, Int) {
  stop = "Incomplete: the search stopped at its limit of {step_limit.with_noun("step", "steps")}. "
    + "To go further, raise --steps."
  [_, distinct, total] = numbers_in(verdict) else {
    expect verdict == "{stop}\nIt found no solution, but there may be some."
    return (0, 0)
  }

  some_of = if distinct == 1 {
    "is at least 1 solution"
  } else {
    "are at least {distinct.with_commas()} solutions"
  }

  expect verdict == "{stop}\nThere {some_of} {apart}, and at least {total.with_commas()} in all."
  expect 1 <= distinct <= model.count_distinct(tilings, puzzle)
    and distinct <= total <= tilings.size
  (distinct, total)
}

fn Output.expect_common(edit self, tilings: [Tiling], solutions: [List<Patch>], is_finished: Bool) {
  common = model.common_regions(tilings)
  section = @next()
  if section == "No placement is common to all solutions, counting turned and flipped ones." {
    expect common.is_empty()
    return
  }

  patches = @picture_in(
    section,
    if is_finished {
      "Placements common to all solutions:"
    } else {
      "Placements common to the solutions found so far (incomplete):"
    },
  )

  expect not patches.is_empty()
  expect common.all(region => regions_in(patches).has(region))
  expect not is_finished or regions_in(patches) == common

  // Each has the same name in every picture.
  for solution in solutions { expect patches.all(patch => solution.has(patch)) }
}

// A card's text, and the picture of its solution.
pub data PrintedCard { to_paste: Text, solution: Text }

// Expects all that follows the usual report. Returns the cards, and whether they're complete.
pub fn expect_cards(puzzle: Puzzle, text: Str, wanted: Int) -> (List<PrintedCard>, Bool) {
  expected = model.cards(puzzle, model.tilings_in_order(puzzle)).first_items(wanted)
  if text.is_empty() {
    expect expected.is_empty()
    return ([], true)
  }

  var sections = sections_of(text.strip_prefix("\n") else panic("there's no empty line"))
  is_complete = sections.last() != "The cards are incomplete. To go further, raise --steps."
  if not is_complete { _ = sections.pop_back() }
  expect sections.size % 2 == 0 and is_complete == (0 < expected.size == sections.size / 2)

  cards = List.filled_by(sections.size / 2, at => {
    expect_card(puzzle, at + 1, expected[at], sections[2 * at], sections[2 * at + 1])
  })

  (cards, is_complete)
}

fn expect_card(
  puzzle: Puzzle,
  number: Int,
  card: model.Card,
  front: Str,
  back: Str,
) -> PrintedCard {
  var pasted = copy puzzle, lines = List<Text>()
  for region in card.added {
    name = model.names_left(pasted, region)[0]
    pasted.clues.push(unnumbered_clue(name, model.squares_of(region)))
    lines.append(["clue {name}"] + rows_of(region))
  }

  // Pasting the text will check its indent.
  (picture, after) = front.cut_text("\nclue ")
  to_paste = if after is some(text) { "clue {text}\n" } else { "" }
  expect to_paste.lines().map(line => "{line.trim_start()}") == lines

  // Both pictures have all the clues, by name.
  output = Output { puzzle: model.without_border(pasted), sections: Deque() }
  heading = "Card {number} adds {card.added.size.with_noun("clue", "clues")}:"
  expect output.picture_in(picture, heading).size == pasted.clues.size
  expect regions_in(output.picture_in(back, "Its solution:")) == model.tidied(card.solution)
  PrintedCard { to_paste, solution: back.trim_prefix("Its solution:\n") }
}

fn rows_of(region: Region) -> List<Text> {
  (rows, columns) = (region.map(cell => cell.0 + 1).max(), region.map(cell => cell.1 + 1).max())
  List.filled_by(rows else 0, row => {
    List
      .filled_by(columns else 0, column => if region.has((row, column)) { "#" } else { "." })
      .join("")
  })
}

fn regions_in(patches: [Patch]) -> List<Region> { patches.map(patch => patch.region).sorted() }

fn numbers_in(text: Str) -> List<Int> {
  text.replace(",", "").words().filter_map(word => word.to_int())
}

// Returns the lines that --blame has to add to this usual run, and the steps that are taken in all.
pub fn blame_by_hand(input: Str, usual: CommandResult, steps: Int) -> (Text, Int) {
  var added = "", steps_left = steps - steps_reported(usual.stdout)
  lines = input.lines()
  for at, line in lines {
    if usual.exit_code == 1 and line.starts_with("clue ") {
      outcome =
        outcome_by_hand(without_drawing(lines, at), edit steps_left) else out_of_steps(steps)
      added.add("Without {line} on line {at + 1}, {outcome}\n")
    }
  }

  if added.lines().size >= 2 and added.lines().all(line => line.ends_with("still impossible.")) {
    outcome = outcome_by_hand(without_clues(input), edit steps_left) else out_of_steps(steps)
    added.add("Without any clues, {outcome}\n")
  }

  (added, steps - steps_left)
}

// What a line of --blame ends with if the steps run out.
pub fn out_of_steps(limit: Int) -> Text {
  "the answer is incomplete: the search stopped at its limit of "
    + "{limit.with_noun("step", "steps")}. To go further, raise --steps."
}

// What a line has to end with, going by plain runs on the puzzle without the clues that it names.
// It uses up the fewest steps that settle such a run. Returns none if those that are left don't.
fn outcome_by_hand(input: Str, edit steps_left: Int) -> Text? {
  is_solvable = not model.tilings_in_order(parser.parse(input)).is_empty()
  for steps in 0..=steps_left {
    run = run_command("--steps {steps} --show 1", input: input)
    has_solution = run.stdout.contains("Solution 1:")
    if has_solution or run.exit_code == 1 {
      expect has_solution == is_solvable
      steps_left -= steps
      return if is_solvable { "there's a solution." } else { "it's still impossible." }
    }

    expect run.exit_code == 3
  }

  steps_left = 0
  none
}

// The steps that a report says its search finished in, or 0 if it says nothing of that.
fn steps_reported(stdout: Str) -> Int {
  ending = stdout.cut_text("The search finished in ").1 else return 0
  ending.cut(' ').0.replace(",", "").to_int() else panic("there's no number of steps")
}

// Deletes the heading at this index, and the rows below it.
fn without_drawing(lines: [Str], at: Size) -> Text {
  below = lines[at + 1..]
  next_heading = below.find_where(line => line.bytes.any(symbol => symbol.is_letter()))
  (lines[..at] + below[(next_heading else below.size)..]).join("\n")
}

fn without_clues(input: Str) -> Text {
  lines = input.lines()
  at = lines.find_where(line => line.starts_with("clue ")) else return input
  without_clues(without_drawing(lines, at))
}
