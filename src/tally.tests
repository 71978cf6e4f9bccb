import ./drawings { puzzle_of }
import ./puzzle { Puzzle }

// Placements 0 to 2 are the domino's, and 3 to 6 are the single square's.
const strip: Puzzle = puzzle_of("####", [("##", 1), ("#", 2)])
const domino_at_left: List<Size> = [0, 5, 6]
const domino_in_middle: List<Size> = [1, 3, 6]
const domino_at_right: List<Size> = [2, 3, 4]

fn tally_of(solutions: [List<Size>], max_examples: Int) -> Tally {
  problem = Problem.of(strip)
  var tally = Tally(Symmetries.of(strip, strip, problem), max_examples)
  for laid in solutions { tally.add(problem, laid) }
  tally
}

test "mirror images count once, and so does a solution that's its own mirror image" {
  max_examples = each(0..4)
  tally = tally_of([domino_at_right, domino_at_left, domino_in_middle], max_examples)
  expect tally.total == 3 and tally.distinct() == 2
  expect tally.examples() == [domino_at_right, domino_in_middle].first_items(max_examples)
}

test "part of the way through, any solution counts" {
  expect tally_of([], 0).distinct() == 0
  expect tally_of([domino_at_right], 0).distinct() == 1
  expect tally_of([domino_at_left, domino_at_right], 0).distinct() == 1
}
