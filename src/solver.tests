import random
import ./drawings { drawn, pentomino_puzzle, puzzle_of }
import ./geometry
import ./model
import ./puzzle { Count }

const no_limit = Int.max_value()

fn findings_of(puzzle: Puzzle) -> Findings {
  :searched(findings) = solve(puzzle, no_limit, 0) else panic("the puzzle was ruled out")
  findings
}

test "the area is tried first, and then the coloring" {
  expect solve(puzzle_of("###/.#.", [("##", 3)]), 0, 0) is :ruled_out(:area(_))
  expect solve(puzzle_of("###/.#.", [("##", 2)]), 0, 0) is :ruled_out(:coloring(_))
}

test "each verdict" {
  expect solve(puzzle_of("###/.#.", [("##", 2)]), 0, 0).verdict() == :impossible
  expect solve(puzzle_of("###/###/###", [("##/#", 3)]), no_limit, 0).verdict() == :impossible
  expect solve(puzzle_of("##/##", [("##", 2)]), no_limit, 0).verdict() == :unique
  expect solve(puzzle_of("###/###", [("##", 3)]), no_limit, 0).verdict() == :several
}

test "a search that's cut short is incomplete, even if it has found no solution or just one" {
  expect solve(puzzle_of("##/##", [("##", 2)]), each(0..4), 9).verdict() == :incomplete
}

test "counts apart from symmetry agree with the published ones" {
  expect findings_of(puzzle_of("####/".repeat(4), [("##", 8)])).distinct == 9
  expect findings_of(puzzle_of("######/".repeat(6), [("##", 18)])).distinct == 930
  expect findings_of(pentomino_puzzle("###/".repeat(20))).distinct == 2
}

// Some shapes are here twice, turned or flipped, so that identical pieces get different names.
const shapes: List<Text> = [
  "#", "##", "#/#", "###", "##/#", ".#/##", "##/##", "###/.#.", "###/#", "###/..#", ".##/##",
  "#.#/###", "###/##",
]

// The board is a small rectangle that may have gaps, and the bag nearly always has the same area.
fn random_puzzle(edit rng: random.Rng) -> Puzzle {
  (rows, columns) = [(1, 6), (2, 4), (5, 2), (3, 3), (3, 4), (4, 3)][rng.below(6)]
  gap_chance = [0.0, 0.1, 0.3][rng.below(3)]
  var board = ""
  for _ in 0..rows {
    for _ in 0..columns {
      board.add(if rng.chance(gap_chance) { "." } else { "#" })
    }

    board.add("/")
  }

  if not board.has('#') { board = "#" }
  var bag = List<(Str, Count)>(), room = board.count("#") + Int(rng.chance(0.05))
  while room > 0 {
    shape = shapes[rng.below(shapes.size)][..]
    count = 1 + rng.below(3)
    if shape.count("#") * count > room { continue }
    bag.push((shape, count))
    room -= shape.count("#") * count
  }

  Puzzle { ..puzzle_of(board, bag), board: geometry.in_corner(drawn(board)) }
}

fn as_tiling(puzzle: Puzzle, problem: Problem, laid: [Size]) -> model.Tiling {
  cells = puzzle.board.map(square => (square.row, square.column))
  laid.map(index => problem.placements[index].squares.map(square => cells[square])).sorted()
}

fn expect_model_answer(puzzle: Puzzle, step_limit: StepLimit, max_examples: Int) -> Verdict {
  tilings = model.all_tilings(puzzle).keys()
  distinct = model.count_distinct(tilings)
  answer = solve(puzzle, step_limit, max_examples)
  match answer.verdict() {
    :impossible => expect distinct == 0
    :unique => expect distinct == 1
    :several => expect distinct > 1
    :incomplete => {}
  }

  :searched(findings) = answer else return answer.verdict()
  examples = findings.examples.map(laid => as_tiling(puzzle, findings.problem, laid))
  common = as_tiling(puzzle, findings.problem, findings.common)
  expect examples.all(example => tilings.has(example))
  expect model.count_distinct(examples) == examples.size
  if findings.progress.is_finished {
    expect findings.total == tilings.size and findings.distinct == distinct
    expect examples.size == min(max_examples, distinct)
    expect common == model.common_regions(tilings)
  } else {
    expect findings.distinct <= distinct and findings.distinct <= findings.total <= tilings.size
    expect (findings.distinct == 0) == (findings.total == 0)
    expect findings.total == 0 or model.common_regions(tilings).all(region => common.has(region))
  }

  answer.verdict()
}

test "answers agree with a plain model, on puzzles of every verdict" {
  var rng = random.new(1), verdicts = Map<Verdict, Int>()
  for round in 0..600 {
    step_limit = if round % 3 == 0 { rng.below(30) } else { no_limit }
    puzzle = random_puzzle(edit rng)
    verdicts.increment(expect_model_answer(puzzle, step_limit, [0, 2, no_limit][rng.below(3)]))
  }

  expect Verdict.all.all(verdict => (verdicts.get(verdict) else 0) >= 50)
}

test "answers agree with a plain model, on new puzzles" (seed: u64, step_limit: u8?) {
  var rng = random.new(seed)
  _ = expect_model_answer(random_puzzle(edit rng), step_limit.map(n => Int(n)) else no_limit, 3)
}
