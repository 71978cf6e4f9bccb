import random
import ./drawings { pentomino_puzzle, puzzle_of, with_clues }
import ./model
import ./samples
import ./solving { findings_of, no_limit, regions_and_clues }

fn solvability_within(puzzle: Puzzle, take step_limit: StepLimit) -> Solvability {
  solvability(puzzle, edit step_limit)
}

test "the area is tried first, and then the coloring" {
  expect solve(puzzle_of("###/.#.", [("##", 3)]), 0, 0) is :ruled_out(:area(_))
  expect solve(puzzle_of("###/.#.", [("##", 2)]), 0, 0) is :ruled_out(:coloring(_))
}

test "each verdict" {
  expect solve(puzzle_of("###/.#.", [("##", 2)]), 0, 0).verdict() == :impossible
  expect solve(puzzle_of("###/###/###", [("##/#", 3)]), no_limit, 0).verdict() == :impossible
  expect solve(puzzle_of("##/##", [("##", 2)]), no_limit, 0).verdict() == :unique
  expect solve(puzzle_of("###/###", [("##", 3)]), no_limit, 0).verdict() == :several
}

test "a search that's cut short is incomplete, even if it has found no solution or just one" {
  expect solve(puzzle_of("##/##", [("##", 2)]), each(0..4), 9).verdict() == :incomplete
}

test "one solution is enough to tell that a puzzle is solvable" {
  expect solvability_within(puzzle_of("##/##", [("##", 2)]), 1) == :incomplete
  expect solvability_within(puzzle_of("##/##", [("##", 2)]), 2) == :solvable

  // There are far too many to count.
  expect solvability_within(puzzle_of("############/".repeat(12), [("##", 72)]), no_limit)
    == :solvable
}

test "only a reason or a finished search shows that a puzzle isn't solvable" {
  expect solvability_within(puzzle_of("###/.#.", [("##", 2)]), 0) == :impossible
  expect solvability_within(puzzle_of("###/###/###", [("##/#", 3)]), 3) == :incomplete
  expect solvability_within(puzzle_of("###/###/###", [("##/#", 3)]), 4) == :impossible
}

test "counts apart from symmetry agree with the published ones" {
  expect findings_of(puzzle_of("####/".repeat(4), [("##", 8)]))?.distinct == 9
  expect findings_of(puzzle_of("######/".repeat(6), [("##", 18)]))?.distinct == 930
  expect findings_of(pentomino_puzzle("###/".repeat(20)))?.distinct == 2
}

fn expect_model_answer(puzzle: Puzzle, step_limit: StepLimit, max_examples: Int) -> Verdict {
  tilings = model.all_tilings(puzzle)
  expect Set.of(model.tilings_in_order(puzzle)) == tilings
  expect_answer(puzzle, tilings.keys(), step_limit, max_examples)
}

fn expect_answer(
  puzzle: Puzzle,
  tilings: [model.Tiling],
  step_limit: StepLimit,
  max_examples: Int,
) -> Verdict {
  distinct = model.count_distinct(tilings, puzzle)
  answer = solve(puzzle, step_limit, max_examples)
  match answer.verdict() {
    :impossible => expect distinct == 0
    :unique => expect distinct == 1
    :several => expect distinct > 1
    :incomplete => {}
  }

  expect solvability_within(puzzle, step_limit) == match answer {
    :searched(findings) if findings.total > 0 => :solvable
    else => if answer.verdict() == :impossible { :impossible } else { :incomplete }
  }

  :searched(findings) = answer else return answer.verdict()
  examples = findings.examples.map(laid => regions_and_clues(puzzle, laid, findings))
  common = regions_and_clues(puzzle, findings.common, findings)
  expect examples.all(example => tilings.has(example))
  expect model.count_distinct(examples, puzzle) == examples.size
  expect findings.total > 0 or findings.common.is_empty()
  if findings.progress.is_finished {
    expect findings.total == tilings.size and findings.distinct == distinct
    expect examples.size == min(max_examples, distinct)
    expect findings.total == 0 or common == model.common_regions(tilings)
  } else {
    expect findings.distinct <= distinct and findings.distinct <= findings.total <= tilings.size
    expect (findings.distinct == 0) == (findings.total == 0)
    expect findings.total == 0 or model.common_regions(tilings).all(region => common.has(region))
  }

  answer.verdict()
}

test "answers agree with a plain model, on puzzles of every verdict" {
  var rng = random.new(1), verdicts = Map<Verdict, Int>()
  for round in 0..600 {
    step_limit = if round % 3 == 0 { rng.below(30) } else { no_limit }
    puzzle = samples.small_puzzle(edit rng)
    verdicts.increment(expect_model_answer(puzzle, step_limit, [0, 2, no_limit][rng.below(3)]))
  }

  expect Verdict.all.all(verdict => (verdicts.get(verdict) else 0) >= 50)
}

test "answers agree with a plain model, on new puzzles" (seed: u64, step_limit: u8?) {
  var rng = random.new(seed)
  _ = expect_model_answer(
    samples.small_puzzle(edit rng),
    step_limit.map(n => Int(n)) else no_limit,
    3,
  )
}

test "answers agree with a plain model, on larger boards of every kind of symmetry" {
  set_time_limit(120s)
  var rng = random.new(2), symmetries = Set<List<Bool>>(), verdicts = Map<Verdict, Int>()
  var symmetric_solutions = 0
  for round in 0..200 {
    step_limit = if round % 4 == 0 { rng.below(100) } else { no_limit }
    puzzle = samples.large_puzzle(edit rng)
    tilings = model.tilings_in_order(puzzle)
    verdicts.increment(expect_answer(puzzle, tilings, step_limit, [0, 2, no_limit][rng.below(3)]))

    if step_limit == no_limit and tilings.size > 0 {
      board = model.cells(puzzle.board)
      symmetries.add(model.views([board]).map(view => view == [board]))
      symmetric_solutions += Int(tilings.any(tiling => Set.of(model.views(tiling)).size < 8))
    }
  }

  // These are all the ways for a drawing to be symmetric, counting none at all.
  expect symmetries.size == 10
  expect symmetric_solutions >= 20
  expect Verdict.all.all(verdict => (verdicts.get(verdict) else 0) >= 10)
}

test "answers agree with a plain model, on new larger boards" (seed: u64, step_limit: u8?) {
  set_time_limit(120s)
  var rng = random.new(seed)
  puzzle = samples.large_puzzle(edit rng)
  limit = step_limit.map(n => Int(n)) else no_limit
  _ = expect_answer(puzzle, model.tilings_in_order(puzzle), limit, 3)
}

test "clues that fill the board are unique in no steps" {
  puzzle = with_clues(puzzle_of("##/##", [("##", 2)]), [("A", "##"), ("A", "/##")])
  expect solve(puzzle, 0, 1).verdict() == :unique
  expect findings_of(puzzle)?.progress.steps == 0
}

test "with clues, answers agree with a plain model" {
  set_time_limit(120s)
  var rng = random.new(4), verdicts = Map<Verdict, Int>(), with_symmetry = 0
  for round in 0..600 {
    step_limit = if round % 3 == 0 { rng.below(10) } else { no_limit }
    puzzle = samples.with_random_clues(samples.any_puzzle(edit rng), edit rng)
    tilings = model.tilings_in_order(puzzle)
    verdicts.increment(expect_answer(puzzle, tilings, step_limit, [0, 2, no_limit][rng.below(3)]))
    with_symmetry += Int(model.count_distinct(tilings, puzzle) < tilings.size)
  }

  expect Verdict.all.all(verdict => (verdicts.get(verdict) else 0) >= 30)
  expect with_symmetry >= 10
}

test "with clues, answers agree with a plain model on new puzzles" (seed: u64, step_limit: u8?) {
  var rng = random.new(seed)
  puzzle = samples.with_random_clues(samples.small_puzzle(edit rng), edit rng)
  _ = expect_model_answer(puzzle, step_limit.map(n => Int(n)) else no_limit, 3)
}
