// Reads back the whole report for random puzzles, and compares it with the model's answer.
import random
import server/scenarios { run_command }
import ../main { with_tool }
import ../model
import ../output
import ../puzzle { Puzzle }
import ../samples
import ./trials { expect_phrases, run_trials }

fn random_puzzle(has_clues: Bool, edit rng: random.Rng) -> Puzzle {
  sample = samples.any_puzzle(edit rng)
  if has_clues { samples.with_random_clues(sample, edit rng) } else { sample }
}

// Runs the command on a puzzle, with random borders and options, and returns what it printed.
fn expect_model_output(unbordered: Puzzle, edit rng: random.Rng) -> Text {
  sample = samples.with_borders(unbordered, edit rng)
  steps = if rng.chance(0.3) { rng.below(30) } else { 1_000_000 }
  show = [0, 1, 3, 20][rng.below(4)]
  run = run_command("--steps {steps} --show {show}", input: samples.text_of(sample, edit rng))
  expect run.stderr == ""
  expect run.exit_code == output.expect_report(sample, run.stdout, steps, show)
  run.stdout
}

test "all that's printed agrees with a plain model, for every kind of answer" with scenarios {
  set_time_limit(120s)
  outputs = run_trials(3, 600, rng => expect_model_output(random_puzzle(false, edit rng), edit rng))
  expect_phrases(outputs, at_least: 5, phrases: [
    "but the pieces have",
    "like a checkerboard",
    "doesn't fit anywhere",
    "no piece can cover",
    "no arrangement",
    "Unique:",
    "Solved:",
    "It found no solution",
    "There is at least",
    "There are at least",
    "raise --show",
    "No placement is common",
    "Placements common to all",
    "found so far",
  ])
}

test "with clues, all that's printed agrees with a plain model" with scenarios {
  set_time_limit(120s)
  outputs = run_trials(5, 600, rng => expect_model_output(random_puzzle(true, edit rng), edit rng))
  expect_phrases(outputs.filter(stdout => stdout.contains("under clues")), at_least: 3, phrases: [
    "but the pieces have",
    "the open squares are",
    "anywhere on the open squares",
    "no remaining piece",
    "no arrangement",
    "Unique:",
    "Solved:",
    "finished in 0 steps",
    "It found no solution",
    "found so far",
  ])
}

test "all that's printed agrees with a plain model, on new puzzles" (seed: u64) with scenarios {
  set_time_limit(120s)
  has_clues = each(false, true)
  _ = run_trials(seed, 1, rng => expect_model_output(random_puzzle(has_clues, edit rng), edit rng))
}

// Half of these have clues, which often wall off more parts.
fn random_walled_puzzle(edit rng: random.Rng) -> Puzzle {
  sample = samples.walled_puzzle(edit rng)
  if rng.chance(0.5) {
    samples.with_random_clues(sample, edit rng, fair_chance: 0.3)
  } else {
    sample
  }
}

test "on boards with parts, all that's printed agrees with a plain model" with scenarios {
  set_time_limit(120s)
  var faults = List<List<model.Region>>()
  outputs = run_trials(9, 1000, rng => {
    sample = random_walled_puzzle(edit rng)
    stdout = expect_model_output(sample, edit rng)
    if stdout.contains("separate part") { faults.push(model.parts_at_fault(sample)) }
    stdout
  })

  expect_phrases(outputs, at_least: 5, phrases: [
    "choice of the pieces",
    "choice of the remaining",
    "no arrangement",
    "Solved:",
  ])

  // The part that was named came after a larger one at fault, or was as small as another.
  expect faults.count(parts => parts.any(part => part[0] < parts[0][0])) >= 5
  expect faults.count(parts => parts[1..].any(part => part.size == parts[0].size)) >= 5
}

test "on new boards with parts, all that's printed agrees with a plain model" (seed: u64)
    with scenarios {
  set_time_limit(120s)
  _ = run_trials(seed, 1, rng => expect_model_output(random_walled_puzzle(edit rng), edit rng))
}

// Drops a reason's numbers that follow the drawing, and may drop its end. The model checks those.
fn without_numbering(stdout: Str) -> Text {
  if stdout.cut_text("part at row") is (before, some(after)) {
    return before + (after.cut_text(" has ").1 else panic("the part has no size"))
  }

  stdout.cut_text("the square in row").0.cut_text("squares are").0
}

test "a border of gaps changes nothing but a reason's numbering" (seed: u64) with scenarios {
  set_time_limit(120s)
  with_tool(() => {
    var rng = random.new(seed)
    sample = random_puzzle(each(false, true), edit rng)
    options = "--steps {if rng.chance(0.3) { rng.below(30) } else { 1_000_000 }}"
    plain = run_command(options, input: samples.text_of(sample, edit rng))
    bordered_sample = samples.with_borders(sample, edit rng)
    bordered = run_command(options, input: samples.text_of(bordered_sample, edit rng))

    expect plain.stderr == "" and bordered.stderr == ""
    expect bordered.exit_code == plain.exit_code
    expect without_numbering(bordered.stdout) == without_numbering(plain.stdout)
  })
}
