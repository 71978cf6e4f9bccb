// Compares --blame with deleting each clue by hand, on random puzzles.
import random
import server/scenarios { CommandResult, run_command }
import ../output
import ../samples
import ./trials { expect_phrases, run_trials }

// Runs a puzzle with and without --blame. Returns what that added, and the steps taken in all.
fn expect_blame_by_hand(input: Str, steps: Int, edit rng: random.Rng) -> (Text, Int) {
  options = "--steps {steps} --show {rng.below(3)} --cards {rng.below(2)}"
  usual = run_command(options, input: input)
  (added, taken) = output.blame_by_hand(input, usual, steps)
  stdout = if added.is_empty() { usual.stdout } else { "{usual.stdout}\n{added}" }
  expect run_command("{options} --blame", input: input) == CommandResult { ..usual, stdout }
  (added, taken)
}

// Tries a random puzzle, and then again with just the steps that it took, and with too few. Returns
// what --blame added each time.
fn expect_model_blame(edit rng: random.Rng) -> List<Text> {
  var sample = if rng.chance(0.25) {
    samples.walled_puzzle(edit rng)
  } else {
    samples.any_puzzle(edit rng)
  }

  sample =
    samples.with_borders(samples.with_random_clues(sample, edit rng, fair_chance: 0.1), edit rng)
  input = samples.text_of(sample, edit rng)
  steps = if rng.chance(0.4) { rng.below(8) } else { 1_000_000 }
  (added, taken) = expect_blame_by_hand(input, steps, edit rng)
  if added.is_empty() or taken == 0 { return [added] }

  tight_limits = [taken, taken - 1, rng.below(taken)]
  [added] + tight_limits.map(limit => expect_blame_by_hand(input, limit, edit rng).0)
}

test "--blame only adds what I'd learn by deleting each clue, as the model does" with scenarios {
  set_time_limit(120s)
  outputs = run_trials(8, 800, rng => expect_model_blame(edit rng)).flatten()
  expect outputs.count(added => added.is_empty()) >= 50
  expect_phrases(outputs.filter(added => added.contains("impossible")), at_least: 3, phrases: [
    "there's a solution",
    "incomplete",
  ])

  expect_phrases(outputs, at_least: 3, phrases: [
    "Without any clues, there's a solution",
    "Without any clues, it's still impossible",
    "Without any clues, the answer is incomplete",
  ])

  // An earlier line used up steps that a later one needed.
  expect outputs.count(added => added.contains("a solution") and added.contains("incomplete")) >= 3
}

test "--blame only adds what I'd learn by deleting each clue, on new puzzles" (seed: u64)
    with scenarios {
  set_time_limit(120s)
  _ = run_trials(seed, 1, rng => expect_model_blame(edit rng))
}
