// Compares the cards for random puzzles with the model's, and pastes each one back in.
import random
import server/scenarios { run_command }
import ../output
import ../samples
import ./trials { expect_phrases, run_trials }

// Identical pieces may swap names, so this makes every capital letter the same.
fn unnamed(text: Str) -> Text {
  var hidden = ""
  for symbol in text.chars {
    hidden.push_char(if symbol is 'A'..='Z' { 'X' } else { symbol })
  }

  hidden
}

// Asks for a random puzzle's cards, and pastes each one into it. Returns what was printed.
fn expect_pasted_cards(edit rng: random.Rng) -> Text {
  var sample = samples.small_puzzle(edit rng)
  if rng.chance(0.4) { sample = samples.with_random_clues(sample, edit rng) }
  sample = samples.with_borders(sample, edit rng)
  input = samples.text_of(sample, edit rng)
  options = "--steps {if rng.chance(0.4) { rng.below(60) } else { 1_000_000 }}"
  wanted = [1, 3, 10][rng.below(3)]

  usual = run_command(options, input: input)
  run = run_command("{options} --cards {wanted}", input: input)
  added = run.stdout.strip_prefix(usual.stdout) else panic("the usual report has changed")
  (cards, is_complete) = output.expect_cards(sample, added, wanted)
  expect run.stderr == "" and run.exit_code == if is_complete { usual.exit_code } else { 3 }
  if usual.exit_code == 3 { expect cards.is_empty() and not is_complete }
  if options == "--steps 1000000" { expect is_complete }

  for card in cards {
    pasted = run_command("", input: input + card.to_paste)
    expect unnamed(pasted.stdout).contains(unnamed("Solution 1:\n{card.solution}\n\nUnique: "))
    expect pasted.stdout.contains(", and 1 in all.")
  }

  run.stdout
}

test "printed cards agree with a plain model, and each leaves its one solution" with scenarios {
  set_time_limit(120s)
  outputs = run_trials(7, 600, rng => expect_pasted_cards(edit rng))
  expect_phrases(outputs, at_least: 3, phrases: [
    "adds 0 clues",
    "adds 1 clue:",
    "adds 3 clues",
    "Card 10",
    "cards are incomplete",
  ])

  // The search finished, and then the tries ran out.
  expect outputs.any(
    stdout => stdout.contains("Card 1") and stdout.contains("cards are incomplete")
  )
}

test "printed cards agree with a plain model, on new puzzles" (seed: u64) with scenarios {
  set_time_limit(120s)
  _ = run_trials(seed, 1, rng => expect_pasted_cards(edit rng))
}
