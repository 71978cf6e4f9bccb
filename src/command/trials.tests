// What the tests that run the command on random puzzles share.
import random
import ../main { with_tool }

// Each trial draws its own puzzle and checks the command on it. Returns the trials' results.
pub fn run_trials<T>(seed: u64, count: Int, trial: fn(edit random.Rng) -> T) -> List<T> {
  var rng = random.new(seed), results = List<T>()
  with_tool(() => {
    for _ in 0..count { results.push(trial(edit rng)) }
  })

  results
}

// Makes sure that the trials met each kind of answer often enough to have tested it.
pub fn expect_phrases(outputs: [Text], at_least: Int, phrases: [Str]) {
  for phrase in phrases {
    expect outputs.count(text => text.contains(phrase)) >= at_least
  }
}
