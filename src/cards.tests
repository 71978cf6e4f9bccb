import random
import ./drawings { puzzle_of }
import ./findings { Findings }
import ./model
import ./puzzle { Puzzle }
import ./samples
import ./solving { findings_of, no_limit, regions_and_clues, regions_of }

fn cards_of(puzzle: Puzzle, findings: Findings) -> List<model.Card> {
  findings.deck.cards.map(card => model.Card {
    added: regions_of(card.clues, findings),
    solution: regions_and_clues(puzzle, card.solution, findings),
  })
}

// Returns the model's cards, and whether there were too few tries to choose those that were wanted.
fn expect_model_cards(puzzle: Puzzle, max_cards: Int) -> (List<model.Card>, Bool) {
  expected = model.cards(puzzle, model.tilings_in_order(puzzle)).first_items(max_cards)
  findings = findings_of(puzzle, no_limit, max_cards) else return ([], false)
  expect findings.deck.is_complete and cards_of(puzzle, findings) == expected

  // This gives the search just the steps that it needs.
  hurried = findings_of(puzzle, findings.progress.steps, max_cards) else panic("it was ruled out")
  expect expected.starts_with(cards_of(puzzle, hurried))
  expect hurried.deck.is_complete == (hurried.deck.cards.size == expected.size)
  (expected, not hurried.deck.is_complete)
}

fn expect_random_cards(take puzzle: Puzzle, edit rng: random.Rng) -> (List<model.Card>, Bool) {
  if rng.chance(0.3) { puzzle = samples.with_random_clues(puzzle, edit rng) }
  expect_model_cards(puzzle, [1, 3, no_limit][rng.below(3)])
}

test "cards agree with a plain model, whether or not the tries run out" {
  set_time_limit(120s)
  var rng = random.new(6), sizes = Map<Int, Int>(), stopped = 0
  for _ in 0..300 {
    puzzle = if rng.chance(0.7) {
      samples.small_puzzle(edit rng)
    } else {
      samples.large_puzzle(edit rng)
    }

    (cards, ran_out) = expect_random_cards(puzzle, edit rng)
    for card in cards { sizes.increment(card.added.size) }
    stopped += Int(ran_out)
  }

  expect stopped >= 10 and every size in 0..=4 { (sizes.get(size) else 0) >= 5 }
}

test "cards agree with a plain model, on new puzzles" (seed: u64) {
  set_time_limit(120s)
  var rng = random.new(seed)
  _ = expect_random_cards(samples.small_puzzle(edit rng), edit rng)
}

test "dominoes on 4 by 4 need from 2 to 4 clues, which is the published range" {
  (cards, _) = expect_model_cards(puzzle_of("####/".repeat(4), [("##", 8)]), no_limit)
  expect Set.of(cards.map(card => card.added.size)).keys() == [2, 3, 4]
}

test "of two clues that begin alike, the one that runs out first comes first" {
  (cards, _) = expect_model_cards(puzzle_of("###", [("##", 1), ("#", 1)]), no_limit)
  expect cards.map(card => card.added) == [[[(0, 0)]]]
}

test "a search that's stopped gives no cards, even if it has found solutions" {
  findings = findings_of(puzzle_of("###/###", [("##", 3)]), 7, 1) else panic("it was ruled out")
  expect findings.total > 0 and findings.deck == Deck { is_complete: false }
}

test "each set of clues takes one try, and the limit may be used up" {
  // Either domino in the top left corner leaves two solutions, and the third in order leaves one.
  puzzle = puzzle_of("###/###/##.", [("##", 4)])
  findings = findings_of(puzzle) else panic("it was ruled out")
  problem = findings.problem
  var roster = Roster(problem.placements.size), searcher = search.Search(problem, no_limit)
  while searcher.find_next() { roster.add(searcher.laid()) }

  try_limit = each(0..4)
  deck = choose(roster, problem, Symmetries.of(puzzle, puzzle, problem), 1, try_limit)
  expect deck.is_complete == (try_limit >= 3)
}
