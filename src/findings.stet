// Runs the search to its end or its limit, and sums up the solutions that it finds.
import ./cards { Deck }
import ./common { Common }
import ./cover { Problem }
import ./cuts { Cut, are_alike, count_distinct, times_among }
import ./decks { are_enough_cards, are_fair_cards, deck_for }
import ./puzzle { Puzzle }
import ./regions { Region }
import ./roster { Roster }
import ./search { Progress, Search, StepLimit }
import ./subsets
import ./symmetry { Symmetries }
import ./tally { Tally, are_examples }
import ./tilings {
  are_tilings, frame_of, has_different_solutions, has_solution, is_completed_by, is_remainder_of,
  is_tiled_by,
}

part proofs/findings

// If the search didn't finish, these only cover the solutions that it found. They leave out the
// clues, which every solution has.
pub data Findings {
  rest: Puzzle,  // What the clues leave, which is what `problem` is made from.
  problem: Problem,
  progress: Progress,
  found: ProofOnly<List<Cut>>,
  total: Int,                  // This counts turned and flipped solutions separately.
  distinct: Int,               // This doesn't. It's a lower bound if the search didn't finish.
  examples: List<List<Size>>,  // Some distinct solutions.
  common: List<Size>,
  deck: Deck,  // This is complete and empty if no cards were asked for.
}

// `found` has only ways to complete the clues, and has none twice. If the search finished, it has
// them all.
pub spec fn Findings.lists_tilings_of(self, puzzle: Puzzle) -> Bool {
  @total == @found.size and are_tilings(@found, puzzle, @progress.is_finished)
}

// The count apart from symmetry is that of `found`, or a lower bound if the search didn't finish.
pub spec fn Findings.has_distinct_count(self, puzzle: Puzzle) -> Bool {
  exact = count_distinct(@found, frame_of(puzzle))
  if @progress.is_finished { @distinct == exact } else { min(exact, 1) <= @distinct <= exact }
}

pub spec fn Findings.has_examples(self, puzzle: Puzzle, limit: Int) -> Bool {
  are_examples(@problem.cuts_by(@examples, @rest.board), limit, @found, frame_of(puzzle))
}

// The common placements are the regions that every tiling in `found` has.
pub spec fn Findings.has_common_placements(self) -> Bool {
  is_shared_by(@problem.cut_by(@common, @rest.board), @found)
}

pub spec fn is_shared_by(common: Cut, found: [Cut]) -> Bool {
  opaque
  every region: Region {
    (common.times_has(region) > 0)
      == (found.size > 0 and every cut in found { cut.times_has(region) > 0 })
  }
}

pub spec fn Findings.has_fair_cards(self, puzzle: Puzzle) -> Bool {
  are_fair_cards(@deck.cards, @problem, @rest, puzzle)
}

pub spec fn Findings.has_enough_cards(self, limit: Int) -> Bool {
  are_enough_cards(@deck.cards, limit, @progress, @distinct)
}

pub fn search_for_solutions(
  puzzle: Puzzle,
  rest: Puzzle,
  take problem: Problem,
  step_limit: StepLimit,
  max_examples: Int,
  max_cards: Int,
) -> Findings {
  proved require problem.models(rest), is_remainder_of(rest, puzzle), puzzle.board.size > 0
  claim result.lists_tilings_of(puzzle) and result.has_common_placements()
  claim result.has_distinct_count(puzzle) and result.has_examples(puzzle, max_examples)
  claim result.has_fair_cards(puzzle)
    and result.deck.is_complete == result.has_enough_cards(max_cards)
  claim result.progress.steps <= step_limit
    and (result.progress.is_finished or result.progress.steps == step_limit)
  claim search.Position.lay.calls.size == result.progress.steps
  claim if succeeds { subsets.Subset.only_one_in.calls.size <= step_limit }

  proof cover.model_is_well_formed(problem, rest)
  var tally = Tally(Symmetries.of(puzzle, rest, problem), max_examples), common = Common()
  var roster = Roster(if max_cards > 0 { problem.placements.size } else { 0 })
  var searcher = Search(problem, step_limit)
  while searcher.find_next() {
    invariant searcher.problem() == problem and searcher.step_limit == step_limit
    invariant tally.symmetries.problem == problem and tally.symmetries.rest == rest
    invariant tally.symmetries.frame == frame_of(puzzle) and tally.max_examples == max_examples
    invariant search.Position.lay.calls.size == searcher.steps
    invariant tally.solutions == searcher.found and common.solutions == searcher.found
    invariant max_cards <= 0
      or (roster.solutions == searcher.found and roster.holders.size == problem.placements.size)
    invariant every laid in searcher.found { problem.is_solved_by(laid) }

    laid = searcher.laid()

    // allow(slow-guard): every solution is meant to be checked before it's counted.
    tally.add(problem, laid)
    common.add(laid)
    if max_cards > 0 { roster.add(laid) }
  }

  progress = searcher.progress()
  proof {
    search_lists_tilings(searcher, puzzle, rest)
    tally_has_each_once(tally, puzzle, progress.is_finished)
    common_placements_are_shared_regions(problem, rest, common)
  }

  deck = deck_for(proof_only(puzzle), problem, roster, tally, progress, max_cards, step_limit)
  Findings {
    rest,
    problem,
    progress,
    found: proof_only(problem.cuts_by(searcher.found, rest.board)),
    total: tally.total,
    distinct: tally.distinct(),
    examples: tally.examples(),
    common: common.placements else [],
    deck,
  }
}
