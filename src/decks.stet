// Decides how many cards a search's solutions give, and what they promise about the puzzle as it
// was drawn. The choosing is in cards.stet, which only knows of placements.
import ./cards { Card, Deck }
import ./cover { Problem }
import ./puzzle { Puzzle }
import ./roster { Roster }
import ./search { Progress, StepLimit }
import ./subsets
import ./tally { Tally }
import ./tilings { are_tilings, is_fair_card, is_remainder_of }

part proofs/decks

pub spec fn are_fair_cards(cards: [Card], problem: Problem, rest: Puzzle, puzzle: Puzzle) -> Bool {
  every card in cards {
    is_fair_card(
      problem.cut_by(card.clues, rest.board),
      problem.cut_by(card.solution, rest.board),
      puzzle,
    )
  }
}

// Cards need a finished search, and one card for each distinct solution is enough.
pub spec fn are_enough_cards(cards: [Card], limit: Int, progress: Progress, distinct: Int) -> Bool {
  limit <= 0 or (progress.is_finished and cards.size >= min(limit, distinct))
}

// The tally has every solution that the search found, and so does the roster if cards are wanted.
pub fn deck_for(
  puzzle: ProofOnly<Puzzle>,
  problem: Problem,
  roster: Roster,
  tally: Tally,
  progress: Progress,
  max_cards: Int,
  try_limit: StepLimit,
) -> Deck {
  spec rest = tally.symmetries.rest
  proved require problem == tally.symmetries.problem, is_remainder_of(rest, puzzle)
  proved require are_tilings(tally.cuts(), puzzle, progress.is_finished),
    every laid in tally.solutions { problem.is_solved_by(laid) }
  proved require max_cards <= 0
    or (roster.solutions == tally.solutions and roster.holders.size == problem.placements.size)
  claim are_fair_cards(result.cards, problem, rest, puzzle)
  claim result.is_complete == are_enough_cards(result.cards, max_cards, progress, tally.distinct())
  claim if succeeds { subsets.Subset.only_one_in.calls.size <= try_limit }

  if max_cards <= 0 or not progress.is_finished { return Deck { is_complete: max_cards <= 0 } }

  deck =
    cards.choose(roster, problem, tally.symmetries, min(max_cards, tally.distinct()), try_limit)
  prove every card in deck.cards {
    is_fair_card(
      problem.cut_by(card.clues, rest.board),
      problem.cut_by(card.solution, rest.board),
      puzzle,
    )
  } by {
    card_is_fair(card, tally.solutions, problem, puzzle, rest)
  }

  deck
}
