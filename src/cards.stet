// Chooses challenge cards. It tries the sets of one clue, then of two, and so on, each in the order
// that cards are printed in. So every card that it finds is the next one, however soon it's
// stopped.
import ./cover { Problem }
import ./roster { Roster }
import ./search { StepLimit }
import ./subsets { Marks, Subset }
import ./symmetry { Symmetries }

// These are placements, and the clues are in reading order.
pub data Card { clues: List<Size>, solution: List<Size> }

pub data Deck { cards: List<Card> = [], is_complete: Bool }

type Chooser {
  roster: read Roster,
  symmetries: read Symmetries,
  wanted: Int,
  tries_left: Int,
  unsettled: Marks,               // The solutions that no set of clues has singled out yet.
  keys: Set<List<Size>> = Set(),  // Those of the cards' solutions.
  cards: List<Card> = [],
}
  claim @roster.holders.size == @symmetries.problem.placements.size

// The roster has to have every solution, and at least `wanted` that differ beyond symmetry.
pub fn choose(
  roster: Roster,
  problem: Problem,
  symmetries: Symmetries,
  wanted: Int,
  try_limit: StepLimit,
) -> Deck {
  proved require problem == symmetries.problem, roster.holders.size == problem.placements.size

  var chooser = Chooser {
    roster,
    symmetries,
    wanted,
    tries_left: try_limit,
    unsettled: Marks(true),
  }

  if roster.count == 1 { chooser.settle(0, []) }

  all = Subset.below(roster.count)
  placements = List.filled_by(problem.placements.size, index => Size(index))
  candidates =
    chooser.useful(placements, all).sorted_by(index => problem.placements[index].squares[..])
  for size in 1..=candidates.size {
    if chooser.has_enough() or not chooser.try_sets([], all, candidates, size) { break }
  }

  Deck { is_complete: chooser.has_enough(), cards: chooser.cards }
}

fn Chooser.has_enough(self) -> Bool { @cards.size >= @wanted }

// Tries each way to add `more` of the candidates to the chosen clues, which leave the solutions in
// `left`. Returns false if it stopped first, with enough cards or with no tries left.
//
// Only a whole set counts as a try, since each smaller one was counted in an earlier round.
fn Chooser.try_sets(
  edit self,
  chosen: [Size],
  left: Subset,
  candidates: [Size],
  more: Int,
) -> Bool {
  if more == 1 { return @try_last_clues(chosen, left, candidates) }

  useful = @useful(candidates, left)
  for at, index in useful {
    fewer = left.narrowed(@roster.holders[index])
    if not @try_sets(chosen + [index], fewer, useful[at + 1..], more - 1) { return false }
  }

  true
}

fn Chooser.try_last_clues(edit self, chosen: [Size], left: Subset, candidates: [Size]) -> Bool {
  for index in candidates {
    if @tries_left == 0 { return false }
    @tries_left -= 1
    number = left.only_one_in(@roster.holders[index]) else continue
    @settle(number, chosen + [index])
    if @has_enough() { return false }
  }

  true
}

// A clue is no use if it rules out none of these solutions, or all those that are unsettled.
fn Chooser.useful(self, candidates: [Size], left: Subset) -> List<Size> {
  candidates.filter(index => {
    holders = @roster.holders[index]
    left.has_any_in_both(holders, @unsettled) and not left.is_within(holders)
  })
}

// Makes a card of clues that single out a solution, unless it counts as one with an earlier card's.
fn Chooser.settle(edit self, number: Size, clues: [Size]) {
  if not @unsettled.has(number) { return }
  @unsettled.set(number, false)
  solution = @roster.solution(number)
  if @keys.add(@symmetries.key(solution)) { @cards.push(Card { clues, solution }) }
}
