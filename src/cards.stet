// Chooses challenge cards. It tries the sets of one clue, then of two, and so on, each in the order
// that cards are printed in. So every card that it finds is the next one, however soon it's
// stopped.
import ./cover { Problem }
import ./lists { has_no_repeats }
import ./roster { Roster }
import ./search { StepLimit }
import ./subsets { Marks, Subset }
import ./symmetry { Symmetries }

part proofs/cards

// These are placements, and the clues are in reading order.
pub data Card { clues: List<Size>, solution: List<Size> }

pub data Deck { cards: List<Card> = [], is_complete: Bool }

// The card's clues leave just its solution, and no fewer clues would.
pub spec fn is_card_among(card: Card, solutions: [List<Size>]) -> Bool {
  opaque
  any number in 0..solutions.size { is_card_for(card, number, solutions) }
}

pub spec fn is_card_for(card: Card, number: Int, solutions: [List<Size>]) -> Bool {
  singles_out(card.clues, number, solutions)
    and has_no_repeats(card.solution)
    and (every index: Size { card.solution.has(index) == solutions[number].has(index) })
    and every other: Clues {
      if singles_out(other.placements, number, solutions) {
        other.placements.size >= card.clues.size
      }
    }
}

pub spec data Clues { placements: List<Size> }

pub spec fn singles_out(clues: [Size], number: Int, solutions: [List<Size>]) -> Bool {
  0 <= number < solutions.size
    and every at, laid in solutions { has_each(laid, clues) == (at == number) }
}

pub spec fn has_each(laid: [Size], clues: [Size]) -> Bool {
  every index in clues { laid.has(index) }
}

type Chooser {
  roster: read Roster,
  symmetries: read Symmetries,
  wanted: Int,
  tries_left: StepLimit,
  unsettled: Marks,               // The solutions that no set of clues has singled out yet.
  keys: Set<List<Size>> = Set(),  // Those of the cards' solutions.
  cards: List<Card> = [],
}
  claim @roster.holders.size == @symmetries.problem.placements.size
  claim every card in @cards { is_card_among(card, @roster.solutions) }

// The roster has to have every solution, and at least `wanted` that differ beyond symmetry.
pub fn choose(
  roster: Roster,
  problem: Problem,
  symmetries: Symmetries,
  wanted: Int,
  try_limit: StepLimit,
) -> Deck {
  proved require problem == symmetries.problem, roster.holders.size == problem.placements.size
  claim every card in result.cards { is_card_among(card, roster.solutions) }
  claim result.is_complete == (result.cards.size >= wanted)
  claim if succeeds { Subset.only_one_in.calls.size <= try_limit }

  var chooser = Chooser {
    roster,
    symmetries,
    wanted,
    tries_left: try_limit,
    unsettled: Marks(true),
  }

  if roster.count == 1 { chooser.settle(0, []) }
  proof no_clues_leave_every_solution(chooser.stage())

  all = Subset.below(roster.count)
  placements = List.filled_by(problem.placements.size, index => Size(index))
  candidates = chooser.useful(placements, proof_only([]), all)
    .sorted_by(index => problem.placements[index].squares[..])
  spec start = chooser.stage()
  for size in 1..candidates.size + 1 {
    invariant chooser.stage().follows(start) and chooser.wanted == wanted

    // The earlier rounds have settled every solution that fewer clues single out.
    invariant chooser.stage().has_settled_below(size)

    if chooser.has_enough() or not chooser.try_sets([], all, candidates, size) { break }
    proof round_settles_its_size(start, chooser.stage(), placements, candidates, size)
  }

  Deck { is_complete: chooser.has_enough(), cards: chooser.cards }
}

fn Chooser.has_enough(self) -> Bool { @cards.size >= @wanted }

// Tries each way to add `more` of the candidates to the chosen clues, which leave the solutions in
// `left`. Returns false if it stopped first, with enough cards or with no tries left.
//
// Only a whole set counts as a try, since each smaller one was counted in an earlier round.
fn Chooser.try_sets(
  edit self,
  chosen: [Size],
  left: Subset,
  candidates: [Size],
  more: Int,
) -> Bool {
  proved require more >= 1, is_left_by(left, chosen, @roster.solutions)
  proved require @stage().has_settled_below(chosen.size + more)
  claim @stage().follows((old self).stage()) and @wanted == old @wanted
  claim if result { @stage().has_tried(chosen, candidates, more) }
  claim Subset.only_one_in.calls.size == old @tries_left - @tries_left

  if more == 1 { return @try_last_clues(chosen, left, candidates) }

  spec start = @stage()
  useful = @useful(candidates, proof_only(chosen), left)
  for at, index in useful {
    // No set that has one of the clues before this one can settle anything more.
    invariant @stage().only_needs(useful[at..], chosen, useful, more)

    spec before = @stage()
    fewer = left.narrowed(@roster.holders[index])
    if not @try_sets(chosen + [index], fewer, useful[at + 1..], more - 1) { return false }
    proof one_clue_is_done_with(before, @stage(), chosen, useful, at, more)
  }

  proof {
    no_clue_is_left(@stage(), chosen, useful, more)
    useful_clues_are_enough(start, @stage(), chosen, candidates, useful, more)
  }

  true
}

fn Chooser.try_last_clues(edit self, chosen: [Size], left: Subset, candidates: [Size]) -> Bool {
  proved require is_left_by(left, chosen, @roster.solutions)
  proved require @stage().has_settled_below(chosen.size + 1)
  claim @stage().follows((old self).stage()) and @wanted == old @wanted
  claim if result { @stage().has_tried(chosen, candidates, 1) }
  claim Subset.only_one_in.calls.size == old @tries_left - @tries_left

  for index in candidates {
    if @tries_left == 0 { return false }
    @tries_left -= 1
    proof last_clue_singles_out(@roster, left, chosen, index)
    number = left.only_one_in(@roster.holders[index]) else continue
    @settle(number, chosen + [index])
    if @has_enough() { return false }
  }

  proof each_last_clue_is_tried(@stage(), chosen, candidates)
  true
}

// A clue is no use if it rules out none of these solutions, or all those that are unsettled.
fn Chooser.useful(
  self,
  candidates: [Size],
  chosen: ProofOnly<List<Size>>,
  left: Subset,
) -> List<Size> {
  proved require is_left_by(left, chosen, @roster.solutions)
  claim are_useful_ones(@stage(), chosen, candidates, result)

  candidates.filter(index => {
    holders = @roster.holders[index]
    left.has_any_in_both(holders, @unsettled) and not left.is_within(holders)
  })
}

// Makes a card of clues that single out a solution, unless it counts as one with an earlier card's.
fn Chooser.settle(edit self, number: Size, clues: [Size]) {
  proved require singles_out(clues, number, @roster.solutions),
    @stage().has_settled_below(clues.size)
  claim @stage().follows((old self).stage()) and not @unsettled.has(number)
  claim @wanted == old @wanted and @tries_left == old @tries_left

  if not @unsettled.has(number) { return }
  @unsettled.set(number, false)
  solution = @roster.solution(number)
  if @keys.add(@symmetries.key(solution)) { @cards.push(Card { clues, solution }) }
}
