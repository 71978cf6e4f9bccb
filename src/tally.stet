// Sums up solutions as they're found. There can be millions, so only a few are kept.
import ./cover { Problem }
import ./symmetry { Symmetries }

pub type Tally {
  pub readonly symmetries: Symmetries,
  max_examples: Int,
  pub readonly solutions: ProofOnly<List<List<Size>>> = proof_only([]),
  pub readonly total: Int = 0,
  // Each solution adds the number of symmetries that keep it. By Burnside's lemma, all the turned
  // and flipped forms of one solution add up to the board's number of symmetries.
  weight: Int = 0,
  examples_by_key: Map<List<Size>, List<Size>> = Map(),
}
  claim @total == @solutions.size

pub fn Tally.new(take symmetries: Symmetries, max_examples: Int) -> Tally {
  claim result.solutions.is_empty() and result.symmetries == symmetries

  Tally { symmetries, max_examples }
}

// Each solution has to be added just once.
pub fn Tally.add(edit self, problem: Problem, laid: [Size]) {
  require problem.is_solution(laid)
  proved require problem == @symmetries.problem
  claim @symmetries == old @symmetries
  claim problem.is_solved_by(laid) and @solutions == old @solutions + [laid]

  @solutions = proof_only(@solutions + [laid])
  @total += 1
  @weight += @symmetries.count_keeping(laid)
  if @examples_by_key.size < @max_examples {
    _ = @examples_by_key.get_or_insert(@symmetries.key(laid), laid.sorted())
  }
}

// The number of solutions that differ beyond turning or flipping the board. It's exact once every
// solution has been added, and until then it's a lower bound.
pub fn Tally.distinct(self) -> Int {
  max(@weight.ceil_div(@symmetries.count()), @examples_by_key.size)
}

// The first solutions that were added, leaving out any that's an earlier one turned or flipped.
pub fn Tally.examples(self) -> List<List<Size>> { @examples_by_key.values() }
