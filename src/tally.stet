// Sums up solutions as they're found. There can be millions, so only a few are kept.
import ./cover { Problem }
import ./cuts { Cut, Frame, are_alike, count_distinct, has_forms_of, weight_of }
import ./symmetry { Symmetries }

part proofs/tally

pub type Tally {
  pub readonly symmetries: Symmetries,
  pub readonly max_examples: Int,
  pub readonly solutions: ProofOnly<List<List<Size>>> = proof_only([]),
  pub readonly total: Int = 0,
  // Each solution adds the number of symmetries that keep it. By Burnside's lemma, all the turned
  // and flipped forms of one solution add up to the board's number of symmetries.
  weight: Int = 0,
  examples_by_key: Map<List<Size>, List<Size>> = Map(),
}
  claim @total == @solutions.size
  claim @weight == weight_of(cuts_of(@solutions, @symmetries), @symmetries.poses)
  claim are_keyed_examples(
    @examples_by_key,
    @max_examples,
    cuts_of(@solutions, @symmetries),
    @symmetries,
  )

pub spec fn Tally.cuts(self) -> [Cut] { cuts_of(@solutions, @symmetries) }

spec fn cuts_of(solutions: [List<Size>], symmetries: Symmetries) -> [Cut] {
  symmetries.problem.cuts_by(solutions, symmetries.rest.board)
}

// No solution was added twice. If it's complete, each was added in all its turned and flipped
// forms.
pub spec fn Tally.has_each_once(self, is_complete: Bool) -> Bool {
  every cut in @cuts() { has_forms_of(cut, @cuts(), @symmetries.poses, is_complete) }
}

pub fn Tally.new(take symmetries: Symmetries, max_examples: Int) -> Tally {
  claim result.solutions.is_empty()
    and result.symmetries == symmetries
    and result.max_examples == max_examples

  Tally { symmetries, max_examples }
}

// Each solution has to be added just once.
pub fn Tally.add(edit self, problem: Problem, laid: [Size]) {
  require problem.is_solution(laid)
  proved require problem == @symmetries.problem
  claim @symmetries == old @symmetries and @max_examples == old @max_examples
  claim problem.is_solved_by(laid) and @solutions == old @solutions + [laid]

  spec (earlier, examples) = (@cuts(), @examples_by_key)
  spec cut = @symmetries.cut_by(laid)
  @solutions = proof_only(@solutions + [laid])
  prove cuts_of(@solutions, @symmetries) == earlier + [cut]
  @total += 1
  @weight += @symmetries.count_keeping(laid)
  if @examples_by_key.size < @max_examples {
    key = @symmetries.key(laid)
    spec example = laid.sorted()
    _ = @examples_by_key.get_or_insert(key, laid.sorted())
    proof example_is_new_if_key_is(
      examples, @examples_by_key, @max_examples, earlier, cut, key, example, @symmetries,
    )
  }
}

// The number of solutions that differ beyond turning or flipping the board. It's exact once every
// solution has been added, and until then it's a lower bound.
pub fn Tally.distinct(self) -> Int {
  spec exact = count_distinct(@cuts(), @symmetries.frame)
  claim if @has_each_once(true) { result == exact }
  claim if @has_each_once(false) { min(exact, 1) <= result <= exact }

  proof weight_gives_count(self)
  max(@weight.ceil_div(@symmetries.count()), @examples_by_key.size)
}

// The first solutions that were added, leaving out any that's an earlier one turned or flipped.
pub fn Tally.examples(self) -> List<List<Size>> {
  claim are_examples(cuts_of(result, @symmetries), @max_examples, @cuts(), @symmetries.frame)

  proof keyed_examples_differ(self)
  @examples_by_key.values()
}

// Each is one of the cuts, no two are alike, and there are as many as there can be up to the limit.
pub spec fn are_examples(examples: [Cut], limit: Int, cuts: [Cut], frame: Frame) -> Bool {
  examples.size == min(max(limit, 0), count_distinct(cuts, frame))
    and (every example in examples {
      any cut in cuts { cut.is_same(example) }
    })
    and every later in 0..examples.size {
      every at in 0..later { not are_alike(examples[at], examples[later], frame) }
    }
}
