// Tracks the placements that every solution has, without keeping the solutions.
import bitset { BitSet }

pub type Common {
  // This is none until there's a solution.
  pub readonly placements: List<Size>? = none,
  pub readonly solutions: ProofOnly<List<List<Size>>> = proof_only([]),
}
  claim (@placements is none) == (@solutions.size == 0)
  claim if @placements is some(placements) {
    every index: Size {
      placements.has(index) == every laid in @solutions { laid.has(index) }
    }
  }

pub fn Common.new() -> Common {
  claim result.solutions.size == 0

  Common {}
}

pub fn Common.add(edit self, laid: [Size]) {
  claim @solutions == old @solutions + [laid]

  if edit @placements is some(placements) {
    solution = BitSet.of(laid)
    placements.retain(index => solution.has(index))
  } else {
    @placements = laid.sorted()
  }

  @solutions = proof_only(@solutions + [laid])
}
