// Keeps every solution that's found, as the numbers of the solutions that have each placement.
//
// A search of a large board may find millions that differ in just one corner. So the first solution
// gives each placement's default, and only the placements that differ from it take any memory.
import bitset { BitSet }
import ./lists { has_no_repeats }
import ./subsets { Marks }

pub type Roster {
  pub readonly holders: List<Marks>,
  pub readonly count: Size = 0,
  first: List<Size> = [],
  pub readonly solutions: ProofOnly<List<List<Size>>> = proof_only([]),
}
  claim @count == @solutions.size and (@count > 0 or @first.is_empty())
  claim every laid in @solutions {
    every index in laid { index < @holders.size }
  }
  claim every index, marks in @holders {
    every number: Size {
      marks.has(number)
        == if number < @count { @solutions[number].has(index) } else { @first.has(index) }
    }
  }

pub fn Roster.new(placement_count: Size) -> Roster {
  claim result.holders.size == placement_count and result.solutions.is_empty()

  Roster { holders: List.filled(placement_count, Marks(false)) }
}

pub fn Roster.add(edit self, laid: [Size]) {
  proved require every index in laid { index < @holders.size }
  claim @holders.size == old @holders.size and @solutions == old @solutions + [laid]

  if @count == 0 {
    for index in laid { @holders[index] = Marks(true) }
    @first = laid
  } else {
    solution = BitSet.of(laid)
    mark_each(edit @holders, @first, @count, solution)
    mark_each(edit @holders, laid, @count, solution)
  }

  @count += 1
  @solutions = proof_only(@solutions + [laid])
}

// Records whether the solution with this number has each of these placements.
fn mark_each(edit holders: [Marks], placements: [Size], number: Size, solution: BitSet) {
  claim are_marked(old holders, holders, placements, number, solution)

  for at, index in placements {
    invariant are_marked(old holders, holders, placements[..at], number, solution)

    holders[index].set(number, solution.has(index))
  }
}

spec fn are_marked(
  before: [Marks],
  after: [Marks],
  placements: [Size],
  number: Size,
  solution: BitSet,
) -> Bool {
  before.size == after.size and every index, marks in after {
    every other: Size {
      marks.has(other)
        == if other == number and placements.has(index) {
          solution.has(index)
        } else {
          before[index].has(other)
        }
    }
  }
}

// Returns a solution's placements in rising order.
pub fn Roster.solution(self, number: Size) -> List<Size> {
  proved require number < @count
  claim has_no_repeats(result)
    and every index: Size { result.has(index) == @solutions[number].has(index) }

  var laid = List<Size>()
  for index, marks in @holders {
    invariant every other: Size {
      laid.has(other) == (other < index and @solutions[number].has(other))
    }

    if marks.has(number) { laid.push(index) }
  }

  laid
}
