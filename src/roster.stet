// Keeps every solution that's found, as the numbers of the solutions that have each placement.
//
// A search of a large board may find millions that differ in just one corner. So the first solution
// gives each placement's default, and only the placements that differ from it take any memory.
import bitset { BitSet }
import ./subsets { Marks }

pub type Roster {
  pub readonly holders: List<Marks>,
  pub readonly count: Size = 0,
  first: List<Size> = [],
}

pub fn Roster.new(placement_count: Size) -> Roster {
  claim result.holders.size == placement_count

  Roster { holders: List.filled(placement_count, Marks(false)) }
}

pub fn Roster.add(edit self, laid: [Size]) {
  claim @holders.size == old @holders.size

  if @count == 0 {
    for index in laid { @holders[index] = Marks(true) }
    @first = laid
  } else {
    solution = BitSet.of(laid)
    for index in @first { @holders[index].set(@count, solution.has(index)) }
    for index in laid { @holders[index].set(@count, true) }
  }

  @count += 1
}

// Returns a solution's placements in rising order.
pub fn Roster.solution(self, number: Size) -> List<Size> {
  claim every index in result { index < @holders.size }

  var laid = List<Size>()
  for index, marks in @holders {
    if marks.has(number) { laid.push(index) }
  }

  laid
}
