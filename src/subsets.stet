// Two kinds of sets of numbers. Each keeps 64 numbers to a word, since choosing cards intersects
// millions of sets of solutions. Word `at` has the numbers from 64 * at.
part proofs/subsets

// A set that only takes memory up to the last number that's an exception to its default.
pub type Marks { has_by_default: Bool, exceptions: List<u64> = [] }

pub fn Marks.new(has_by_default: Bool) -> Marks {
  claim every number: Size { result.has(number) == has_by_default }

  Marks { has_by_default }
}

pub fn Marks.has(self, number: Size) -> Bool {
  claim result == has_bit(@word(number / 64), number % 64)

  (@word(number / 64) & bit_for(number)) != 0
}

pub fn Marks.set(edit self, number: Size, is_member: Bool) {
  claim every other: Size {
    @has(other) == if other == number { is_member } else { (old self).has(other) }
  }

  if @has(number) == is_member { return }
  @exceptions.grow_to(max(@exceptions.size, number / 64 + 1), 0)
  @exceptions[number / 64] ^= bit_for(number)
}

fn Marks.word(self, at: Size) -> u64 {
  exceptions = @exceptions.get(at) else 0
  if @has_by_default { ~exceptions } else { exceptions }
}

fn bit_for(number: Size) -> u64 { u64(1) <<% (number % 64) }

type Block { at: Size, bits: u64 }
  claim @at < 1 << 50  // So each of its numbers is a Size.

inline fn Block.narrowed(self, marks: Marks) -> Block {
  claim result.at == @at
  claim every number: Size { result.has(number) == (@has(number) and marks.has(number)) }

  Block { at: @at, bits: @bits & marks.word(@at) }
}

inline fn Block.least(self) -> Size {
  proved require @bits != 0
  claim @has(result)

  Size(@at * 64 + @bits.trailing_zeros())
}

inline fn Block.has_several(self) -> Bool {
  proved require @bits != 0
  claim result == any other: Size { other != @least() and @has(other) }

  others = Block { at: @at, bits: @bits & (@bits - 1) }
  proof if others.bits != 0 { prove others.least() != @least() and @has(others.least()) }
  others.bits != 0
}

// A set that leaves out its empty words, so that it gets quicker as it's narrowed down.
pub type Subset { blocks: List<Block> }
  claim are_in_order(@blocks)

pub spec fn Subset.has(self, number: Size) -> Bool { is_in_blocks(number, @blocks) }

pub spec fn Subset.shares_only(self, marks: Marks, number: Size) -> Bool {
  every other: Size { (@has(other) and marks.has(other)) == (other == number) }
}

// The numbers from 0 to `count - 1`.
pub fn Subset.below(count: Size) -> Subset {
  claim every number: Size { result.has(number) == (number < count) } by {
    prove if number < count { result.blocks[number / 64].has(number) }
  }

  var blocks = List.filled_by(count / 64, at => Block { at, bits: u64.max_value() })
  if count % 64 > 0 {
    blocks.push(Block { at: count / 64, bits: bit_for(count) - 1 })
  }

  Subset { blocks }
}

pub fn Subset.narrowed(self, marks: Marks) -> Subset {
  claim every number: Size { result.has(number) == (@has(number) and marks.has(number)) }

  var blocks = List<Block>()
  for at, block in @blocks {
    invariant every kept in blocks {
      every later in @blocks[at..] { kept.at < later.at }
    }

    invariant every number: Size {
      is_in_blocks(number, blocks) == (is_in_blocks(number, @blocks[..at]) and marks.has(number))
    }

    shared = block.narrowed(marks)
    if shared.bits != 0 { blocks.push(shared) }
  }

  Subset { blocks }
}

pub fn Subset.is_within(self, marks: Marks) -> Bool {
  claim if result {
    every number: Size {
      if @has(number) { marks.has(number) }
    }
  }

  @blocks.all(block => block.narrowed(marks).bits == block.bits)
}

pub fn Subset.has_any_in_both(self, a: Marks, b: Marks) -> Bool {
  claim every number: Size {
    if @has(number) and a.has(number) and b.has(number) { result }
  }

  @blocks.any(block => block.narrowed(a).narrowed(b).bits != 0)
}

// Returns the number that's in both sets, or none unless there's exactly one.
pub fn Subset.only_one_in(self, marks: Marks) -> Size? {
  claim every number: Size { (result == number) == @shares_only(marks, number) }

  var found: Size? = none
  for at, block in @blocks {
    invariant every number: Size {
      (found == number) == (is_in_blocks(number, @blocks[..at]) and marks.has(number))
    }

    shared = block.narrowed(marks)
    if shared.bits == 0 { continue }
    least = shared.least()
    if found is some(earlier) {
      prove @has(earlier) and marks.has(earlier) and earlier != least
      return none
    }

    if shared.has_several() { return none }

    found = least
  }

  found
}
