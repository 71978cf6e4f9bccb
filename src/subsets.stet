// Two kinds of sets of numbers. Each keeps 64 numbers to a word, since choosing cards intersects
// millions of sets of solutions. Word `at` has the numbers from 64 * at.

// A set that only takes memory up to the last number that's an exception to its default.
pub type Marks { has_by_default: Bool, exceptions: List<u64> = [] }

pub fn Marks.new(has_by_default: Bool) -> Marks { Marks { has_by_default } }

pub fn Marks.has(self, number: Size) -> Bool { (@word(number / 64) & bit_for(number)) != 0 }

pub fn Marks.set(edit self, number: Size, is_member: Bool) {
  if @has(number) == is_member { return }
  @exceptions.grow_to(max(@exceptions.size, number / 64 + 1), 0)
  @exceptions[number / 64] ^= bit_for(number)
}

fn Marks.word(self, at: Size) -> u64 {
  exceptions = @exceptions.get(at) else 0
  if @has_by_default { ~exceptions } else { exceptions }
}

fn bit_for(number: Size) -> u64 { u64(1) <<% (number % 64) }

type Block { at: Size, bits: u64 }

// A set that leaves out its empty words, so that it gets quicker as it's narrowed down.
pub type Subset { blocks: List<Block> }

// The numbers from 0 to `count - 1`.
pub fn Subset.below(count: Size) -> Subset {
  var blocks = List.filled_by(count / 64, at => Block { at, bits: u64.max_value() })
  if count % 64 > 0 {
    blocks.push(Block { at: count / 64, bits: bit_for(count) - 1 })
  }

  Subset { blocks }
}

pub fn Subset.narrowed(self, marks: Marks) -> Subset {
  var blocks = List<Block>()
  for block in @blocks {
    bits = block.bits & marks.word(block.at)
    if bits != 0 { blocks.push(Block { at: block.at, bits }) }
  }

  Subset { blocks }
}

pub fn Subset.is_within(self, marks: Marks) -> Bool {
  @blocks.all(block => (block.bits & ~marks.word(block.at)) == 0)
}

pub fn Subset.has_any_in_both(self, a: Marks, b: Marks) -> Bool {
  @blocks.any(block => (block.bits & a.word(block.at) & b.word(block.at)) != 0)
}

// Returns the number that's in both sets, or none unless there's exactly one.
pub fn Subset.only_one_in(self, marks: Marks) -> Size? {
  var found: Size? = none
  for block in @blocks {
    bits = block.bits & marks.word(block.at)
    if bits == 0 { continue }
    if found is not none or (bits & (bits - 1)) != 0 { return none }
    found = Size(block.at * 64 + bits.trailing_zeros())
  }

  found
}
