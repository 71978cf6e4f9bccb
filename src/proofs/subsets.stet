// Which numbers some blocks have.
part of subsets

spec fn Block.has(self, number: Size) -> Bool { number / 64 == @at and has_bit(@bits, number % 64) }

spec fn is_in_blocks(number: Size, blocks: [Block]) -> Bool {
  any block in blocks { block.has(number) }
}

spec fn are_in_order(blocks: [Block]) -> Bool {
  every later in 0..blocks.size {
    every at in 0..later { blocks[at].at < blocks[later].at }
  }
}
