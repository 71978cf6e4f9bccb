// Why spreading from a square to its neighbors finds a whole part.
part of adjacency

import ../lists { has_no_repeats }
import ../regions { spot_of }

spec fn touch(a: Square, b: Square) -> Bool { spot_of(a).touches(spot_of(b)) }

spec fn touches_none(part: [Square], others: Set<Square>) -> Bool {
  every square in part {
    every other: Square {
      if touch(square, other) { not others.has(other) }
    }
  }
}

// These are some of the squares, and they touch none of those that have been reached.
spec fn are_unreached(unreached: Set<Square>, squares: [Square]) -> Bool {
  every square: Square {
    if unreached.has(square) {
      squares.has(square) and every other in squares {
        if touch(square, other) { unreached.has(other) }
      }
    }
  }
}

// The part is a chain from `first`, and its other squares are those that were taken out of the set.
spec fn is_spread(part: [Square], first: Square, before: Set<Square>, after: Set<Square>) -> Bool {
  part.size > 0
    and part[0] == first
    and has_no_repeats(part)
    and region_of(part).is_chain()
    and (every square in part { square == first or before.has(square) })
    and every square: Square {
      after.has(square) == (before.has(square) and not part.has(square))
    }
}

proof fn neighbor_extends_chain(part: [Square], from: Int, neighbor: Square) {
  require region_of(part).is_chain(), 0 <= from < part.size, touch(part[from], neighbor)
  claim region_of(part + [neighbor]).is_chain()
}

proof fn spreading_finds_a_part(
  squares: [Square],
  before: Set<Square>,
  after: Set<Square>,
  part: [Square],
) {
  require are_unreached(before, squares), touches_none(part, after)
  require has_no_repeats(part),
    region_of(part).is_chain(),
    every square in part { before.has(square) }
  require every square: Square {
    after.has(square) == (before.has(square) and not part.has(square))
  }

  claim are_unreached(after, squares) and region_of(part).is_part_of(region_of(squares))

  geometry.spots_repeat_alike(part)
  regions.chain_is_joined(region_of(part))
}
