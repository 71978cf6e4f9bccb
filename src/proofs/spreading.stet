// Why spreading from a square to its neighbors finds a whole part.
part of geometry

spec fn touch(a: Square, b: Square) -> Bool { spot_of(a).touches(spot_of(b)) }

spec fn touches_none(part: [Square], others: Set<Square>) -> Bool {
  every square in part {
    every other: Square {
      if touch(square, other) { not others.has(other) }
    }
  }
}

// These are some of the squares, and they touch none of those that have been reached.
spec fn are_unreached(unreached: Set<Square>, squares: [Square]) -> Bool {
  every square: Square {
    if unreached.has(square) {
      squares.has(square) and every other in squares {
        if touch(square, other) { unreached.has(other) }
      }
    }
  }
}

// The part is a chain from `first`, and its other squares are those that were taken out of the set.
spec fn is_spread(part: [Square], first: Square, before: Set<Square>, after: Set<Square>) -> Bool {
  part.size > 0
    and part[0] == first
    and has_no_repeats(part)
    and region_of(part).is_chain()
    and (every square in part { square == first or before.has(square) })
    and every square: Square {
      after.has(square) == (before.has(square) and not part.has(square))
    }
}

proof fn neighbor_extends_chain(part: [Square], from: Int, neighbor: Square) {
  require region_of(part).is_chain(), 0 <= from < part.size, touch(part[from], neighbor)
  claim region_of(part + [neighbor]).is_chain()

  spots = region_of(part + [neighbor]).spots
  prove spots[from].touches(spots[part.size])
  prove every at, spot in region_of(part).spots { spots[at] == spot }
}

proof fn spreading_finds_a_part(
  squares: [Square],
  before: Set<Square>,
  after: Set<Square>,
  part: [Square],
) {
  require are_unreached(before, squares), touches_none(part, after)
  require has_no_repeats(part),
    region_of(part).is_chain(),
    every square in part { before.has(square) }
  require every square: Square {
    after.has(square) == (before.has(square) and not part.has(square))
  }

  claim are_unreached(after, squares) and region_of(part).is_part_of(region_of(squares))

  spots_repeat_alike(part)
  regions.chain_is_joined(region_of(part))
}

proof fn only_part_is_joined(part: [Square], squares: [Square]) {
  require part.is_empty() or region_of(part).is_part_of(region_of(squares))
  require every square in squares { part.has(square) }
  claim region_of(squares).is_joined()

  if part.is_empty() {
    regions.chain_is_joined(region_of(squares))
  } else {
    prove region_of(squares).is_inside(region_of(part))
  }
}
