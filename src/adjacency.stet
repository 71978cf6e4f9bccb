// Finds which squares are joined edge to edge, by spreading from a square to its neighbors.
import ./geometry { Square }
import ./regions { region_of }

part proofs/spreading

// Says whether the squares hold together edge to edge. Touching at a corner isn't enough.
pub fn is_joined(squares: [Square]) -> Bool {
  claim if result { region_of(squares).is_joined() }

  parts(squares).size <= 1
}

// Splits the squares into whole groups that are joined edge to edge. Each begins with the square
// that it has earliest in the list, and they come in the order of those.
pub fn parts(squares: [Square]) -> List<List<Square>> {
  claim every part in result {
    part.size > 0 and region_of(part).is_part_of(region_of(squares))
  }

  claim every square in squares {
    any part in result { part.has(square) }
  }

  var unreached = Set.of(squares), found = List<List<Square>>()
  for at, square in squares {
    invariant are_unreached(unreached, squares)
    invariant every done in squares[..at] { not unreached.has(done) }
    invariant every other in squares {
      unreached.has(other) or any part in found { part.has(other) }
    }

    spec before = unreached
    if not unreached.swap_remove(square) { continue }
    part = spread_from(square, edit unreached)
    proof spreading_finds_a_part(squares, before, unreached, part)
    found.push(part)
  }

  found
}

// Returns `first` and the unreached squares that are joined to it, which it takes out of the set.
fn spread_from(first: Square, edit unreached: Set<Square>) -> List<Square> {
  proved require not unreached.has(first)
  claim is_spread(result, first, old unreached, unreached) and touches_none(result, unreached)

  var part: List<Square> = [first], visited: Size = 0
  while visited < part.size {
    invariant is_spread(part, first, old unreached, unreached)
    invariant visited <= part.size and touches_none(part[..visited], unreached)

    square = part[visited]
    neighbors = neighbors_of(square)
    for at, neighbor in neighbors {
      invariant is_spread(part, first, old unreached, unreached)
      invariant visited < part.size
        and part[visited] == square
        and touches_none(part[..visited], unreached)
      invariant every done in 0..at { not unreached.has(neighbors[done]) }

      proof neighbor_extends_chain(part, visited, neighbor)
      if unreached.swap_remove(neighbor) { part.push(neighbor) }
    }

    visited += 1
  }

  part
}

fn neighbors_of(square: Square) -> [Square; 4] {
  claim every other: Square { result.has(other) == touch(square, other) }

  [square.shifted(-1, 0), square.shifted(1, 0), square.shifted(0, -1), square.shifted(0, 1)]
}
