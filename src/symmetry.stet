// The turns and flips that leave a board looking the same, and what they do to its solutions.
import bitset { BitSet }
import ./cover { Problem }
import ./geometry { Square }

// For each such turn, `images` has the placement that each placement becomes. That includes the
// turn that does nothing, so there's always at least one.
pub type Symmetries { images: List<List<Size>> }

// `problem` has to be made from `board`.
pub fn Symmetries.of(board: [Square], problem: Problem) -> Symmetries {
  square_indexes = geometry.indexes(geometry.in_corner(board))
  var placement_indexes = Map<List<Size>, Size>()
  for index, placement in problem.placements { placement_indexes[placement.squares] = index }

  var images = List<List<Size>>()
  for turn in geometry.all_turns {
    moved = geometry.turned(board, turn).filter_map(square => square_indexes.get(square))
    if moved.size < board.size { continue }

    images.push(problem.placements.map(placement => {
      squares = placement.squares.map(square => moved[square]).sorted()
      placement_indexes.get(squares) else panic("every orientation of a piece has been placed")
    }))
  }

  Symmetries { images }
}

pub fn Symmetries.count(self) -> Int { @images.size }

// Counts the symmetries that turn a solution into itself.
pub fn Symmetries.count_keeping(self, laid: [Size]) -> Int {
  solution = BitSet.of(laid)
  @images.count(image => laid.all(index => solution.has(image[index])))
}

// Two solutions have equal keys exactly when one is the other turned or flipped.
pub fn Symmetries.key(self, laid: [Size]) -> List<Size> {
  views = @images.map(image => laid.map(index => image[index]).sorted())
  views.min() else panic("a board has at least one symmetry")
}
