// The argument about parts. No piece can lie in two separate parts of the board, so some choice of
// the pieces has to have just as many squares as each part.
import ./adjacency
import ./geometry { Square }
import ./lists { has_no_repeats }
import ./puzzle { Piece, Puzzle, are_joined }
import ./regions { region_of }
import ./tilings { Layout, can_add_up_to, has_unfillable_part, is_tiling }

part proofs/parts, proofs/totals

pub data Mismatch { first: Square, size: Size }

// Finds the smallest part that's at fault, and among equals the first on the board.
pub fn mismatch(rest: Puzzle) -> Mismatch? {
  proved require has_no_repeats(rest.board), are_joined(rest.pieces)
  claim if result is some(fault) { has_unfillable_part(rest, fault.first, fault.size) }
  claim every layout: Layout {
    if is_tiling(rest, layout.poses) { result is none }
  }

  is_total = totals_up_to(rest.board.size, rest.pieces)
  at_fault = adjacency.parts(rest.board).filter(part => not is_total[part.size])
  part = try at_fault.min_by(part => part.size)
  proof unfillable_part_rules_out(rest, region_of(part), part[0])
  Mismatch { first: part[0], size: part.size }
}

// Says of each number of squares, from 0 to `most`, whether some choice of the pieces has that
// many. It makes one pass for each size of piece, however many names and copies have that size.
fn totals_up_to(most: Size, pieces: [Piece]) -> List<Bool> {
  claim result.size == most + 1
  claim every total, is_marked in result { is_marked or not can_add_up_to(total, pieces) }

  sizes = Set.of(pieces.map(piece => piece.squares.size)).keys()
  var is_total = List.filled_by(most + 1, total => total == 0)
  for at, size in sizes {
    invariant is_total.size == most + 1 and marks_choices(is_total, pieces, sizes[..at])

    copies = pieces.sum(piece => if piece.squares.size == size { piece.count } else { 0 })
    spec before = is_total
    is_total = marks_with_size(is_total, size, copies)
    proof one_more_size(before, is_total, pieces, sizes[..at], size)
  }

  proof all_sizes_mark_all_choices(is_total, pieces, sizes)
  is_total
}

// Marks each total that adds up to this many pieces of one size to a total that's marked already.
fn marks_with_size(is_total: [Bool], size: Size, copies: Int) -> List<Bool> {
  proved require copies >= 0
  claim adds_copies(is_total, result, size, copies)

  // For each total, this is the most copies that are left once it's reached. It's negative if the
  // total can't be reached.
  var spare = List<Int>()
  for total, is_marked in is_total {
    // Going up by `size` uses at most one more copy.
    invariant spare.size == total and are_spare(spare, is_total, size, copies)

    by_adding_one = if total >= size { spare[total - size] - 1 } else { -1 }
    spare.push(if is_marked { copies } else { by_adding_one })
  }

  marks = spare.map(left => left >= 0)
  proof spare_copies_mark_totals(spare, is_total, marks, size, copies)
  marks
}
