// Why adding the pieces a size at a time reaches the total of every choice.
part of parts

import ../tilings { PieceChoice, copies_sized }

// The total is marked, or it's too large for the list.
spec fn is_marked_in(is_total: [Bool], total: Int) -> Bool {
  total >= 0 and (total >= is_total.size or is_total[total])
}

spec fn adds_copies(before: [Bool], after: [Bool], size: Int, copies: Int) -> Bool {
  after.size == before.size and every total, is_marked in before {
    every added in 0..=copies {
      if is_marked { is_marked_in(after, total + added * size) }
    }
  }
}

spec fn are_spare(spare: [Int], is_total: [Bool], size: Int, copies: Int) -> Bool {
  every total, left in spare {
    left <= copies
      and (is_total.get(total) != true or left == copies)
      and if spare.get(total - size) is some(earlier) { left >= earlier - 1 }
  }
}

proof fn each_copy_uses_one_spare(
  spare: [Int],
  is_total: [Bool],
  size: Size,
  copies: Int,
  total: Int,
  added: Int,
) {
  require are_spare(spare, is_total, size, copies), is_total.get(total) == true, added >= 0
  decreases added
  claim if spare.get(total + added * size) is some(left) { left >= copies - added }

  if added > 0 {
    each_copy_uses_one_spare(spare, is_total, size, copies, total, added - 1)
  }
}

proof fn spare_copies_mark_totals(
  spare: [Int],
  before: [Bool],
  after: [Bool],
  size: Size,
  copies: Int,
) {
  require spare.size == before.size, are_spare(spare, before, size, copies)
  require after == spare.map(left => left >= 0)
  claim adds_copies(before, after, size, copies)

  prove every total, is_marked in before {
    every added in 0..=copies {
      if is_marked { is_marked_in(after, total + added * size) }
    }
  } by {
    each_copy_uses_one_spare(spare, before, size, copies, total, added)
  }
}

spec fn is_made_of(choice: PieceChoice, pieces: [Piece], sizes: [Size]) -> Bool {
  choice.is_from(pieces) and every size in choice.sizes {
    any known in sizes { known == size }
  }
}

// The total is marked for every choice that has only these sizes.
spec fn marks_choices(is_total: [Bool], pieces: [Piece], sizes: [Size]) -> Bool {
  every choice: PieceChoice {
    if is_made_of(choice, pieces, sizes) { is_marked_in(is_total, choice.sizes.sum()) }
  }
}

proof fn size_is_taken_out(sizes: [Int], size: Int) {
  claim sizes.sum() == sizes.filter(other => other != size).sum() + sizes.count_of(size) * size
}

proof fn copies_are_added(
  before: [Bool],
  after: [Bool],
  size: Size,
  copies: Int,
  total: Int,
  added: Int,
) {
  require adds_copies(before, after, size, copies),
    is_marked_in(before, total),
    0 <= added <= copies
  claim is_marked_in(after, total + added * size)
}

proof fn one_more_size(before: [Bool], after: [Bool], pieces: [Piece], sizes: [Size], size: Size) {
  require marks_choices(before, pieces, sizes),
    adds_copies(before, after, size, copies_sized(size, pieces))
  claim marks_choices(after, pieces, sizes + [size])

  prove every choice: PieceChoice {
    if is_made_of(choice, pieces, sizes + [size]) { is_marked_in(after, choice.sizes.sum()) }
  } by {
    others = PieceChoice { sizes: choice.sizes.filter(other => other != size) }
    size_is_taken_out(choice.sizes, size)
    prove is_made_of(others, pieces, sizes)
    copies_are_added(
      before,
      after,
      size,
      copies_sized(size, pieces),
      others.sizes.sum(),
      choice.sizes.count_of(size),
    )
  }
}

proof fn all_sizes_mark_all_choices(is_total: [Bool], pieces: [Piece], sizes: [Size]) {
  require marks_choices(is_total, pieces, sizes),
    every piece in pieces { sizes.has(piece.squares.size) }
  claim every total, is_marked in is_total { is_marked or not can_add_up_to(total, pieces) }
}
