// The turns and flips that leave a board and its clues looking the same, and what they do to its
// solutions.
import bitset { BitSet }
import ./cover { Problem }
import ./cuts { Cut, Frame, are_alike, are_symmetries, is_symmetry, ways_between }
import ./geometry { Move, Square, Turn, all_turns, are_indexes }
import ./puzzle { Clue, Puzzle }
import ./regions { Pose, Region, no_turn, region_of }
import ./tilings { cut_under, frame_of, is_remainder_of }

part proofs/symmetry

// For each such turn, `images` has the placement that each placement becomes. That includes the
// turn that does nothing, so there's always at least one.
pub type Symmetries {
  images: List<List<Size>>,
  pub readonly rest: ProofOnly<Puzzle>,
  pub readonly problem: ProofOnly<Problem>,
  pub readonly frame: ProofOnly<Frame>,
  pub readonly poses: ProofOnly<List<Pose>>,
}
  claim @problem.models(@rest)
  claim are_symmetries(@poses, @frame)
  claim are_images(@images, @poses, @problem, @rest.board)

pub spec fn Symmetries.cut_by(self, laid: [Size]) -> Cut { @problem.cut_by(laid, @rest.board) }

// `problem` is that of `rest`, which is what the puzzle's clues leave.
pub fn Symmetries.of(puzzle: Puzzle, rest: Puzzle, problem: Problem) -> Symmetries {
  proved require problem.models(rest), is_remainder_of(rest, puzzle), puzzle.board.size > 0
  claim result.rest == rest and result.problem == problem and result.frame == frame_of(puzzle)

  proof cover.model_is_well_formed(problem, rest)
  square_indexes = geometry.indexes(rest.board)
  placement_indexes = indexes_by_squares(problem)

  spec frame = frame_of(puzzle)
  spec var poses = List<Pose>()
  var images = List<List<Size>>()
  for at, turn in all_turns {
    invariant poses == symmetries_among(all_turns[..at], frame)

    // A move that keeps both the clues and the open squares keeps the whole board.
    move = geometry.move_in_place(puzzle.board, turn)
    proof tilings.symmetry_keeps_the_rest(puzzle, rest, move.pose())
    if not keeps_clues(puzzle.clues, move) { continue }
    moved = moved_squares(rest.board, move, square_indexes) else continue
    images.push(
      image_of(problem, moved, placement_indexes, proof_only(rest.board), proof_only(move.pose()))
    )
    spec poses = poses + [move.pose()]
  }

  proof all_symmetries_are_found(frame)
  Symmetries {
    images,
    rest: proof_only(rest),
    problem: proof_only(problem),
    frame: proof_only(frame),
    poses: proof_only(poses),
  }
}

fn indexes_by_squares(problem: Problem) -> Map<List<Size>, Size> {
  claim are_placement_indexes(result, problem)

  var indexes = Map<List<Size>, Size>()
  for index, placement in problem.placements { indexes[placement.squares] = index }
  indexes
}

// Says whether the move takes every clue onto a clue, whatever their names.
fn keeps_clues(clues: [Clue], move: Move) -> Bool {
  claim result == cut_under(clues).moved(move.pose()).is_same(cut_under(clues))

  var before = List<List<Square>>(), after = List<List<Square>>()
  for at, clue in clues {
    invariant are_drawings_of(before, cut_under(clues[..at]))
    invariant are_drawings_of(after, cut_under(clues[..at]).moved(move.pose()))

    before.push(in_reading_order(clue.squares))
    moved = clue.squares.map(square => square.moved(move))
    prove region_of(moved) == region_of(clue.squares).moved(move.pose())
    after.push(in_reading_order(moved))
  }

  proof same_drawings_are_same_cut(
    after,
    cut_under(clues).moved(move.pose()),
    before,
    cut_under(clues),
  )
  have_same_items(after, before)
}

fn have_same_items(a: [List<Square>], b: [List<Square>]) -> Bool {
  claim result == is_permutation(a, b)

  (first, second) = (a.sorted(), b.sorted())
  proof if is_permutation(a, b) { drawings_have_one_order(first, second) }
  first == second
}

fn in_reading_order(squares: [Square]) -> List<Square> {
  claim is_drawing_of(result, region_of(squares))

  squares.sorted()
}

// Returns the square that each open square becomes, or none if the move changes their outline.
fn moved_squares(open: [Square], move: Move, square_indexes: Map<Square, Size>) -> List<Size>? {
  spec pose = move.pose()
  proved require lists.has_no_repeats(open), are_indexes(square_indexes, open)
  claim (result is not none) == region_of(open).is_kept_by(pose)
  claim if result is some(moved) { are_moved_squares(moved, open, pose) }

  var moved = List<Size>()
  for square in open { moved.push(try square_indexes.get(square.moved(move))) }

  proof staying_on_board_is_symmetry(moved, open, pose)
  moved
}

fn image_of(
  problem: Problem,
  moved: [Size],
  placement_indexes: Map<List<Size>, Size>,
  board: ProofOnly<List<Square>>,
  pose: ProofOnly<Pose>,
) -> List<Size> {
  proved require problem.is_well_formed(), problem.square_count == board.size
  proved require are_moved_squares(moved, board, pose),
    are_placement_indexes(placement_indexes, problem)
  claim is_image(result, pose, problem, board)

  var image = List<Size>()
  for at, placement in problem.placements {
    invariant image.size == at
      and every done, index in image { is_moved_placement(done, index, pose, problem, board) }

    squares = placement.squares.map(square => moved[square]).sorted()
    proof moving_squares_moves_region(placement.squares, squares, moved, board, pose)
    image.push(
      placement_indexes.get(squares) else panic("every orientation of a piece has been placed")
    )
  }

  image
}

pub fn Symmetries.count(self) -> Int {
  claim result == @poses.size

  @images.size
}

// Counts the symmetries that turn a solution into itself.
pub fn Symmetries.count_keeping(self, laid: [Size]) -> Int {
  proved require @problem.is_solved_by(laid)
  claim result == ways_between(@cut_by(laid), @cut_by(laid), @poses)

  solution = BitSet.of(laid)
  var count = 0
  for at, image in @images {
    proof kept_solution_has_its_images(self, at, laid)
    if laid.all(index => solution.has(image[index])) { count += 1 }
  }

  count
}

// Two solutions have equal keys exactly when one is the other turned or flipped.
pub fn Symmetries.key(self, laid: [Size]) -> List<Size> {
  proved require @problem.has_placements(laid)
  claim @is_key_of(result, @cut_by(laid))

  views = @images.map(image => laid.map(index => image[index]).sorted())

  key = views.min() else panic("a board has at least one symmetry")
  proof least_view_is_key(self, laid, views, key)
  key
}

// The key is the least of all the sorted lists of placements that are like this cut.
pub spec fn Symmetries.is_key_of(self, key: List<Size>, cut: Cut) -> Bool {
  opaque
  @is_view_of(key, cut) and every view: List<Size> {
    if @is_view_of(view, cut) { not (view < key) }
  }
}

spec fn Symmetries.is_view_of(self, view: [Size], cut: Cut) -> Bool {
  @problem.has_placements(view)
    and view.sorted((a, b) => a < b)
    and are_alike(cut, @cut_by(view), @frame)
}
