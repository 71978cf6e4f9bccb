// Why the images are those of exactly the board's symmetries, and why keys tell solutions apart.
part of symmetry

import ../cover { region_at }
import ../lists { has_all, has_no_repeats }
import ../regions { spot_of }

spec fn symmetries_among(turns: [Turn], frame: Frame) -> [Pose] {
  last = turns.last() else return []
  earlier = symmetries_among(turns[..turns.size - 1], frame)
  pose = frame.board.pose_in_place(last)
  if is_symmetry(pose, frame) { earlier + [pose] } else { earlier }
}

proof fn symmetry_is_in_place(pose: Pose, board: Region) {
  require board.spots.size > 0, board.is_kept_by(pose)
  claim pose == board.pose_in_place(pose.turn)

  slide = board.corner_pose(no_turn)
  regions.corner_pose_reaches_corner(board, no_turn)
  regions.landings_chain(board, pose, board, slide, board.moved(slide))
  regions.corner_decides_pose(board, pose.then(slide), board.corner_pose(pose.turn))
}

proof fn symmetries_follow_turns(turns: [Turn], frame: Frame, pose: Pose) {
  require frame.board.spots.size > 0
  claim symmetries_among(turns, frame).count_of(pose)
    == if is_symmetry(pose, frame) { turns.count_of(pose.turn) } else { 0 }

  if is_symmetry(pose, frame) { symmetry_is_in_place(pose, frame.board) }
  if turns.size > 0 {
    symmetries_follow_turns(turns[..turns.size - 1], frame, pose)
  }
}

proof fn all_symmetries_are_found(frame: Frame) {
  require frame.board.spots.size > 0
  claim are_symmetries(symmetries_among(all_turns, frame), frame)

  prove every pose: Pose {
    symmetries_among(all_turns, frame).count_of(pose) == Int(is_symmetry(pose, frame))
  } by {
    symmetries_follow_turns(all_turns, frame, pose)
  }
}

// Each drawing is in reading order, and has the squares of the cut's region at its position.
spec fn are_drawings_of(drawings: [List<Square>], cut: Cut) -> Bool {
  drawings.size == cut.regions.size
    and every at, squares in drawings { is_drawing_of(squares, cut.regions[at]) }
}

spec fn is_drawing_of(squares: [Square], region: Region) -> Bool {
  squares.sorted((a, b) => a < b) and region_of(squares).is_same(region)
}

proof fn cut_has_its_drawings(
  drawings: [List<Square>],
  cut: Cut,
  squares: List<Square>,
  region: Region,
) {
  require are_drawings_of(drawings, cut), is_drawing_of(squares, region)
  claim cut.times_has(region) == drawings.count_of(squares)

  prove every at, other in drawings { cut.regions[at].is_same(region) == (other == squares) } by {
    geometry.same_squares_are_same_region(other, squares)
  }
}

proof fn drawings_never_tie(a: List<Square>, b: List<Square>) {
  claim a < b or b < a or identical(a, b)
}

proof fn drawings_have_one_order(a: [List<Square>], b: [List<Square>]) {
  require is_permutation(a, b), a.sorted((x, y) => x < y), b.sorted((x, y) => x < y)
  claim a == b

  prove every at in 1..b.size { b[at - 1] < b[at] or identical(b[at - 1], b[at]) } by {
    drawings_never_tie(b[at - 1], b[at])
  }
}

proof fn same_drawings_are_same_cut(a: [List<Square>], of_a: Cut, b: [List<Square>], of_b: Cut) {
  require are_drawings_of(a, of_a), are_drawings_of(b, of_b)
  claim is_permutation(a, b) == of_a.is_same(of_b)

  if of_a.is_same(of_b) {
    prove every squares in a + b { a.count_of(squares) == b.count_of(squares) } by {
      cut_has_its_drawings(a, of_a, squares, region_of(squares))
    }
  }

  if is_permutation(a, b) {
    (cut_a, cut_b) = (
      Cut { regions: a.map(squares => region_of(squares)) },
      Cut { regions: b.map(squares => region_of(squares)) },
    )
    cuts.matching_regions_make_same_cut(cut_a, of_a)
    cuts.matching_regions_make_same_cut(cut_b, of_b)
  }
}

spec fn is_moved_square(from: Int, to: Int, board: [Square], pose: Pose) -> Bool {
  board.get(from) is some(start)
    and board.get(to) is some(end)
    and spot_of(start).moved(pose) == spot_of(end)
}

spec fn are_moved_squares(moved: [Size], board: [Square], pose: Pose) -> Bool {
  moved.size == board.size and every from, to in moved { is_moved_square(from, to, board, pose) }
}

proof fn staying_on_board_is_symmetry(moved: [Size], board: [Square], pose: Pose) {
  require has_no_repeats(board), are_moved_squares(moved, board, pose)
  claim region_of(board).is_kept_by(pose)

  region = region_of(board)
  geometry.spots_repeat_alike(board)
  regions.moves_keep_repeats(region, pose)
  lists.full_size_pick_is_whole(region.spots, region.moved(pose).spots)
}

spec fn are_placement_indexes(indexes: Map<List<Size>, Size>, problem: Problem) -> Bool {
  every squares, index in indexes {
    problem.placements.get(index) is some(placement) and placement.squares == squares
  }
}

spec fn is_moved_placement(
  from: Int,
  to: Int,
  pose: Pose,
  problem: Problem,
  board: [Square],
) -> Bool {
  to < problem.placements.size
    and problem.region_under(from, board).moved(pose).is_same(problem.region_under(to, board))
}

spec fn is_image(image: [Size], pose: Pose, problem: Problem, board: [Square]) -> Bool {
  image.size == problem.placements.size
    and every from, to in image { is_moved_placement(from, to, pose, problem, board) }
}

spec fn are_images(images: [List<Size>], poses: [Pose], problem: Problem, board: [Square]) -> Bool {
  images.size == poses.size
    and every at, image in images { is_image(image, poses[at], problem, board) }
}

spec fn images_of(indexes: [Size], image: [Size]) -> [Size] {
  indexes.map(index => image.get(index) else 0)
}

proof fn moving_squares_moves_region(
  before: [Size],
  after: [Size],
  moved: [Size],
  board: [Square],
  pose: Pose,
) {
  require are_moved_squares(moved, board, pose), every square in before { square < board.size }
  require is_permutation(images_of(before, moved), after)
  claim region_at(before, board).moved(pose).is_same(region_at(after, board))

  cover.order_keeps_region(images_of(before, moved), after, board)
}

// A list that has the images of some placements cuts the board as they do, but moved.
proof fn images_make_moved_cut(symmetries: Symmetries, at: Int, laid: [Size], other: [Size]) {
  require 0 <= at < symmetries.images.size
  require symmetries.problem.has_placements(laid), symmetries.problem.has_placements(other)

  spec images = images_of(laid, symmetries.images[at])
  spec moved = symmetries.cut_by(laid).moved(symmetries.poses[at])
  claim moved.is_same(symmetries.cut_by(other)) == is_permutation(images, other)

  cuts.matching_regions_make_same_cut(moved, symmetries.cut_by(images))
  cover.cut_decides_placements(symmetries.problem, symmetries.rest, images, other)
}

proof fn images_differ(problem: Problem, rest: Puzzle, pose: Pose, a: Size, b: Size, image: Size) {
  require problem.models(rest), a < problem.placements.size, b < problem.placements.size
  require is_moved_placement(a, image, pose, problem, rest.board),
    is_moved_placement(b, image, pose, problem, rest.board)
  claim a == b

  regions.moves_keep_sameness(
    problem.region_under(a, rest.board),
    problem.region_under(b, rest.board),
    pose,
  )
  cover.placements_differ(problem, rest, a, b)
}

proof fn kept_solution_has_its_images(symmetries: Symmetries, at: Int, laid: [Size]) {
  require 0 <= at < symmetries.images.size, symmetries.problem.is_solved_by(laid)

  spec cut = symmetries.cut_by(laid)
  claim cut.moved(symmetries.poses[at]).is_same(cut)
    == every index in laid { laid.has(symmetries.images[at][index]) }

  (problem, rest) = (symmetries.problem, symmetries.rest)
  images = images_of(laid, symmetries.images[at])
  images_make_moved_cut(symmetries, at, laid, laid)
  cover.model_is_well_formed(problem, rest)
  cover.no_overlap_means_no_repeats(problem, laid)
  lists.no_repeats_by_position(laid)
  prove every later in 0..laid.size {
    every earlier in 0..later { images[earlier] != images[later] }
  } by {
    images_differ(problem, rest, symmetries.poses[at], laid[earlier], laid[later], images[later])
  }

  prove every place, index in laid { images[place] == symmetries.images[at][index] }
  if has_all(laid, images) { lists.full_size_pick_is_whole(laid, images) }
}

proof fn least_view_is_key(
  symmetries: Symmetries,
  laid: [Size],
  views: [List<Size>],
  key: List<Size>,
) {
  require symmetries.problem.has_placements(laid), views.size == symmetries.images.size
  require every at, view in views {
    view.sorted((a, b) => a < b) and is_permutation(view, images_of(laid, symmetries.images[at]))
  }

  require views.has(key), every view in views { not (view < key) }
  claim symmetries.is_key_of(key, symmetries.cut_by(laid))

  (cut, frame) = (symmetries.cut_by(laid), symmetries.frame)
  prove every at, view in views { symmetries.problem.has_placements(view) } by {
    prove symmetries.problem.has_placements(images_of(laid, symmetries.images[at]))
  }

  if views.find(key) is some(at) {
    images_make_moved_cut(symmetries, at, laid, key)
    cuts.moving_makes_alike(cut, symmetries.poses[at], symmetries.cut_by(key), frame)
  }

  prove every view: List<Size> {
    if symmetries.is_view_of(view, cut) { views.has(view) }
  } by {
    if symmetries.poses.find_where(pose => cut.moved(pose).is_same(symmetries.cut_by(view)))
        is some(at) {
      images_make_moved_cut(symmetries, at, laid, view)
      permutation_sorted(views[at], view, (a, b) => a < b)
    }
  }
}

pub proof fn keys_tell_solutions_apart(
  symmetries: Symmetries,
  a: Cut,
  key_a: List<Size>,
  b: Cut,
  key_b: List<Size>,
) {
  require symmetries.is_key_of(key_a, a), symmetries.is_key_of(key_b, b)
  claim (key_a == key_b) == are_alike(a, b, symmetries.frame)

  frame = symmetries.frame
  if key_a == key_b {
    cuts.likeness_is_mutual(b, symmetries.cut_by(key_b), frame)
    cuts.likeness_passes_on(a, symmetries.cut_by(key_b), b, frame)
  }

  if are_alike(a, b, frame) {
    cuts.likeness_passes_on(b, a, symmetries.cut_by(key_a), frame)

    // Each key is a view of the other's cut too, so neither can be less than the other.
    prove symmetries.is_view_of(key_b, a) and symmetries.is_view_of(key_a, b)
  }
}

pub proof fn same_cuts_share_a_key(symmetries: Symmetries, key: List<Size>, a: Cut, b: Cut) {
  require symmetries.is_key_of(key, a), a.is_same(b)
  claim symmetries.is_key_of(key, b)

  frame = symmetries.frame
  cuts.same_cuts_are_alike(a, b, frame)
  cuts.likeness_passes_on(b, a, symmetries.cut_by(key), frame)
}
