// Burnside's lemma: if each cut counts the symmetries that keep it, then all the turned and flipped
// forms of one cut add up to the board's number of symmetries.
part of cuts

import ../lists { has_all, has_no_repeats }

pub spec fn are_symmetries(poses: [Pose], frame: Frame) -> Bool {
  opaque
  has_no_repeats(poses) and every pose: Pose { poses.has(pose) == is_symmetry(pose, frame) }
}

// How many of the poses take one cut to the other.
pub spec fn ways_between(a: Cut, b: Cut, poses: [Pose]) -> Int {
  poses.count(pose => a.moved(pose).is_same(b))
}

pub spec fn weight_of(cuts: [Cut], poses: [Pose]) -> Int {
  cuts.sum(cut => ways_between(cut, cut, poses))
}

// No turned or flipped form of a cut is in the list twice. If it's complete, each is there once.
pub spec fn has_forms_of(cut: Cut, cuts: [Cut], poses: [Pose], is_complete: Bool) -> Bool {
  every pose in poses { Int(is_complete) <= times_among(cut.moved(pose), cuts) <= 1 }
}

proof fn one_symmetry_reorders_the_rest(first: Pose, poses: [Pose], frame: Frame) {
  require are_symmetries(poses, frame), is_symmetry(first, frame)
  claim is_permutation(poses.map(next => first.then(next)), poses)

  chained = poses.map(next => first.then(next))
  prove every at, next in poses {
    poses.has(chained[at]) and first.undone().then(chained[at]) == next
  } by {
    symmetries_chain(first, next, frame)
  }

  lists.no_repeats_by_position(poses)
  lists.full_size_pick_is_whole(poses, chained)
}

// There are as many ways to get to a like cut as there are to keep it.
proof fn ways_to_a_form(a: Cut, b: Cut, poses: [Pose], frame: Frame) {
  require are_symmetries(poses, frame)
  claim ways_between(a, b, poses)
    == if are_alike(a, b, frame) { ways_between(b, b, poses) } else { 0 }

  if poses.first_where(pose => a.moved(pose).is_same(b)) is some(first) {
    one_symmetry_reorders_the_rest(first, poses, frame)
    prove every next in poses {
      a.moved(first.then(next)).is_same(b) == b.moved(next).is_same(b)
    } by {
      cut_moves_chain(a, first, b, next, b)
    }

    prove ways_between(a, b, poses.map(next => first.then(next))) == ways_between(b, b, poses)
  }
}

proof fn forms_add_up(cut: Cut, cuts: [Cut], poses: [Pose], is_complete: Bool) {
  require has_forms_of(cut, cuts, poses, is_complete)

  spec ways = cuts.sum(other => ways_between(cut, other, poses))
  claim if is_complete { ways == poses.size } else { ways <= poses.size }

  sum_by_rows_or_columns(
    cuts,
    poses,
    (other, pose) => Int(cut.moved(pose).is_same(other)),
    other => ways_between(cut, other, poses),
    pose => times_among(cut.moved(pose), cuts),
  )
}

spec fn weight_if_like(cut: Cut, chosen: [Cut], poses: [Pose], frame: Frame) -> Int {
  if has_one_like(cut, chosen, frame) { ways_between(cut, cut, poses) } else { 0 }
}

proof fn choosing_one_more(cut: Cut, chosen: [Cut], last: Cut, poses: [Pose], frame: Frame) {
  require are_symmetries(poses, frame)
  claim weight_if_like(cut, chosen + [last], poses, frame)
    == weight_if_like(cut, chosen, poses, frame)
      + if has_one_like(last, chosen, frame) { 0 } else { ways_between(last, cut, poses) }

  ways_to_a_form(last, cut, poses, frame)
  if are_alike(last, cut, frame) {
    likeness_is_mutual(last, cut, frame)
    prove every other in chosen {
      are_alike(other, last, frame) == are_alike(other, cut, frame)
    } by {
      if are_alike(other, last, frame) { likeness_passes_on(other, last, cut, frame) }
    }
  }
}

proof fn chosen_forms_add_up(
  chosen: [Cut],
  cuts: [Cut],
  poses: [Pose],
  frame: Frame,
  is_complete: Bool,
) {
  require are_symmetries(poses, frame),
    every cut in chosen { has_forms_of(cut, cuts, poses, is_complete) }

  spec weight = cuts.sum(cut => weight_if_like(cut, chosen, poses, frame))
  spec expected = count_distinct(chosen, frame) * poses.size
  claim if is_complete { weight == expected } else { weight <= expected }

  if chosen.last() is some(last) {
    earlier = chosen[..chosen.size - 1]
    is_new = not has_one_like(last, earlier, frame)
    chosen_forms_add_up(earlier, cuts, poses, frame, is_complete)
    forms_add_up(last, cuts, poses, is_complete)
    prove every cut in cuts {
      weight_if_like(cut, chosen, poses, frame)
        == weight_if_like(cut, earlier, poses, frame)
          + if is_new { ways_between(last, cut, poses) } else { 0 }
    } by {
      choosing_one_more(cut, earlier, last, poses, frame)
    }
  }
}

pub proof fn burnside(cuts: [Cut], poses: [Pose], frame: Frame, is_complete: Bool) {
  require are_symmetries(poses, frame),
    every cut in cuts { has_forms_of(cut, cuts, poses, is_complete) }

  spec expected = count_distinct(cuts, frame) * poses.size
  claim if is_complete {
    weight_of(cuts, poses) == expected
  } else {
    weight_of(cuts, poses) <= expected
  }

  chosen_forms_add_up(cuts, cuts, poses, frame, is_complete)
  prove every cut in cuts {
    weight_if_like(cut, cuts, poses, frame) == ways_between(cut, cut, poses)
  } by {
    // Each cut is like itself, so choosing them all leaves no weight out.
    same_cuts_are_alike(cut, cut, frame)
  }
}

// The turn that does nothing keeps every cut.
pub proof fn each_cut_has_weight(cuts: [Cut], poses: [Pose], frame: Frame) {
  require are_symmetries(poses, frame)
  claim poses.size > 0 and weight_of(cuts, poses) >= cuts.size

  regions.unmoved_stays(frame.board)
  prove every cut in cuts { ways_between(cut, cut, poses) >= 1 } by { unmoved_cut_stays(cut) }
}
