// Why each solution that goes on from the pieces on the board has exactly one of a choice's
// options.
part of search

import ../lists { others_in }

// A solution that the search has to come to.
spec data Target { laid: List<Size> }

spec fn Target.goes_on_from(self, problem: Problem, laid: [Size]) -> Bool {
  problem.is_solved_by(@laid) and has_all(@laid, laid)
}

// No two of the pieces overlap.
spec fn is_start(problem: Problem, laid: [Size]) -> Bool {
  problem.is_well_formed()
    and problem.has_placements(laid)
    and every square in 0..problem.square_count { problem.times_covered(laid, square) <= 1 }
}

spec fn unused_copies(problem: Problem, laid: [Size], kind: Int) -> Int {
  (problem.kinds.get(kind)?.names.size else 0) - problem.times_used(laid, kind)
}

spec fn has_room(problem: Problem, laid: [Size], placement: Placement) -> Bool {
  unused_copies(problem, laid, placement.kind) > 0
    and every square in placement.squares { problem.times_covered(laid, square) == 0 }
}

spec fn can_lay(problem: Problem, laid: [Size], index: Size) -> Bool {
  problem.placements.get(index) is some(placement) and has_room(problem, laid, placement)
}

spec fn are_candidates(problem: Problem, candidates: [Size]) -> Bool {
  problem.has_placements(candidates) and has_no_repeats(candidates)
}

// Every solution that goes on from `laid` gets all its other placements from `pool`.
spec fn can_finish(problem: Problem, laid: [Size], pool: [Size]) -> Bool {
  opaque
  every target: Target {
    if target.goes_on_from(problem, laid) { has_all(laid + pool, target.laid) }
  }
}

spec fn are_options(problem: Problem, laid: [Size], options: [Size], pool: [Size]) -> Bool {
  every option in options {
    can_lay(problem, laid, option) and can_finish(problem, laid + [option], pool)
  }
}

spec fn options_in(target: Target, options: [Size]) -> Int {
  options.count(option => target.laid.count_of(option) > 0)
}

spec fn has_one_way_on(problem: Problem, laid: [Size], options: [Size]) -> Bool {
  opaque
  every target: Target {
    if target.goes_on_from(problem, laid) { options_in(target, options) == 1 }
  }
}

spec fn is_unmet(problem: Problem, laid: [Size], need: Need) -> Bool {
  match need {
    :square(square) => square < problem.square_count and problem.times_covered(laid, square) == 0
    :last_copy(kind) => kind < problem.kinds.size and unused_copies(problem, laid, kind) == 1
  }
}

spec fn is_met_by(problem: Problem, index: Size, need: Need) -> Bool {
  problem.placements.get(index) is some(placement) and meets(placement, need)
}

spec fn has_too_few_places(problem: Problem, laid: [Size], fitting: [Size]) -> Bool {
  any kind in 0..problem.kinds.size {
    problem.times_used(fitting, kind) < unused_copies(problem, laid, kind)
  }
}

proof fn one_more_covers(problem: Problem, laid: [Size], index: Size, square: Int) {
  require problem.is_well_formed(), index < problem.placements.size
  claim problem.times_covered(laid + [index], square)
    == problem.times_covered(laid, square)
      + Int(problem.placements[index].squares.any(each => each == square))

  squares = problem.placements[index].squares
  lists.no_repeats_by_position(squares)
}

spec fn adds_its_squares(problem: Problem, laid: [Size], index: Size) -> Bool {
  problem.placements.get(index) is some(placement) and every square in 0..problem.square_count {
    problem.times_covered(laid + [index], square)
      == problem.times_covered(laid, square) + Int(placement.squares.has(square))
  }
}

proof fn laying_adds_its_squares(problem: Problem, laid: [Size], index: Size) {
  require is_start(problem, laid), can_lay(problem, laid, index)
  claim adds_its_squares(problem, laid, index) and is_start(problem, laid + [index])

  prove every square in 0..problem.square_count {
    problem.times_covered(laid + [index], square)
      == problem.times_covered(laid, square) + Int(problem.placements[index].squares.has(square))
  } by {
    one_more_covers(problem, laid, index, square)
  }
}

proof fn lifting_frees_its_squares(problem: Problem, laid: [Size], index: Size) {
  require is_start(problem, laid + [index])
  claim adds_its_squares(problem, laid, index) and is_start(problem, laid)
  claim every square in 0..problem.square_count { problem.times_covered(laid, square) >= 0 }
}

proof fn covers_count_placements(problem: Problem, laid: [Size], square: Size) {
  require problem.is_well_formed(), problem.has_placements(laid)
  claim problem.times_covered(laid, square)
    == laid.count(index => is_met_by(problem, index, :square(square)))

  if laid.last() is some(last) {
    covers_count_placements(problem, laid[..laid.size - 1], square)
    one_more_covers(problem, laid[..laid.size - 1], last, square)
  }
}

// What's left of a solution covers the open squares, with the unused pieces.
proof fn unlaid_fills_the_board(problem: Problem, laid: [Size], target: Target) {
  require is_start(problem, laid), target.goes_on_from(problem, laid)

  spec unlaid = others_in(target.laid, laid)
  claim are_candidates(problem, unlaid) and has_no_repeats(target.laid)
  claim every square in 0..problem.square_count {
    problem.times_covered(laid, square) + problem.times_covered(unlaid, square) == 1
  }

  claim every kind in 0..problem.kinds.size {
    problem.times_used(unlaid, kind) == unused_copies(problem, laid, kind)
  }

  cover.no_overlap_means_no_repeats(problem, laid)
  lists.picked_and_others_are_whole(target.laid, laid)
}

// A solution's placement is on the board already, or else there's room for it, but not both.
proof fn unlaid_has_room(problem: Problem, laid: [Size], target: Target, index: Size) {
  require is_start(problem, laid),
    target.goes_on_from(problem, laid),
    target.laid.count_of(index) > 0
  claim can_lay(problem, laid, index) == (laid.count_of(index) == 0)

  placement = problem.placements[index]
  unlaid = others_in(target.laid, laid)
  cover.laid_piece_covers(problem, laid, index, placement.squares[0])
  if laid.count_of(index) == 0 {
    unlaid_fills_the_board(problem, laid, target)
    prove every square in placement.squares { problem.times_covered(laid, square) == 0 } by {
      cover.laid_piece_covers(problem, unlaid, index, square)
    }
  }
}

proof fn split_keeps_candidates(problem: Problem, candidates: [Size], end: Int) {
  require are_candidates(problem, candidates), 0 <= end <= candidates.size
  claim are_candidates(problem, candidates[..end]) and are_candidates(problem, candidates[end..])
}

spec fn is_pool_of_fits(problem: Problem, laid: [Size], pool: [Size]) -> Bool {
  are_candidates(problem, pool)
    and can_finish(problem, laid, pool)
    and every index in pool { can_lay(problem, laid, index) }
}

proof fn fitting_candidates_are_enough(
  problem: Problem,
  laid: [Size],
  before: [Size],
  after: [Size],
  end: Int,
) {
  require is_start(problem, laid),
    are_candidates(problem, before),
    can_finish(problem, laid, before)
  require is_permutation(after, before), 0 <= end <= after.size
  require every at, index in after { can_lay(problem, laid, index) == (at < end) }
  claim is_pool_of_fits(problem, laid, after[..end])

  split_keeps_candidates(problem, after, end)
  prove every target: Target {
    if target.goes_on_from(problem, laid) { has_all(laid + after[..end], target.laid) }
  } by {
    prove every index in target.laid { (laid + after[..end]).count_of(index) > 0 } by {
      unlaid_has_room(problem, laid, target, index)
    }
  }
}

proof fn unlaid_is_in_pool(problem: Problem, laid: [Size], pool: [Size], target: Target) {
  require can_finish(problem, laid, pool), target.goes_on_from(problem, laid)
  claim has_all(pool, others_in(target.laid, laid))
}

proof fn too_few_places_is_dead_end(problem: Problem, laid: [Size], fitting: [Size]) {
  require is_start(problem, laid),
    is_pool_of_fits(problem, laid, fitting),
    has_too_few_places(problem, laid, fitting)
  claim has_one_way_on(problem, laid, [])

  prove every target: Target { not target.goes_on_from(problem, laid) } by {
    unlaid = others_in(target.laid, laid)
    unlaid_fills_the_board(problem, laid, target)
    lists.picked_and_others_are_whole(fitting, unlaid)
  }
}

proof fn unlaid_meets_need_once(problem: Problem, laid: [Size], need: Need, target: Target) {
  require is_start(problem, laid), is_unmet(problem, laid, need), target.goes_on_from(problem, laid)
  claim others_in(target.laid, laid).count(index => is_met_by(problem, index, need)) == 1

  unlaid = others_in(target.laid, laid)
  unlaid_fills_the_board(problem, laid, target)
  if need is :square(square) { covers_count_placements(problem, unlaid, square) }
  if need is :last_copy(kind) {
    prove unlaid.count(index => is_met_by(problem, index, need)) == problem.times_used(unlaid, kind)
  }
}

spec fn is_split_by(problem: Problem, need: Need, pool: [Size], first: Int) -> Bool {
  0 <= first <= pool.size
    and every at, index in pool { is_met_by(problem, index, need) == (at >= first) }
}

proof fn target_has_one_option(
  problem: Problem,
  laid: [Size],
  need: Need,
  pool: [Size],
  first: Int,
  target: Target,
) {
  require is_start(problem, laid),
    is_unmet(problem, laid, need),
    is_pool_of_fits(problem, laid, pool)
  require is_split_by(problem, need, pool, first), target.goes_on_from(problem, laid)
  claim options_in(target, pool[first..]) == 1

  unlaid = others_in(target.laid, laid)
  unlaid_fills_the_board(problem, laid, target)
  unlaid_is_in_pool(problem, laid, pool, target)
  unlaid_meets_need_once(problem, laid, need, target)
  split_keeps_candidates(problem, pool, first)

  // These are the same placements, picked out in two ways.
  taken = pool[first..].filter(option => target.laid.count_of(option) > 0)
  meeting = unlaid.filter(index => is_met_by(problem, index, need))

  prove every index in taken { meeting.count_of(index) > 0 } by {
    unlaid_has_room(problem, laid, target, index)
  }

  lists.same_members_are_permutation(taken, meeting)
}

proof fn option_leaves_enough(problem: Problem, laid: [Size], pool: [Size], first: Int, at: Int) {
  require can_finish(problem, laid, pool), 0 <= first <= at < pool.size
  require has_one_way_on(problem, laid, pool[first..])
  claim can_finish(problem, laid + [pool[at]], pool[..first])

  unfold has_one_way_on(problem, laid, pool[first..])
  longer = laid + [pool[at]]
  prove every target: Target {
    if target.goes_on_from(problem, longer) { has_all(longer + pool[..first], target.laid) }
  } by {
    prove target.goes_on_from(problem, laid)
    prove every index in target.laid { (longer + pool[..first]).count_of(index) > 0 } by {
      prove (laid + pool).count_of(index) > 0
      prove pool == pool[..first] + pool[first..]
      if pool[first..].find(index) is some(other) {
        lists.two_that_pass(
          pool[first..],
          at - first,
          other,
          option => target.laid.count_of(option) > 0,
        )
      }
    }
  }
}

proof fn need_gives_options(
  problem: Problem,
  laid: [Size],
  need: Need,
  fitting: [Size],
  pool: [Size],
  first: Int,
) {
  require is_start(problem, laid),
    is_unmet(problem, laid, need),
    is_pool_of_fits(problem, laid, fitting)
  require is_permutation(pool, fitting), is_split_by(problem, need, pool, first)
  claim are_options(problem, laid, pool[first..], pool[..first])
    and has_one_way_on(problem, laid, pool[first..])

  prove every target: Target {
    if target.goes_on_from(problem, laid) { options_in(target, pool[first..]) == 1 }
  } by {
    target_has_one_option(problem, laid, need, pool, first, target)
  }

  prove every at in first..pool.size { can_finish(problem, laid + [pool[at]], pool[..first]) } by {
    option_leaves_enough(problem, laid, pool, first, at)
  }
}
