// Why backtracking comes to each solution exactly once.
part of search

spec fn all_but_last<T: Exact>(items: [T]) -> [T] { items[..max(items.size - 1, 0)] }

spec fn Choice.untried(self, candidates: [Size]) -> [Size] {
  if @next <= @end <= candidates.size { candidates[@next..@end] } else { [] }
}

// Each choice was made with one more piece on the board, among what the one before it left over.
spec fn is_trail(problem: Problem, choices: [Choice], laid: [Size], candidates: [Size]) -> Bool {
  opaque

  decreases choices.size

  choice = choices.last() else return laid.is_empty()
  earlier = all_but_last(choices)
  laid.size == earlier.size
    and choice.first <= choice.next <= choice.end <= candidates.size
    and choice.end <= (earlier.last()?.first else candidates.size)
    and are_options(problem, laid, choice.untried(candidates), candidates[..choice.first])
    and is_trail(problem, earlier, all_but_last(laid), candidates)
}

// How many of the untried options lead to this solution.
spec fn ways_ahead(target: Target, choices: [Choice], laid: [Size], candidates: [Size]) -> Int {
  opaque

  decreases choices.size
  claim result >= 0 and (choices.size > 0 or result == 0)

  choice = choices.last() else return 0
  here = if has_all(target.laid, laid) { options_in(target, choice.untried(candidates)) } else { 0 }
  here + ways_ahead(target, all_but_last(choices), all_but_last(laid), candidates)
}

spec fn is_each_accounted_for(
  problem: Problem,
  found: [List<Size>],
  choices: [Choice],
  laid: [Size],
  candidates: [Size],
) -> Bool {
  opaque
  every target: Target {
    if problem.is_solved_by(target.laid) {
      times_found(target.laid, found) + ways_ahead(target, choices, laid, candidates) == 1
    }
  }
}

// The choices, once the last one's next option has been taken.
spec fn advanced(choices: [Choice]) -> [Choice] {
  choice = choices.last() else return []
  if choice.next >= choice.end { return choices }
  all_but_last(choices) + [Choice { ..choice, next: Size(choice.next + 1) }]
}

spec fn has_next_option(choices: [Choice]) -> Bool {
  choices.last() is some(choice) and choice.next < choice.end
}

spec fn with_next_option(choices: [Choice], laid: [Size], candidates: [Size]) -> [Size] {
  laid + [candidates.get(choices.last()?.next else 0) else 0]
}

proof fn all_placements_are_enough(problem: Problem, candidates: [Size]) {
  require candidates.size == problem.placements.size, every at, index in candidates { index == at }
  claim are_candidates(problem, candidates) and can_finish(problem, [], candidates)

  prove every target: Target {
    if problem.is_solved_by(target.laid) { has_all(candidates, target.laid) }
  } by {
    prove every index in target.laid { candidates.count_of(index) > 0 } by {
      prove candidates[index] == index
    }
  }
}

proof fn first_choice_leads_everywhere(problem: Problem, choice: Choice, candidates: [Size]) {
  require choice.first == choice.next <= choice.end <= candidates.size
  require are_options(problem, [], choice.untried(candidates), candidates[..choice.first])
  require has_one_way_on(problem, [], choice.untried(candidates))
  claim is_trail(problem, [choice], [], candidates)
    and is_each_accounted_for(problem, [], [choice], [], candidates)
}

proof fn empty_board_is_found_once(problem: Problem, candidates: [Size]) {
  require problem.is_well_formed(), problem.square_count == 0
  claim is_trail(problem, [no_options], [], candidates)
    and is_each_accounted_for(problem, [[]], [no_options], [], candidates)
}

proof fn backing_up_loses_nothing(
  problem: Problem,
  found: [List<Size>],
  choices: [Choice],
  laid: [Size],
  candidates: [Size],
) {
  require is_trail(problem, choices, laid, candidates),
    is_each_accounted_for(problem, found, choices, laid, candidates)
  require choices.last() is some(choice) and choice.next == choice.end
  claim laid.size == choices.size - 1
  claim is_trail(problem, all_but_last(choices), all_but_last(laid), candidates)
  claim is_each_accounted_for(problem, found, all_but_last(choices), all_but_last(laid), candidates)
}

proof fn next_option_fits(problem: Problem, choices: [Choice], laid: [Size], candidates: [Size]) {
  require is_trail(problem, choices, laid, candidates), has_next_option(choices)

  spec choice = choices[choices.size - 1]
  claim choice.first <= choice.next < candidates.size and laid.size == choices.size - 1
  claim can_lay(problem, laid, candidates[choice.next])
  claim can_finish(problem, laid + [candidates[choice.next]], candidates[..choice.first])
  claim is_trail(problem, advanced(choices), laid, candidates)
}

proof fn next_option_is_one_way(
  target: Target,
  choices: [Choice],
  laid: [Size],
  candidates: [Size],
) {
  require has_next_option(choices), choices[choices.size - 1].end <= candidates.size
  claim ways_ahead(target, choices, laid, candidates)
    == ways_ahead(target, advanced(choices), laid, candidates)
      + Int(has_all(target.laid, with_next_option(choices, laid, candidates)))
}

proof fn full_board_is_its_only_solution(problem: Problem, laid: [Size], target: Target) {
  require is_start(problem, laid),
    problem.covers_each_square_once(laid),
    problem.is_solved_by(target.laid)
  claim has_all(target.laid, laid) == is_permutation(laid, target.laid)

  if has_all(target.laid, laid) {
    cover.no_overlap_means_no_repeats(problem, laid)
    cover.no_overlap_means_no_repeats(problem, target.laid)
    prove every index in target.laid { laid.count_of(index) > 0 } by {
      unlaid_has_room(problem, laid, target, index)
    }
  }
}

proof fn full_board_is_found_once(
  problem: Problem,
  found: [List<Size>],
  choices: [Choice],
  laid: [Size],
  candidates: [Size],
) {
  spec full = with_next_option(choices, laid, candidates)

  require is_trail(problem, choices, laid, candidates),
    is_each_accounted_for(problem, found, choices, laid, candidates)
  require has_next_option(choices), is_start(problem, full), problem.covers_each_square_once(full)

  claim is_trail(problem, advanced(choices) + [no_options], full, candidates)
  claim is_each_accounted_for(
    problem,
    found + [full],
    advanced(choices) + [no_options],
    full,
    candidates,
  )

  after = advanced(choices) + [no_options]
  next_option_fits(problem, choices, laid, candidates)
  prove every target: Target {
    if problem.is_solved_by(target.laid) {
      times_found(target.laid, found + [full]) + ways_ahead(target, after, full, candidates) == 1
    }
  } by {
    next_option_is_one_way(target, choices, laid, candidates)
    full_board_is_its_only_solution(problem, full, target)
  }
}

spec fn is_reordered_below(end: Int, before: [Size], after: [Size]) -> Bool {
  0 <= end <= before.size == after.size
    and is_permutation(after[..end], before[..end])
    and after[end..] == before[end..]
}

proof fn reordering_is_below_more(end: Int, more: Int, before: [Size], after: [Size]) {
  require is_reordered_below(end, before, after), end <= more <= before.size
  claim is_reordered_below(more, before, after)
}

// A deeper choice only reorders what the earlier ones left over.
proof fn reordering_keeps_trail(
  problem: Problem,
  choices: [Choice],
  laid: [Size],
  before: [Size],
  after: [Size],
) {
  require is_trail(problem, choices, laid, before)
  require if choices.last() is some(choice) { is_reordered_below(choice.first, before, after) }
  decreases choices.size
  claim is_trail(problem, choices, laid, after)
  claim every target: Target {
    ways_ahead(target, choices, laid, after) == ways_ahead(target, choices, laid, before)
  }

  unfold is_trail(problem, choices, laid, before)
  unfold is_trail(problem, choices, laid, after)
  if choices.last() is some(choice) {
    earlier = all_but_last(choices)

    reordering_keeps_trail(problem, earlier, all_but_last(laid), before, after)
    prove choice.untried(after) == choice.untried(before)
  }
}

proof fn going_deeper_loses_nothing(
  problem: Problem,
  found: [List<Size>],
  choices: [Choice],
  laid: [Size],
  before: [Size],
  deeper: Choice,
  after: [Size],
) {
  spec longer = with_next_option(choices, laid, before)

  require is_trail(problem, choices, laid, before),
    is_each_accounted_for(problem, found, choices, laid, before)
  require are_candidates(problem, before), has_next_option(choices)
  require is_reordered_below(choices[choices.size - 1].first, before, after)
  require deeper.first == deeper.next <= deeper.end <= choices[choices.size - 1].first
  require are_options(problem, longer, deeper.untried(after), after[..deeper.first])
  require has_one_way_on(problem, longer, deeper.untried(after))

  claim are_candidates(problem, after)
    and is_trail(problem, advanced(choices) + [deeper], longer, after)
  claim is_each_accounted_for(problem, found, advanced(choices) + [deeper], longer, after)

  reordering_is_below_more(choices[choices.size - 1].first, before.size, before, after)

  trail = advanced(choices) + [deeper]
  reordering_keeps_trail(problem, advanced(choices), laid, before, after)
  prove all_but_last(trail) == advanced(choices) and all_but_last(longer) == laid
  prove every target: Target {
    if problem.is_solved_by(target.laid) {
      times_found(target.laid, found) + ways_ahead(target, trail, longer, after) == 1
    }
  } by {
    next_option_is_one_way(target, choices, laid, before)
  }
}
