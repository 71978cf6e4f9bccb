// Why a solution is first singled out by as few clues as can do it.
part of cards

// How far the choosing has got.
spec data Stage { solutions: List<List<Size>>, unsettled: Marks }

spec fn Chooser.stage(self) -> Stage {
  Stage { solutions: @roster.solutions, unsettled: @unsettled }
}

spec fn Stage.follows(self, earlier: Stage) -> Bool {
  @solutions == earlier.solutions and every number: Size {
    if @unsettled.has(number) { earlier.unsettled.has(number) }
  }
}

// Some clues that might single out the solution with this number.
spec data Goal { clues: List<Size>, number: Size }

// The goal's clues and the chosen ones single out its solution, which is still unsettled.
spec fn Stage.misses(self, goal: Goal, chosen: [Size]) -> Bool {
  singles_out(chosen + goal.clues, goal.number, @solutions) and @unsettled.has(goal.number)
}

spec fn Stage.has_settled(self, clues: [Size]) -> Bool {
  every number: Size {
    if singles_out(clues, number, @solutions) { not @unsettled.has(number) }
  }
}

spec fn Stage.has_settled_below(self, size: Int) -> Bool {
  every goal: Goal {
    if goal.clues.size < size and singles_out(goal.clues, goal.number, @solutions) {
      not @unsettled.has(goal.number)
    }
  }
}

// No way to add up to `more` of the candidates would settle another solution.
spec fn Stage.has_tried(self, chosen: [Size], candidates: [Size], more: Int) -> Bool {
  opaque
  every goal: Goal {
    if goal.clues.size <= more and has_each(candidates, goal.clues) { not @misses(goal, chosen) }
  }
}

// Any way that would has only clues from `later`.
spec fn Stage.only_needs(
  self,
  later: [Size],
  chosen: [Size],
  candidates: [Size],
  more: Int,
) -> Bool {
  opaque
  every goal: Goal {
    if goal.clues.size <= more and has_each(candidates, goal.clues) and @misses(goal, chosen) {
      has_each(later, goal.clues)
    }
  }
}

spec fn is_left_by(left: Subset, chosen: [Size], solutions: [List<Size>]) -> Bool {
  every number: Size {
    left.has(number) == (number < solutions.size and has_each(solutions[number], chosen))
  }
}

spec fn rules_out_none(index: Size, chosen: [Size], solutions: [List<Size>]) -> Bool {
  every laid in solutions {
    if has_each(laid, chosen) { laid.has(index) }
  }
}

spec fn Stage.leaves_none_unsettled(self, index: Size, chosen: [Size]) -> Bool {
  every number: Size {
    if number < @solutions.size
        and has_each(@solutions[number], chosen)
        and @solutions[number].has(index) {
      not @unsettled.has(number)
    }
  }
}

spec fn are_useful_ones(stage: Stage, chosen: [Size], candidates: [Size], useful: [Size]) -> Bool {
  every index in candidates {
    useful.has(index)
      or rules_out_none(index, chosen, stage.solutions)
      or stage.leaves_none_unsettled(index, chosen)
  }
}

spec fn Goal.without(self, index: Size) -> Goal {
  claim result.number == @number and (not @clues.has(index) or result.clues.size < @clues.size)
  claim every other: Size {
    result.clues.has(other) == (other != index and @clues.has(other))
  }

  Goal { clues: @clues.filter(other => other != index), number: @number }
}

proof fn fewer_clues_miss_nothing(stage: Stage, chosen: [Size], goal: Goal, size: Int) {
  require stage.has_settled_below(size), chosen.size + goal.clues.size < size
  claim not stage.misses(goal, chosen)
}

proof fn no_clues_leave_every_solution(stage: Stage) {
  require stage.solutions.size != 1 or not stage.unsettled.has(0)
  claim stage.has_settled_below(1)
}

proof fn last_clue_singles_out(roster: Roster, left: Subset, chosen: [Size], index: Size) {
  require is_left_by(left, chosen, roster.solutions)
  claim if index < roster.holders.size {
    every number: Size {
      left.shares_only(roster.holders[index], number)
        == singles_out(chosen + [index], number, roster.solutions)
    }
  }

  if index < roster.holders.size {
    prove every at, laid in roster.solutions {
      has_each(laid, chosen + [index]) == (left.has(at) and roster.holders[index].has(at))
    }
  }
}

proof fn each_last_clue_is_tried(stage: Stage, chosen: [Size], candidates: [Size]) {
  require stage.has_settled_below(chosen.size + 1)
  require every index in candidates { stage.has_settled(chosen + [index]) }
  claim stage.has_tried(chosen, candidates, 1)
}

proof fn one_clue_is_done_with(
  before: Stage,
  after: Stage,
  chosen: [Size],
  useful: [Size],
  at: Int,
  more: Int,
) {
  require 0 <= at < useful.size, after.follows(before)
  require before.only_needs(useful[at..], chosen, useful, more)
  require after.has_tried(chosen + [useful[at]], useful[at + 1..], more - 1)
  claim after.only_needs(useful[at + 1..], chosen, useful, more)

  prove every goal: Goal {
    if goal.clues.size <= more and has_each(useful, goal.clues) and after.misses(goal, chosen) {
      has_each(useful[at + 1..], goal.clues)
    }
  } by {
    prove before.misses(goal, chosen)
    if goal.clues.has(useful[at]) {
      others = goal.without(useful[at])
      prove has_each(useful[at + 1..], others.clues)
      prove every laid in after.solutions {
        has_each(laid, chosen + [useful[at]] + others.clues) == has_each(laid, chosen + goal.clues)
      }
    }
  }
}

proof fn no_clue_is_left(stage: Stage, chosen: [Size], useful: [Size], more: Int) {
  require more >= 1,
    stage.has_settled_below(chosen.size + more),
    stage.only_needs([], chosen, useful, more)
  claim stage.has_tried(chosen, useful, more)
}

// A set that had a useless clue would single out a solution that's settled, or do so without it.
proof fn useful_clues_are_enough(
  start: Stage,
  now: Stage,
  chosen: [Size],
  candidates: [Size],
  useful: [Size],
  more: Int,
) {
  require now.follows(start), now.has_settled_below(chosen.size + more)
  require are_useful_ones(start, chosen, candidates, useful), now.has_tried(chosen, useful, more)
  claim now.has_tried(chosen, candidates, more)

  prove every goal: Goal {
    if goal.clues.size <= more and has_each(candidates, goal.clues) and now.misses(goal, chosen) {
      has_each(useful, goal.clues)
    }
  } by {
    prove every index in goal.clues { useful.has(index) } by {
      others = goal.without(index)
      fewer_clues_miss_nothing(now, chosen, others, chosen.size + more)
    }
  }
}

proof fn round_settles_its_size(
  start: Stage,
  now: Stage,
  placements: [Size],
  useful: [Size],
  size: Int,
) {
  require now.follows(start), now.has_settled_below(size), now.has_tried([], useful, size)
  require are_useful_ones(start, [], placements, useful)
  require every at, index in placements { index == at }
  require every laid in now.solutions {
    every index in laid { index < placements.size }
  }

  claim now.has_settled_below(size + 1)

  useful_clues_are_enough(start, now, [], placements, useful, size)
  prove every goal: Goal {
    if goal.clues.size <= size and singles_out(goal.clues, goal.number, now.solutions) {
      not now.unsettled.has(goal.number)
    }
  } by {
    prove every index in goal.clues { placements.has(index) } by {
      prove now.solutions[goal.number].has(index)
      prove placements[index] == index
    }
  }
}
