// Puts what the search, the tally and the common placements say in terms of the drawings.
part of findings

pub proof fn search_lists_tilings(searcher: Search, puzzle: Puzzle, rest: Puzzle) {
  spec problem = searcher.problem()
  spec found = problem.cuts_by(searcher.found, rest.board)

  require problem.models(rest), every laid in searcher.found { problem.is_solved_by(laid) }
  require is_remainder_of(rest, puzzle)

  claim are_tilings(found, puzzle, searcher.progress().is_finished)

  tilings.completions_tile_the_rest(puzzle, rest)
  prove every laid in searcher.found { is_tiled_by(rest, problem.cut_by(laid, rest.board)) } by {
    cover.solutions_are_tilings(problem, rest, laid)
  }

  prove every cut: Cut {
    if is_tiled_by(rest, cut) {
      Int(searcher.progress().is_finished) <= times_among(cut, found) <= 1
    }
  } by {
    solution = problem.laid_for(cut, rest.board)
    cover.tilings_are_solutions(problem, rest, cut)

    // The tiling is one of the problem's solutions, and the search finds each of those once.
    search.finds_each_once(searcher, solution)
    finding_a_cut_is_finding_its_solution(problem, rest, searcher.found, cut, solution)
  }
}

proof fn finding_a_cut_is_finding_its_solution(
  problem: Problem,
  rest: Puzzle,
  found: [List<Size>],
  cut: Cut,
  solution: [Size],
) {
  require problem.models(rest), every laid in found { problem.has_placements(laid) }
  require problem.has_placements(solution), problem.cut_by(solution, rest.board).is_same(cut)
  claim times_among(cut, problem.cuts_by(found, rest.board)) == search.times_found(solution, found)

  prove every laid in found {
    cut.is_same(problem.cut_by(laid, rest.board)) == is_permutation(laid, solution)
  } by {
    cover.cut_decides_placements(problem, rest, solution, laid)
  }
}

proof fn common_placements_are_shared_regions(problem: Problem, rest: Puzzle, common: Common) {
  require problem.models(rest), every laid in common.solutions { problem.has_placements(laid) }

  spec shared = common.placements else []
  spec found = problem.cuts_by(common.solutions, rest.board)
  claim is_shared_by(problem.cut_by(shared, rest.board), found)

  prove every index in shared { common.solutions[0].has(index) }
  prove every region: Region {
    (problem.cut_by(shared, rest.board).times_has(region) > 0)
      == (found.size > 0 and every cut in found { cut.times_has(region) > 0 })
  } by {
    index = problem.index_of(region, rest.board)
    is_listed =
      index < problem.placements.size and problem.region_under(index, rest.board).is_same(region)
    cover.cut_has_listed_region(problem, rest, shared, region)
    prove every at, laid in common.solutions {
      (found[at].times_has(region) > 0) == (is_listed and laid.has(index))
    } by {
      cover.cut_has_listed_region(problem, rest, laid, region)
    }
  }
}

proof fn tally_has_each_once(tally: Tally, puzzle: Puzzle, is_complete: Bool) {
  spec rest = tally.symmetries.rest

  require are_tilings(tally.cuts(), puzzle, is_complete)
  require is_remainder_of(rest, puzzle), tally.symmetries.frame == frame_of(puzzle)

  claim tally.has_each_once(is_complete) and tally.has_each_once(false)

  tilings.completions_tile_the_rest(puzzle, rest)
  prove every cut in tally.cuts() {
    every pose in tally.symmetries.poses { is_completed_by(puzzle, cut.moved(pose)) }
  } by {
    tilings.symmetry_keeps_the_rest(puzzle, rest, pose)
    tilings.symmetry_keeps_tilings(rest, cut, pose)
  }
}

proof fn tiling_is_like_the_first(found: [Cut], puzzle: Puzzle, cut: Cut) {
  spec frame = frame_of(puzzle)

  require are_tilings(found, puzzle, true), is_completed_by(puzzle, cut)
  require every other in found { are_alike(found[0], other, frame) }

  claim found.size > 0 and are_alike(found[0], cut, frame) and are_alike(cut, found[0], frame)

  if found.find_where(other => cut.is_same(other)) is some(at) {
    cuts.likeness_is_mutual(found[0], cut, frame)
  }
}

pub proof fn count_decides_verdict(found: [Cut], puzzle: Puzzle) {
  spec frame = frame_of(puzzle)

  require are_tilings(found, puzzle, true)

  claim has_solution(puzzle) == (found.size > 0)
  claim has_different_solutions(puzzle) == (count_distinct(found, frame) > 1)

  if found.size == 0 { return }

  cuts.one_distinct_means_all_alike(found, frame)
  if count_distinct(found, frame) == 1 {
    prove every a: Cut {
      every b: Cut {
        if is_completed_by(puzzle, a) and is_completed_by(puzzle, b) { are_alike(a, b, frame) }
      }
    } by {
      tiling_is_like_the_first(found, puzzle, a)
      cuts.likeness_passes_on(a, found[0], b, frame)
    }
  }
}
