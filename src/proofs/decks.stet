// Why a card that singles out one of the search's solutions does so among all of the puzzle's.
part of decks

import ../cards { Clues, has_each, is_card_among, is_card_for, singles_out }
import ../cuts { Cut }
import ../lists
import ../tilings { is_completed_by, is_only_solution_with }

proof fn only_solution_is_only_one_found(
  found: [Cut],
  puzzle: Puzzle,
  number: Int,
  added: Cut,
  solution: Cut,
) {
  require are_tilings(found, puzzle, true), is_completed_by(puzzle, solution)
  require 0 <= number < found.size, found[number].is_same(solution)
  claim is_only_solution_with(added, solution, puzzle)
    == every at, cut in found { cut.has_all(added) == (at == number) }

  if every at, cut in found { cut.has_all(added) == (at == number) } {
    prove every cut: Cut {
      if is_completed_by(puzzle, cut) { cut.has_all(added) == cut.is_same(solution) }
    }
  }
}

proof fn cut_has_what_it_was_made_of(problem: Problem, rest: Puzzle, laid: [Size], clues: [Size]) {
  require problem.models(rest), problem.has_placements(laid), problem.has_placements(clues)
  claim problem.cut_by(laid, rest.board).has_all(problem.cut_by(clues, rest.board))
    == has_each(laid, clues)

  prove every at, index in clues {
    (problem.cut_by(laid, rest.board).times_has(problem.cut_by(clues, rest.board).regions[at]) > 0)
      == laid.has(index)
  } by {
    cover.cut_has_what_is_laid(problem, rest, laid, index)
  }
}

// Regions that one solution has are placements, so any other has them if it has those placements.
proof fn regions_are_placements(
  problem: Problem,
  rest: Puzzle,
  holder: [Size],
  laid: [Size],
  added: Cut,
) {
  require problem.models(rest), problem.has_placements(holder), problem.has_placements(laid)
  require problem.cut_by(holder, rest.board).has_all(added)
  claim problem.cut_by(laid, rest.board).has_all(added)
    == has_each(laid, problem.laid_for(added, rest.board))

  prove every at, region in added.regions {
    (problem.cut_by(laid, rest.board).times_has(region) > 0)
      == laid.has(problem.laid_for(added, rest.board)[at])
  } by {
    cover.cut_has_listed_region(problem, rest, holder, region)
    cover.cut_has_listed_region(problem, rest, laid, region)
  }
}

proof fn card_is_fair(
  card: Card,
  solutions: [List<Size>],
  problem: Problem,
  puzzle: Puzzle,
  rest: Puzzle,
) {
  spec found = problem.cuts_by(solutions, rest.board)
  spec (added, solution) =
    (problem.cut_by(card.clues, rest.board), problem.cut_by(card.solution, rest.board))

  require problem.models(rest), is_remainder_of(rest, puzzle), are_tilings(found, puzzle, true)
  require is_card_among(card, solutions), every laid in solutions { problem.is_solved_by(laid) }

  claim is_fair_card(added, solution, puzzle)

  prove every number in 0..solutions.size {
    if is_card_for(card, number, solutions) { is_fair_card(added, solution, puzzle) }
  } by {
    holder = solutions[number]
    cover.model_is_well_formed(problem, rest)
    cover.no_overlap_means_no_repeats(problem, holder)
    lists.same_members_are_permutation(holder, card.solution)
    prove found[number].is_same(solution)
    tilings.completions_tile_the_rest(puzzle, rest)
    prove is_completed_by(puzzle, found[number])

    prove every at, cut in found { cut.has_all(added) == (at == number) } by {
      cut_has_what_it_was_made_of(problem, rest, solutions[at], card.clues)
    }

    only_solution_is_only_one_found(found, puzzle, number, added, solution)
    prove every others: Cut {
      if is_only_solution_with(others, solution, puzzle) { others.regions.size >= card.clues.size }
    } by {
      other_clues = Clues { placements: problem.laid_for(others, rest.board) }
      prove every at, laid in solutions {
        has_each(laid, other_clues.placements) == (at == number)
      } by {
        regions_are_placements(problem, rest, holder, laid, others)
      }
    }
  }
}
