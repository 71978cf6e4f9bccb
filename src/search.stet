// Finds every solution of an exact cover problem by backtracking. It always fills whichever square,
// or places whichever piece, has the fewest options left. A step is laying one piece on the board.
import ./cover { Placement, Problem }
import ./lists { has_all, has_no_repeats }

part proofs/choosing, proofs/search

pub type StepLimit = Int where it >= 0

// If the search isn't finished, it was stopped by the step limit and may have missed solutions.
pub data Progress { steps: Int, is_finished: Bool }

// Something that exactly one placement of each solution takes care of, so that no two of its
// options lead to the same solution. That's why a kind only counts when it has one copy left.
type Need = square(Size) | last_copy(kind: Size)

// The options for one Need are `candidates[first..end]`, and those before `next` have been tried.
// The other placements that still fit are `candidates[..first]`, which deeper choices only reorder.
type Choice { first: Size, next: Size, end: Size }

const no_options = Choice { first: 0, next: 0, end: 0 }

// The board as it's being filled.
type Position {
  problem: read Problem,
  laid: List<Size>,
  is_covered: List<Bool>,
  open_squares: Int,
  copies_left: List<Int>,
  // These count the options for each square and kind. They're only kept to save allocating them.
  square_options: List<Size>,
  kind_options: List<Size>,
}
  claim is_start(@problem, @laid)
  claim @is_covered.size == @problem.square_count and @square_options.size == @problem.square_count
  claim @copies_left.size == @problem.kinds.size and @kind_options.size == @problem.kinds.size
  claim every square, is_covered in @is_covered {
    Int(is_covered) == @problem.times_covered(@laid, square)
  }
  claim @open_squares == @is_covered.count(is_covered => not is_covered)
  claim every kind, left in @copies_left { left == unused_copies(@problem, @laid, kind) }

pub type Search {
  position: Position,
  candidates: List<Size>,
  // A list takes the place of recursion, since there's a level for each piece in the bag.
  choices: List<Choice>,
  // A board with no squares is full before any step, and `find_next` still has to say so once.
  has_unreported_solution: Bool = false,
  pub readonly step_limit: StepLimit,
  pub readonly steps: Int = 0,
  pub readonly found: ProofOnly<List<List<Size>>> = proof_only([]),
}
  claim 0 <= @steps <= @step_limit
  claim are_candidates(@position.problem, @candidates)
  claim is_trail(@position.problem, @choices, @position.laid, @candidates)
  // Each solution has been found once, or else just one of the untried options leads to it.
  claim is_each_accounted_for(
    @position.problem,
    if @has_unreported_solution { @found + [@position.laid] } else { @found },
    @choices,
    @position.laid,
    @candidates,
  )
  claim not (@has_unreported_solution and @choices.is_empty())

pub spec fn Search.problem(self) -> Problem { @position.problem }

pub spec fn times_found(solution: [Size], found: [List<Size>]) -> Int {
  found.count(laid => is_permutation(laid, solution))
}

// No solution is found twice, in any order, and a search that has finished has found them all.
pub proof fn finds_each_once(search: Search, solution: [Size]) {
  require search.problem().is_solved_by(solution)
  claim times_found(solution, search.found) <= 1
  claim if search.progress().is_finished { times_found(solution, search.found) == 1 }
}

// The pieces must have the same area as the board.
pub fn Search.new(problem: Problem, step_limit: StepLimit) -> Search {
  proved require problem.is_well_formed()
  claim result.step_limit == step_limit and result.steps == 0
  claim result.problem() == problem and result.found.is_empty()
  claim Position.lay never called

  var position = Position(problem)
  var candidates = List.filled_by(problem.placements.size, index => Size(index))
  proof all_placements_are_enough(problem, candidates)
  if position.is_full() {
    proof empty_board_is_found_once(problem, candidates)
    return Search {
      position,
      candidates,
      choices: [no_options],
      has_unreported_solution: true,
      step_limit,
    }
  }

  choice = position.choose(edit candidates)
  proof first_choice_leads_everywhere(problem, choice, candidates)
  Search { position, candidates, choices: [choice], step_limit }
}

pub fn Search.progress(self) -> Progress {
  Progress { steps: @steps, is_finished: @choices.is_empty() }
}

// The pieces on the board, which are a solution if `find_next` has just returned true.
pub fn Search.laid(self) -> [Size] { @position.laid }

// Goes on to a solution that it hasn't found before. Returns false if it's finished or out of
// steps.
pub fn Search.find_next(edit self) -> Bool {
  claim @step_limit == old @step_limit and @problem() == (old self).problem()
  claim @found == if result { old @found + [@laid()] } else { old @found }
  claim result or @progress().is_finished or @steps == @step_limit
  claim Position.lay.calls.size == @steps - old @steps

  if @has_unreported_solution {
    @has_unreported_solution = false
    @found = proof_only(@found + [@position.laid])
    return true
  }

  spec problem = @position.problem
  while @choices.last() is some(choice) {
    invariant is_each_accounted_for(problem, @found, @choices, @position.laid, @candidates)

    if choice.next == choice.end {
      proof backing_up_loses_nothing(problem, @found, @choices, @position.laid, @candidates)
      _ = @choices.pop()
      if not @choices.is_empty() { @position.lift() }
      continue
    }

    if @steps == @step_limit { return false }
    spec (choices, laid, candidates) = (@choices, @position.laid, @candidates)
    proof next_option_fits(problem, choices, laid, candidates)
    @steps += 1
    @position.lay(@candidates[choice.next])
    @choices[@choices.size - 1].next += 1
    prove @choices == advanced(choices)

    if @position.is_full() {
      proof full_board_is_found_once(problem, @found, choices, laid, candidates)
      @choices.push(no_options)
      @found = proof_only(@found + [@position.laid])
      return true
    }

    proof split_keeps_candidates(problem, candidates, choice.first)
    deeper = @position.choose(edit @candidates[..choice.first])
    proof going_deeper_loses_nothing(
      problem, @found, choices, laid, candidates, deeper, @candidates,
    )
    @choices.push(deeper)
  }

  false
}

fn Position.new(problem: Problem) -> Position {
  proved require problem.is_well_formed()
  claim result.problem == problem and result.laid.is_empty()
  claim result.open_squares == problem.square_count

  Position {
    problem,
    laid: [],
    is_covered: List.filled(problem.square_count, false),
    open_squares: problem.square_count,
    copies_left: problem.kinds.map(kind => Int(kind.names.size)),
    square_options: List.filled(problem.square_count, Size(0)),
    kind_options: List.filled(problem.kinds.size, Size(0)),
  }
}

fn Position.lay(edit self, index: Size) {
  proved require can_lay(@problem, @laid, index)
  claim @problem == old @problem and @laid == old @laid + [index]

  placement = @problem.placements[index]
  proof laying_adds_its_squares(@problem, @laid, index)
  set_each(edit @is_covered, placement.squares, true)
  @open_squares -= placement.squares.size
  @copies_left[placement.kind] -= 1
  @laid.push(index)
}

// Takes back the piece that was laid last.
fn Position.lift(edit self) {
  claim @problem == old @problem and @laid == (old @laid)[..max(old @laid.size - 1, 0)]

  index = @laid.pop() else panic("there's no piece to lift")
  placement = @problem.placements[index]
  proof lifting_frees_its_squares(@problem, @laid, index)
  set_each(edit @is_covered, placement.squares, false)
  @open_squares += placement.squares.size
  @copies_left[placement.kind] += 1
}

inline fn set_each(edit flags: [Bool], squares: [Size], value: Bool) {
  proved require has_no_repeats(squares),
    every square in squares { square < flags.size and flags[square] != value }
  claim every square, flag in flags {
    flag == if squares.has(square) { value } else { (old flags)[square] }
  }

  claim flags.count(flag => not flag)
    == (old flags).count(flag => not flag) + if value { -squares.size } else { squares.size }

  for square in squares { flags[square] = value }
}

fn Position.is_full(self) -> Bool {
  claim result == (@open_squares == 0)
  claim if result { @problem.covers_each_square_once(@laid) }

  @open_squares == 0
}

fn Position.fits(self, placement: Placement) -> Bool {
  claim result == has_room(@problem, @laid, placement)

  @copies_left[placement.kind] > 0 and not placement.squares.any(square => @is_covered[square])
}

// Reorders the candidates to suit the Choice that it returns. At a dead end, that has no options.
fn Position.choose(edit self, edit candidates: [Size]) -> Choice {
  proved require @open_squares > 0,
    are_candidates(@problem, candidates),
    can_finish(@problem, @laid, candidates)
  claim @problem == old @problem and @laid == old @laid
  claim is_permutation(candidates, old candidates)
  claim result.first == result.next and result.first <= result.end <= candidates.size
  claim are_options(
    @problem,
    @laid,
    candidates[result.first..result.end],
    candidates[..result.first],
  )
  claim has_one_way_on(@problem, @laid, candidates[result.first..result.end])

  placements = @problem.placements[..]
  end = move_to_front(edit candidates, index => @fits(placements[index]))
  spec fitting = candidates[..end]
  proof fitting_candidates_are_enough(@problem, @laid, old candidates, candidates, end)
  need = @tightest_need(candidates[..end]) else {
    proof too_few_places_is_dead_end(@problem, @laid, fitting)
    return no_options
  }

  first = move_to_front(edit candidates[..end], index => not meets(placements[index], need))
  proof need_gives_options(@problem, @laid, need, fitting, candidates[..end], first)
  Choice { first, next: first, end }
}

// Returns the Need that has the fewest options, or none if some pieces have too few places to go.
fn Position.tightest_need(edit self, fitting: [Size]) -> Need? {
  proved require @open_squares > 0, @problem.has_placements(fitting)
  claim @problem == old @problem and @laid == old @laid
  claim if result is some(need) {
    is_unmet(@problem, @laid, need)
  } else {
    has_too_few_places(@problem, @laid, fitting)
  }

  @square_options.fill(0)
  @kind_options.fill(0)
  for at, index in fitting {
    invariant every kind, options in @kind_options {
      options == @problem.times_used(fitting[..at], kind)
    }

    placement = @problem.placements[index]
    @kind_options[placement.kind] += 1
    for square in placement.squares { @square_options[square] += 1 }
  }

  var tightest: Need? = none, fewest = Int.max_value()
  for square, options in @square_options {
    invariant if tightest is some(need) {
      is_unmet(@problem, @laid, need)
    } else {
      fewest == Int.max_value() and every earlier in 0..square { @is_covered[earlier] }
    }

    if options < fewest and not @is_covered[square] {
      (tightest, fewest) = (:square(square), options)
    }
  }

  for kind, options in @kind_options {
    if options < @copies_left[kind] { return none }
    if options < fewest and @copies_left[kind] == 1 {
      (tightest, fewest) = (:last_copy(kind), options)
    }
  }

  tightest
}

fn meets(placement: Placement, need: Need) -> Bool {
  match need {
    :square(square) => placement.squares.has(square)
    :last_copy(kind) => placement.kind == kind
  }
}

// Moves the items that pass a test to the front, and returns how many there are.
fn move_to_front(edit items: [Size], passes: fn(Size) -> Bool) -> Size {
  claim result <= items.size and is_permutation(items, old items)
  claim every at, item in items { passes(item) == (at < result) }

  var count: Size = 0
  for at in 0..items.size {
    invariant every done in 0..at { passes(items[done]) == (done < count) }

    if passes(items[at]) {
      items.swap(count, at)
      count += 1
    }
  }

  count
}
