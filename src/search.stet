// Finds every solution of an exact cover problem by backtracking. It always fills whichever square,
// or places whichever piece, has the fewest options left. A step is laying one piece on the board.
import ./cover { Placement, Problem }

pub type StepLimit = Int where it >= 0

// If the search isn't finished, it was stopped by the step limit and may have missed solutions.
pub data Progress { steps: Int, is_finished: Bool }

// Something that exactly one placement of each solution takes care of, so that no two of its
// options lead to the same solution. That's why a kind only counts when it has one copy left.
type Need = square(Size) | last_copy(kind: Size)

// The options for one Need are `candidates[first..end]`, and those before `next` have been tried.
// The other placements that still fit are `candidates[..first]`, which deeper choices only reorder.
type Choice { first: Size, next: Size, end: Size }

const no_options = Choice { first: 0, next: 0, end: 0 }

// The board as it's being filled.
type Position {
  problem: read Problem,
  laid: List<Size>,
  is_covered: List<Bool>,
  open_squares: Int,
  copies_left: List<Int>,
  // These count the options for each square and kind. They're only kept to save allocating them.
  square_options: List<Int>,
  kind_options: List<Int>,
}

pub type Search {
  position: Position,
  candidates: List<Size>,
  // A list takes the place of recursion, since there's a level for each piece in the bag.
  choices: List<Choice>,
  pub readonly step_limit: StepLimit,
  pub readonly steps: Int = 0,
}
  claim 0 <= @steps <= @step_limit

// The pieces must have the same area as the board.
pub fn Search.new(problem: Problem, step_limit: StepLimit) -> Search {
  require problem.square_count > 0
  claim result.step_limit == step_limit and result.steps == 0
  claim Position.lay never called

  var position = Position(problem)
  var candidates = List.filled_by(problem.placements.size, index => Size(index))
  choice = position.choose(edit candidates)
  Search { position, candidates, choices: [choice], step_limit }
}

pub fn Search.progress(self) -> Progress {
  Progress { steps: @steps, is_finished: @choices.is_empty() }
}

// The pieces on the board, which are a solution if `find_next` has just returned true.
pub fn Search.laid(self) -> [Size] { @position.laid }

// Goes on to a solution that it hasn't found before. Returns false if it's finished or out of
// steps.
pub fn Search.find_next(edit self) -> Bool {
  claim @step_limit == old @step_limit
  claim result or @progress().is_finished or @steps == @step_limit
  claim Position.lay.calls.size == @steps - old @steps

  while @choices.last() is some(choice) {
    if choice.next == choice.end {
      _ = @choices.pop()
      if not @choices.is_empty() { @position.lift() }
      continue
    }

    if @steps == @step_limit { return false }
    @steps += 1
    @position.lay(@candidates[choice.next])
    @choices[@choices.size - 1].next += 1

    if @position.open_squares == 0 {
      @choices.push(no_options)
      return true
    }

    @choices.push(@position.choose(edit @candidates[..choice.first]))
  }

  false
}

fn Position.new(problem: Problem) -> Position {
  Position {
    problem,
    laid: [],
    is_covered: List.filled(problem.square_count, false),
    open_squares: problem.square_count,
    copies_left: problem.kinds.map(kind => Int(kind.names.size)),
    square_options: List.filled(problem.square_count, 0),
    kind_options: List.filled(problem.kinds.size, 0),
  }
}

fn Position.lay(edit self, index: Size) {
  placement = @problem.placements[index]
  for square in placement.squares { @is_covered[square] = true }
  @open_squares -= placement.squares.size
  @copies_left[placement.kind] -= 1
  @laid.push(index)
}

// Takes back the piece that was laid last.
fn Position.lift(edit self) {
  placement = @problem.placements[@laid.pop() else panic("there's no piece to lift")]
  for square in placement.squares { @is_covered[square] = false }
  @open_squares += placement.squares.size
  @copies_left[placement.kind] += 1
}

fn Position.fits(self, placement: Placement) -> Bool {
  @copies_left[placement.kind] > 0 and not placement.squares.any(square => @is_covered[square])
}

// Reorders the candidates to suit the Choice that it returns. At a dead end, that has no options.
fn Position.choose(edit self, edit candidates: [Size]) -> Choice {
  placements = @problem.placements[..]
  end = move_to_front(edit candidates, index => @fits(placements[index]))
  need = @tightest_need(candidates[..end]) else return no_options
  first = move_to_front(edit candidates[..end], index => not meets(placements[index], need))
  Choice { first, next: first, end }
}

// Returns the Need that has the fewest options, or none if some pieces have too few places to go.
fn Position.tightest_need(edit self, fitting: [Size]) -> Need? {
  @square_options.fill(0)
  @kind_options.fill(0)
  for index in fitting {
    placement = @problem.placements[index]
    @kind_options[placement.kind] += 1
    for square in placement.squares { @square_options[square] += 1 }
  }

  var tightest: Need? = none, fewest = Int.max_value()
  for square, options in @square_options {
    if options < fewest and not @is_covered[square] {
      (tightest, fewest) = (:square(square), options)
    }
  }

  for kind, options in @kind_options {
    if options < @copies_left[kind] { return none }
    if options < fewest and @copies_left[kind] == 1 {
      (tightest, fewest) = (:last_copy(kind), options)
    }
  }

  tightest
}

fn meets(placement: Placement, need: Need) -> Bool {
  match need {
    :square(square) => placement.squares.has(square)
    :last_copy(kind) => placement.kind == kind
  }
}

// Moves the items that pass a test to the front, and returns how many there are.
fn move_to_front(edit items: [Size], passes: fn(Size) -> Bool) -> Size {
  var count: Size = 0
  for at in 0..items.size {
    if passes(items[at]) {
      items.swap(count, at)
      count += 1
    }
  }

  count
}
