import ./clues
import ./drawings { puzzle_of, with_clues }

fn symmetry_count(board: Str) -> Int {
  puzzle = puzzle_of(board, [("##", 1)])
  Symmetries.of(puzzle, puzzle, Problem.of(puzzle)).count()
}

// A and B are single squares, and C is a domino.
fn count_with_clues(board: Str, drawn_clues: [(Str, Str)]) -> Int {
  puzzle = with_clues(puzzle_of(board, [("#", 4), ("#", 4), ("##", 2)]), drawn_clues)
  rest = clues.remainder(puzzle)
  Symmetries.of(puzzle, rest, Problem.of(rest)).count()
}

test "a symmetry takes every clue onto a clue, whatever their names" {
  expect count_with_clues("###/###/###", [("A", "/.#")]) == 8
  expect count_with_clues("###/###/###", [("A", "#")]) == 2
  expect count_with_clues("###/###/###", [("A", "#"), ("B", "//..#")]) == 4
  expect count_with_clues("/.###/.###", [("A", "/.#"), ("C", "/..##")]) == 1
  expect count_with_clues("##/##", [("C", "##"), ("C", "/##")]) == 4
}

test "the open squares' own symmetry doesn't count" {
  expect count_with_clues("###/##.", [("A", "..#")]) == 1
}

test "a board's symmetries come from its whole outline" {
  expect symmetry_count("###/#.#/###") == 8
  expect symmetry_count("###/###") == 4
  expect symmetry_count(".#../.###/###./..#.") == 4  // A pinwheel turns, but doesn't flip.
  expect symmetry_count("##/#.") == 2
  expect symmetry_count(".##/##.") == 2
  expect symmetry_count("###/##.") == 1
  expect symmetry_count("/..##/..##") == 8
}

test "solutions share a key only if one turns into the other" {
  // Placements 0 to 2 are the domino's, and 3 to 6 are the single square's.
  puzzle = puzzle_of("####", [("##", 1), ("#", 2)])
  symmetries = Symmetries.of(puzzle, puzzle, Problem.of(puzzle))
  expect symmetries.key([0, 5, 6]) == symmetries.key([4, 2, 3])
  expect symmetries.key([0, 5, 6]) != symmetries.key([1, 3, 6])
  expect symmetries.count_keeping([0, 5, 6]) == 2
  expect symmetries.count_keeping([1, 3, 6]) == 4
}
