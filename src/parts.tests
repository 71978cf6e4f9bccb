import ./drawings { puzzle_of }
import ./puzzle { Count }

fn part_at(row: Int, column: Int, size: Size) -> Mismatch {
  Mismatch { first: Square { row, column }, size }
}

test "a choice has no more copies than the bag does, whatever their names and shapes" {
  board = "######.#####"
  expect mismatch(puzzle_of(board, [("###", 1), ("####", 2)])) == part_at(0, 7, 5)
  expect mismatch(puzzle_of(board, [("###", 1), ("##/#", 1), ("#####", 1)])) is none
}

test "each part is judged alone, though two may need the same piece" {
  expect mismatch(puzzle_of("##.##.#####", [("##", 1), ("###", 1), ("####", 1)])) is none
}

test "parts that touch at a corner are separate" {
  expect mismatch(puzzle_of("###/...###", [("##", 3)])) == part_at(0, 0, 3)
}

test "a part's first square is the leftmost in its top row" {
  expect mismatch(puzzle_of("#####..#/......##", [("##", 4)])) == part_at(0, 7, 3)
}

test "a board that clues have filled has no part at fault" {
  expect mismatch(puzzle_of("", [])) is none
}

type Few = Int where 1 <= it <= 6

test "the totals are those of every choice of the pieces" (bag: List<(Few, Few)>, most: u8) {
  var totals = Set.of([0])
  for (size, count) in bag {
    for _ in 0..count { totals.extend(totals.map(total => total + size)) }
  }

  pieces = bag.map(((size, count)) => Piece {
    name: "A",
    count,
    squares: List.filled_by(size, column => Square { row: 0, column }),
  })

  expect totals_up_to(most, pieces) == List.filled_by(Int(most) + 1, total => totals.has(total))
}
