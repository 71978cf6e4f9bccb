import ./drawings { puzzle_of }
import ./puzzle { Count }

const t_shape = "###/.#."

test "dominoes can't cover a chessboard that has lost two opposite corners" {
  board = ".#######/" + "########/".repeat(6) + "#######."
  expect mismatch(puzzle_of(board, [("##", 31)]))
    == Mismatch { dark: 30, light: 32, coverable: [31] }
}

test "the five tetrominoes can't fill a rectangle" {
  bag: List<(Str, Count)> = [("####", 1), ("##/##", 1), ("###/#", 1), (".##/##", 1), (t_shape, 1)]
  expect mismatch(puzzle_of("#####/".repeat(4), bag))
    == Mismatch { dark: 10, light: 10, coverable: [9, 11] }
}

test "an odd number of T shapes can't balance, but an even number can" {
  expect mismatch(puzzle_of("######/".repeat(6), [(t_shape, 9)]))
    == Mismatch { dark: 18, light: 18, coverable: [9, 11, 13, 15, 17, 19, 21, 23, 25, 27] }
  expect mismatch(puzzle_of("####/".repeat(4), [(t_shape, 4)])) is none
}

test "a piece can lie on either color" {
  expect mismatch(puzzle_of(".#./###/.#.", [("#", 1), (t_shape, 1)])) is none
  expect mismatch(puzzle_of("#.#/.#.", [("#", 3)])) is none
}
