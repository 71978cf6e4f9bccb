import ./drawings { puzzle_of }

test "too few squares and too many are both ruled out" {
  expect mismatch(puzzle_of("###/##", [("##", 2)])) == Mismatch { board: 5, pieces: 4 }
  expect mismatch(puzzle_of("###/##", [("##", 2), ("#", 2)])) == Mismatch { board: 5, pieces: 6 }
  expect mismatch(puzzle_of("###/##", [("##", 2), ("#", 1)])) is none
}

test "the largest counts don't overflow" {
  most = Int.max_value()
  expect mismatch(puzzle_of("##", [("##", most), ("###", most)]))
    == Mismatch { board: 2, pieces: i128(most) * 5 }
}
