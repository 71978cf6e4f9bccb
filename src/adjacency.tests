import ./drawings { drawn }
import ./model

test "squares are joined by edges and not by corners" {
  expect is_joined(drawn("#"))
  expect is_joined(drawn("###/#.#/###"))
  expect is_joined(drawn("..#/#.#/###"))
  expect not is_joined(drawn("#./.#"))
  expect not is_joined(drawn("##.#"))
}

test "218 of the 511 drawings that fit in 3 by 3 are joined, which is the published count" {
  grid = drawn("###/###/###")
  drawings = List.filled_by(511, at => {
    grid.filter(square => (((at + 1) >> (3 * square.row + square.column)) & 1) == 1)
  })

  expect drawings.count(squares => is_joined(squares)) == 218
}

test "a ring is one part, and the square inside it is another" {
  expect parts(drawn("#####/#...#/#.#.#/#...#/#####")).map(part => part.size) == [16, 1]
  expect parts([]).is_empty()
}

test "any drawing that fits in 4 by 4 has the parts that a plain model gives" (bits: u16) {
  squares = drawn("####/".repeat(4))
    .filter(square => ((Int(bits) >> (4 * square.row + square.column)) & 1) == 1)
  expected = model.parts_of(model.cells(squares))
  expect parts(squares).map(part => model.cells(part).sorted()) == expected
  expect model.cells(parts(squares).map(part => part[0])) == expected.map(part => part[0])
}
