test "each solution comes back as it was added" (solutions: List<Set<u8>>) {
  lists: List<List<Size>> = solutions.map(laid => laid.map(index => Size(index)))
  var roster = Roster(256)
  for laid in lists { roster.add(laid) }

  expect roster.count == lists.size
  for number, laid in lists { expect roster.solution(number) == laid.sorted() }
}

test "a placement that every solution has, or that none has, takes no memory" {
  var roster = Roster(4)
  for number in 0..200 { roster.add([0, Size(1 + number % 2)]) }

  expect roster.holders[0] == Marks(true) and roster.holders[3] == Marks(false)
  expect roster.solution(198) == [0, 1] and roster.solution(199) == [0, 2]
}
