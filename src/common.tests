test "each solution narrows down what's common" {
  var common = Common()
  expect common.placements is none
  common.add([70, 1, 5])
  expect common.placements == [1, 5, 70]
  common.add([5, 2, 70])
  expect common.placements == [5, 70]
  common.add([1, 2, 3])
  expect common.placements == []
  common.add([70, 1, 5])
  expect common.placements == []
}
