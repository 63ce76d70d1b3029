fn square(mother: Makeup, father: Makeup) -> List<Int> {
  Makeup.all.map(child => Int(quarters(mother, father, child)))
}

fn after_selfing(mother: Makeup, father: Makeup) -> List<Int> {
  Makeup.all.map(child => Int(sixteenths_after_selfing(mother, father, child)))
}

test "the six crosses give the ratios in a textbook" {
  expect square(:pure_dominant, :pure_dominant) == [4, 0, 0]
  expect square(:pure_dominant, :carrier) == [2, 2, 0]
  expect square(:pure_dominant, :pure_hidden) == [0, 4, 0]
  expect square(:carrier, :carrier) == [1, 2, 1]
  expect square(:carrier, :pure_hidden) == [0, 2, 2]
  expect square(:pure_hidden, :pure_hidden) == [0, 0, 4]
}

test "it doesn't matter which parent is the mother" (mother: Makeup, father: Makeup) {
  expect square(mother, father) == square(father, mother)
}

test "a form that a cross hides comes back after selfing" {
  expect quarters_showing(:pure_dominant, :pure_hidden, true) == 0
  expect after_selfing(:pure_dominant, :pure_hidden) == [4, 8, 4]
  expect after_selfing(:pure_dominant, :carrier) == [10, 4, 2]
  expect after_selfing(:carrier, :carrier) == [6, 4, 6]
}
