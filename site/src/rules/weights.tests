fn by_makeup(plant: Place, weights: [Size]) -> Tree {
  fork(plant, makeup => leaf(nat(weights[makeup.hidden_copies()])))
}

fn number(tree: Tree) -> Text {
  :leaf(weight) = tree else panic("a plant is still open")
  weight.decimal()
}

test "summing out a plant adds the products for its three makeups" {
  trees = [by_makeup(0, [1, 2, 3]), by_makeup(0, [10, 100, 0])]
  expect sum_out(trees, [0]).map(number) == ["210"]
}

test "a plant that isn't summed out stays open" {
  linked = fork(0, makeup => by_makeup(1, if makeup == :carrier { [1, 2, 3] } else { [0, 0, 5] }))
  left = sum_out([by_makeup(0, [1, 10, 100]), linked], [0])[0]
  expect Makeup.all.map(makeup => number(left.given(1, makeup))) == ["10", "20", "535"]
}
