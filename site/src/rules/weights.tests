fn by_makeup(plant: Place, weights: [Size]) -> Tree {
  fork(plant, makeup => leaf(nat(weights[makeup.hidden_copies()])))
}

fn number(tree: Tree) -> Text {
  :leaf(weight) = tree else panic("a plant is still open")
  weight.decimal()
}

test "summing out a plant adds the products for its three makeups" {
  trees = [by_makeup(0, [1, 2, 3]), by_makeup(0, [10, 100, 0])]
  expect sum_out(trees, [0]).map(number) == ["210"]
}

test "a plant that isn't summed out stays open" {
  linked = fork(0, makeup => by_makeup(1, if makeup == :carrier { [1, 2, 3] } else { [0, 0, 5] }))
  left = sum_out([by_makeup(0, [1, 10, 100]), linked], [0])[0]
  expect Makeup.all.map(makeup => number(left.given(1, makeup))) == ["10", "20", "535"]
}

test "a tally of nineteen plants is summed out without trying each world" {
  plants = List.filled_by(19, at => Place(at))
  two_hidden = tally(plants, count => leaf(nat(if count == 2 { 1 } else { 0 })))

  // There are 171 ways to pick the two, and each of the other 17 has two makeups.
  expect sum_out([two_hidden], plants).map(number) == ["{171 * 2.pow(17)}"]
}

type Few = Int where 0 <= it < 4

test "tallies that share plants give the same sum as every world does" (
  groups: List<(List<Few>, Few)>,
  forked: Few,
) {
  var trees: List<Tree> = [by_makeup(forked, [2, 3, 5])]
  for (plants, base) in groups.first_items(3) {
    trees.push(tally(plants.map(it => Place(it)), count => leaf(nat(base + count))))
  }

  var total = 0
  for code in 0..81 {
    copies = List.filled_by(4, plant => code / 3.pow(plant) % 3)
    var weight = [2, 3, 5][copies[forked]]
    for (plants, base) in groups.first_items(3) {
      weight *= base + plants.count(plant => copies[plant] == 2)
    }

    total += weight
  }

  var product = leaf(nat(1))
  for tree in sum_out(trees, [0, 1, 2, 3]) { product = product.times(tree) }
  expect number(product) == "{total}"
}
