import ./chance { nat }
import ./facts { Sources }

fn founder(plant: Place) -> Fact { :born(plant, Sources { mother: none, father: none }) }

fn of(mother: Place, father: Place) -> Sources { Sources { mother, father } }

fn odds(facts: [Fact], plant: Place) -> List<Text> {
  pairs = Evidence(facts).pairs_for(plant, plant)
  Makeup.all.map(makeup => chance_of(pairs, makeup).reduced().fraction_text())
}

test "a plant's own looks narrow its makeup" {
  expect odds([founder(0)], 0) == ["1/4", "1/2", "1/4"]
  expect odds([founder(0), :shows(0, false)], 0) == ["1/3", "2/3", "0"]
  expect odds([founder(0), :shows(0, true)], 0) == ["0", "0", "1"]
  expect odds([:pure_line(0), :shows(0, false)], 0) == ["1", "0", "0"]
}

test "a test cross with no hidden seedlings leaves a doubt, and one such seedling ends it" {
  parents: List<Fact> = [founder(0), :shows(0, false), founder(1), :shows(1, true)]
  expect odds(parents + [:family(of(0, 1), 6, 0)], 0) == ["32/33", "1/33", "0"]
  expect odds(parents + [:family(of(0, 1), 500, 0)], 0)[1] == "1/{nat(2).pow(499).add(nat(1))}"
  expect odds(parents + [:family(of(0, 1), 500, 1)], 0) == ["0", "1", "0"]
}

test "a sister's looks say something about a plant" {
  family: List<Fact> = [
    founder(0), :shows(0, false), founder(1), :shows(1, false), :born(2, of(0, 1)),
    :shows(2, false),
  ]

  expect odds(family, 2) == ["1/2", "1/2", "0"]
  expect odds(family + [:born(3, of(0, 1)), :shows(3, true)], 2) == ["1/3", "2/3", "0"]
}

test "two hidden parents can't have a dominant seedling" {
  facts: List<Fact> = [founder(0), :shows(0, true), :family(of(0, 0), 1, 9)]
  expect Evidence(facts).pairs_for(0, 0).is_empty()
}

type Few = Int where 0 <= it < 5
type Clue = shows(Few, Bool) | pure_line(Few) | born(Few, Few?, Few?) | family(Few, Few?, Few, Few)

fn Clue.fact(self) -> Fact {
  match self {
    :shows(plant, is_hidden) => :shows(plant, is_hidden)
    :pure_line(plant) => :pure_line(plant)
    :born(plant, mother, father) => :born(plant, Sources { mother, father })
    :family(mother, father, dominant, hidden) =>
      :family(Sources { mother, father }, dominant, hidden)
  }
}

// The slow model counts the cells of a Punnett square. A world has each plant's hidden copies.
fn cells(world: [Int], mother: Few?, father: Few?) -> List<Int> {
  gametes = [[0, 0], [0, 1], [1, 1]]
  eggs = gametes[mother.map(plant => world[plant]) else 1]
  pollen = gametes[father.map(plant => world[plant]) else 1]
  eggs.flat_map(egg => pollen.map(grain => egg + grain))
}

fn Clue.slow_weight(self, world: [Int]) -> Int {
  match self {
    :shows(plant, is_hidden) => if (world[plant] == 2) == is_hidden { 1 } else { 0 }
    :pure_line(plant) => if world[plant] == 1 { 0 } else { 1 }
    :born(plant, mother, father) => cells(world, mother, father).count(it => it == world[plant])
    :family(mother, father, dominant, hidden) => {
      hidden_cells: Int = cells(world, mother, father).count(it => it == 2)
      (4 - hidden_cells).pow(dominant) * hidden_cells.pow(hidden)
    }
  }
}

test "the weights match a sum over every world" (drawn: List<Clue>, mother: Few, father: Few) {
  clues = drawn.first_items(6) + List.filled_by(5, plant => Clue.born(Few(plant), none, none))
  var expected = List.filled(9, Nat.zero())
  for code in 0..243 {
    world = List.filled_by(5, plant => code / 3.pow(plant) % 3)
    var weight = nat(1)
    for clue in clues { weight = weight.mul(nat(clue.slow_weight(world))) }
    edit total = expected[world[mother] * 3 + world[father]]
    total = total.add(weight)
  }

  var evidence = Evidence(clues.map(clue => clue.fact()))
  expect are_in_proportion(weights_in(evidence.pairs_for(mother, father)), expected)
  for plant in 0..5 { evidence.settle(plant) }
  expect are_in_proportion(weights_in(evidence.pairs_for(mother, father)), expected)
}

// Weights that are in proportion give exactly the same chances.
fn are_in_proportion(found: [Nat], expected: [Nat]) -> Bool {
  total_of(found).is_zero() == total_of(expected).is_zero()
    and found.map(it => it.mul(total_of(expected))) == expected.map(it => it.mul(total_of(found)))
}

fn weights_in(pairs: [Pair]) -> List<Nat> {
  var found = List.filled(9, Nat.zero())
  for pair in pairs {
    found[pair.mother.hidden_copies() * 3 + pair.father.hidden_copies()] = pair.weight
  }

  found
}

fn total_of(numbers: [Nat]) -> Nat {
  var sum = Nat.zero()
  for number in numbers { sum = sum.add(number) }
  sum
}
