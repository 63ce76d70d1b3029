// Works out the makeups that plants may have for one gene, from all the facts at once, by Bayes'
// rule.
import big { Nat, power }
import ./chance { Chance }
import ./facts { Fact, joint_weight, one_if }
import ./mendel { Makeup }
import ./order { summing_order }
import ./weights {
  Place, Tree, World, fork, max_plants, product_at, product_in_proportion, shared_weight, sum_out,
  total_over,
}

part proofs/inference

// One way that two plants might be, and its weight beside the other ways.
pub data Pair { mother: Makeup, father: Makeup, weight: Nat }

const combinations = Makeup.all.flat_map(mother => Makeup.all.map(father => (mother, father)))

// A factor that every world shares, and which so changes no chance.
pub spec data Scale { value: Int } where value > 0

// The facts about a gene, with trees that weigh each world in proportion to its chance.
pub type Evidence { pub readonly facts: List<Fact>, trees: List<Tree>, scale: ProofOnly<Scale> }
  claim every world: World {
    @scale.value * product_at(@trees, world) == joint_weight(@facts, world)
  }
  claim every world: World {
    @facts.all(fact => fact.fits(world)) == (product_at(@trees, world) > 0)
  }

pub fn Evidence.new(facts: [Fact]) -> Evidence {
  claim result.facts == facts

  var trees = List<Tree>()
  for fact in facts { trees.push(fact.likelihood()) }

  Evidence { facts, trees, scale: proof_only(Scale { value: 1 }) }
}

// If a plant's makeup is certain, this writes it into the trees. That changes no chance, but it
// cuts the links through that plant, and drops the long numbers that every world now shares.
pub fn Evidence.settle(edit self, plant: Place) {
  claim @facts == old @facts

  [only] = @pairs_for(plant, plant) else return
  var trees: List<Tree> = [fork(plant, makeup => one_if(makeup == only.mother))]
  spec var dropped = 1
  for done, tree in @trees {
    invariant dropped > 0
    invariant every world: World {
      dropped * product_at(trees, world)
        == if world.of(plant) == only.mother { product_at(@trees[..done], world) } else { 0 }
    }

    rest = tree.given(plant, only.mother)
    prove every world: World {
      if world.of(plant) == only.mother {
        world.but(plant, only.mother) == world and rest.at(world) == tree.at(world)
      }
    }

    if rest is :leaf(weight) and not weight.is_zero() {
      spec dropped *= weight.value.value()
    } else {
      trees.push(rest)
    }
  }

  prove every world: World {
    dropped * product_at(trees, world) == product_at(@trees, world)
  }

  @trees = trees
  @scale = proof_only(Scale { value: @scale.value * dropped })
}

// Bayes' rule, by brute force: the total weight of all the worlds in which two plants have these
// makeups.
pub spec fn weight_of_worlds(
  facts: [Fact],
  mother: Place,
  father: Place,
  makeups: (Makeup, Makeup),
) -> Int {
  opaque

  if mother == father and makeups.0 != makeups.1 { return 0 }
  weight_over(facts, other_plants(mother, father, max_plants), world_with(mother, makeups))
}

spec fn weight_over(facts: [Fact], plants: [Place], world: World) -> Int {
  last = plants.last() else return joint_weight(facts, world)
  rest = plants[..plants.size - 1]
  weight_over(facts, rest, world.but(last, :pure_dominant))
    + weight_over(facts, rest, world.but(last, :carrier))
    + weight_over(facts, rest, world.but(last, :pure_hidden))
}

spec fn other_plants(mother: Place, father: Place, below: Int) -> [Place] {
  opaque

  require 0 <= below <= max_plants
  claim every plant: Place {
    result.has(plant) == (plant < below and plant != mother and plant != father)
  }

  if below == 0 { return [] }
  earlier = other_plants(mother, father, below - 1)
  if below - 1 == mother or below - 1 == father { earlier } else { earlier + [Place(below - 1)] }
}

// The mother has the first makeup, and every other plant has the second.
spec fn world_with(mother: Place, makeups: (Makeup, Makeup)) -> World {
  opaque

  claim every plant: Place {
    result.of(plant) == if plant == mother { makeups.0 } else { makeups.1 }
  }

  World { makeups: List.filled(max_plants, makeups.1) }.but(mother, makeups.0)
}

// Whether the pairs' weights are in the same proportion as their worlds' are.
pub spec fn follows_bayes(pairs: [Pair], facts: [Fact], mother: Place, father: Place) -> Bool {
  any up: Scale, down: Scale { are_scaled(pairs, facts, mother, father, up, down) }
}

spec fn are_scaled(
  pairs: [Pair],
  facts: [Fact],
  mother: Place,
  father: Place,
  up: Scale,
  down: Scale,
) -> Bool {
  every makeups: (Makeup, Makeup) {
    up.value * weight_in(pairs, makeups)
      == down.value * weight_of_worlds(facts, mother, father, makeups)
  }
}

spec fn weight_in(pairs: [Pair], makeups: (Makeup, Makeup)) -> Int {
  pairs.sum(pair => if (pair.mother, pair.father) == makeups { pair.weight.value() } else { 0 })
}

// Every pair of makeups that the facts leave open for two plants. They're weighed together because
// relatives aren't independent. The list is empty if the facts contradict each other.
pub fn Evidence.pairs_for(self, mother: Place, father: Place) -> List<Pair> {
  claim every world: World {
    if @facts.all(fact => fact.fits(world)) {
      any pair in result {
        pair.mother == world.of(mother) and pair.father == world.of(father)
      }
    }
  }

  claim every pair in result { pair.weight.value() > 0 }
  claim every pair in result { @allows(mother, pair.mother) }
  claim follows_bayes(result, @facts, mother, father)

  order = summing_order(@trees, [mother, father])
  tree = @weigh(order)

  // Every weight differs from its sum over all worlds by the same factors: those that the trees
  // have left out, and a three for each plant that's summed over though no tree mentions it.
  spec shared = shared_weight(sum_out(@trees, order))
  spec up = Scale {
    value: @scale.value * power(3, other_plants(mother, father, max_plants).size) * shared,
  }

  spec down = Scale { value: power(3, order.size) }
  var pairs = List<Pair>()
  for done, (of_mother, of_father) in combinations {
    invariant every world: World {
      if tree.at(world) > 0 and combinations[..done].has((world.of(mother), world.of(father))) {
        any pair in pairs {
          pair.mother == world.of(mother) and pair.father == world.of(father)
        }
      }
    }

    invariant every makeups: (Makeup, Makeup) {
      if combinations[..done].has(makeups) {
        up.value * weight_in(pairs, makeups)
          == down.value * weight_of_worlds(@facts, mother, father, makeups)
      } else {
        weight_in(pairs, makeups) == 0
      }
    }

    prove not combinations[..done].has((of_mother, of_father))
    if mother == father and of_mother != of_father { continue }
    weight = weight_of(tree.given(mother, of_mother).given(father, of_father))
    prove every world: World {
      if world.of(mother) == of_mother and world.of(father) == of_father {
        world.but(father, of_father).but(mother, of_mother) == world
          and weight.value() == tree.at(world)
      }
    }

    spec sample = world_with(mother, (of_mother, of_father))
    prove up.value * weight.value()
        == down.value * weight_of_worlds(@facts, mother, father, (of_mother, of_father)) by {
      any_order_will_do(self, order, mother, father, sample, shared * weight.value())
    }

    if not weight.is_zero() {
      // The weight is a sum over worlds, so one of them has some, and that one fits the facts.
      spec fitting = weighty_world(@trees, order, sample)
      prove product_at(@trees, fitting) > 0 and fitting.of(mother) == of_mother
      pairs.push(Pair { mother: of_mother, father: of_father, weight })
    }
  }

  prove are_scaled(pairs, @facts, mother, father, up, down)
  pairs
}

// Whether all of the facts could be true while the plant has this makeup.
pub spec fn Evidence.allows(self, plant: Place, makeup: Makeup) -> Bool {
  any world: World {
    world.of(plant) == makeup and @facts.all(fact => fact.fits(world))
  }
}

fn Evidence.weigh(self, others: [Place]) -> Tree {
  spec shared = shared_weight(sum_out(@trees, others))
  claim every world: World {
    shared * result.at(world) == total_over(@trees, others, world)
  }

  claim every world: World {
    (result.at(world) > 0) == (total_over(@trees, others, world) > 0)
  }

  claim every world: World {
    if @facts.all(fact => fact.fits(world)) { result.at(world) > 0 }
  }

  prove every world: World {
    total_over(@trees, others, world) >= product_at(@trees, world)
  } by {
    total_includes_each_world(@trees, others, world)
  }

  product_in_proportion(sum_out(@trees, others))
}

fn weight_of(tree: Tree) -> Nat {
  claim every world: World { result.value() == tree.at(world) }

  :leaf(weight) = tree else panic("a plant wasn't summed out")
  weight.value
}

// The chance that the mother has this makeup.
pub fn chance_of(pairs: [Pair], makeup: Makeup) -> Chance {
  claim if pairs.any(pair => pair.mother == makeup and pair.weight.value() > 0) {
    result.part.value() > 0
  }

  claim if pairs.all(pair => pair.mother != makeup) { result.part.value() == 0 }
  claim result.part.value() == weight_for(pairs, makeup)
  claim result.whole.value() == pairs.sum(pair => pair.weight.value())

  var part = Nat.zero(), whole = Nat.zero()
  for pair in pairs {
    whole = whole.add(pair.weight)
    if pair.mother == makeup { part = part.add(pair.weight) }
  }

  Chance(part, whole)
}

// Whether it's the share of all the worlds' weight in which the plant has this makeup.
pub spec fn is_chance_of(facts: [Fact], plant: Place, makeup: Makeup, chance: Chance) -> Bool {
  opaque

  chance.is_ratio(
    weight_of_worlds(facts, plant, plant, (makeup, makeup)),
    weight_of_worlds(facts, plant, plant, (:pure_dominant, :pure_dominant))
      + weight_of_worlds(facts, plant, plant, (:carrier, :carrier))
      + weight_of_worlds(facts, plant, plant, (:pure_hidden, :pure_hidden)),
  )
}

// Whether it's that chance, and is impossible or certain just where the facts leave no doubt.
pub spec fn Evidence.gives(self, plant: Place, makeup: Makeup, chance: Chance) -> Bool {
  is_chance_of(@facts, plant, makeup, chance)
    and (chance.part.value() > 0) == @allows(plant, makeup)
    and (chance.part.value() < chance.whole.value())
      == any other: Makeup { other != makeup and @allows(plant, other) }
}

// The chance of each makeup for one plant, in the order of their hidden copies.
pub fn Evidence.chances_for(self, plant: Place) -> (Chance, Chance, Chance) {
  claim @gives(plant, :pure_dominant, result.0)
    and @gives(plant, :carrier, result.1)
    and @gives(plant, :pure_hidden, result.2)

  pairs = @pairs_for(plant, plant)
  proof pairs_give_chances(self, plant, pairs)
  (
    short_chance_of(pairs, :pure_dominant),
    short_chance_of(pairs, :carrier),
    short_chance_of(pairs, :pure_hidden),
  )
}

fn short_chance_of(pairs: [Pair], makeup: Makeup) -> Chance {
  claim result.is_ratio(weight_for(pairs, makeup), pairs.sum(pair => pair.weight.value()))

  chance_of(pairs, makeup).reduced_if_short()
}

spec fn weight_for(pairs: [Pair], mother: Makeup) -> Int {
  pairs.sum(pair => if pair.mother == mother { pair.weight.value() } else { 0 })
}
