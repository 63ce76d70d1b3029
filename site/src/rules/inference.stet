// Works out the makeups that plants may have for one gene, from all the facts at once, by Bayes'
// rule.
import big { Nat }
import ./chance { Chance }
import ./facts { Fact, Sources }
import ./mendel { Makeup }
import ./order { summing_order }
import ./weights { Place, Tree, World, product_at, sum_out, total_over }

// One way that two plants might be, and its weight beside the other ways.
pub data Pair { mother: Makeup, father: Makeup, weight: Nat }

const combinations = Makeup.all.flat_map(mother => Makeup.all.map(father => (mother, father)))

// Every pair of makeups that the facts leave open for two plants. They're weighed together because
// relatives aren't independent. The list is empty if the facts contradict each other.
pub fn pairs_for(facts: [Fact], mother: Place, father: Place) -> List<Pair> {
  claim every world: World {
    if facts.all(fact => fact.fits(world)) {
      any pair in result {
        pair.mother == world.of(mother) and pair.father == world.of(father)
      }
    }
  }

  claim every pair in result { pair.weight.value() > 0 }

  tree = weigh(facts, summing_order(facts, [mother, father]))
  var pairs = List<Pair>()
  for done, (of_mother, of_father) in combinations {
    invariant every world: World {
      if tree.at(world) > 0 and combinations[..done].has((world.of(mother), world.of(father))) {
        any pair in pairs {
          pair.mother == world.of(mother) and pair.father == world.of(father)
        }
      }
    }

    if mother == father and of_mother != of_father { continue }
    weight = weight_of(tree.given(mother, of_mother).given(father, of_father))
    prove every world: World {
      if world.of(mother) == of_mother and world.of(father) == of_father {
        world.but(father, of_father).but(mother, of_mother) == world
          and weight.value() == tree.at(world)
      }
    }

    if not weight.is_zero() {
      pairs.push(Pair { mother: of_mother, father: of_father, weight })
    }
  }

  pairs
}

fn weigh(facts: [Fact], others: [Place]) -> Tree {
  claim every world: World {
    if facts.all(fact => fact.fits(world)) { result.at(world) > 0 }
  }

  var trees = List<Tree>()
  for done, fact in facts {
    invariant every world: World {
      if facts[..done].all(it => it.fits(world)) { product_at(trees, world) > 0 }
    }

    trees.push(fact.likelihood())
  }

  prove every world: World {
    if facts.all(fact => fact.fits(world)) { total_over(trees, others, world) > 0 }
  } by {
    total_includes_each_world(trees, others, world)
  }

  sum_out(trees, others)
}

fn weight_of(tree: Tree) -> Nat {
  claim every world: World { result.value() == tree.at(world) }

  :leaf(weight) = tree else panic("a plant wasn't summed out")
  weight.value
}

// The chance that the mother has this makeup.
pub fn chance_of(pairs: [Pair], makeup: Makeup) -> Chance {
  claim if pairs.any(pair => pair.mother == makeup and pair.weight.value() > 0) {
    result.part.value() > 0
  }

  var part = Nat.zero(), whole = Nat.zero()
  for pair in pairs {
    whole = whole.add(pair.weight)
    if pair.mother == makeup { part = part.add(pair.weight) }
  }

  Chance(part, whole)
}

// A hidden form's absence from a family never proves that a parent lacks it. If the other facts let
// the parent be a carrier, it still may be one, whatever its mate and however large the family.
pub proof fn absence_is_never_proof(
  facts: [Fact],
  world: World,
  parent: Place,
  sources: Sources,
  seedlings: Size,
) {
  require sources.mother == parent or sources.father == parent
  require world.of(parent) == :carrier
  require every fact in facts { fact.fits(world) or fact == :family(sources, seedlings, 0) }
  claim if pairs_for(facts, parent, parent) returns pairs {
    if chance_of(pairs, :carrier) returns chance { chance.part.value() > 0 }
  }
}

proof fn total_includes_each_world(trees: [Tree], plants: [Place], world: World) {
  claim total_over(trees, plants, world) >= product_at(trees, world)

  last = plants.last() else return
  rest = plants[..plants.size - 1]
  prove world.but(last, world.of(last)) == world
  total_includes_each_world(trees, rest, world.but(last, :pure_dominant))
  total_includes_each_world(trees, rest, world.but(last, :carrier))
  total_includes_each_world(trees, rest, world.but(last, :pure_hidden))
}
