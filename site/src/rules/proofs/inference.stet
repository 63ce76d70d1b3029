// The lemmas about sums over worlds.
part of inference

// One of the worlds that `total_over` adds up, which has some weight if any of them has.
spec fn weighty_world(trees: [Tree], plants: [Place], world: World) -> World {
  claim if total_over(trees, plants, world) > 0 { product_at(trees, result) > 0 }
  claim every plant: Place { plants.has(plant) or result.of(plant) == world.of(plant) }

  last = plants.last() else return world
  rest = plants[..plants.size - 1]
  makeup: Makeup = if total_over(trees, rest, world.but(last, :pure_dominant)) > 0 {
    :pure_dominant
  } else if total_over(trees, rest, world.but(last, :carrier)) > 0 {
    :carrier
  } else {
    :pure_hidden
  }

  weighty_world(trees, rest, world.but(last, makeup))
}

proof fn total_includes_each_world(trees: [Tree], plants: [Place], world: World) {
  claim total_over(trees, plants, world) >= product_at(trees, world)

  last = plants.last() else return
  rest = plants[..plants.size - 1]
  total_includes_each_world(trees, rest, world.but(last, :pure_dominant))
  total_includes_each_world(trees, rest, world.but(last, :carrier))
  total_includes_each_world(trees, rest, world.but(last, :pure_hidden))
}

// If summing out `order` leaves the same `total` wherever two plants are as in `sample`, then
// that's the sum over all the other plants too, apart from a factor of three for each plant.
proof fn any_order_will_do(
  evidence: Evidence,
  order: [Place],
  mother: Place,
  father: Place,
  sample: World,
  total: Int,
) {
  require not order.has(mother), not order.has(father)
  require every world: World {
    if world.of(mother) == sample.of(mother) and world.of(father) == sample.of(father) {
      total_over(evidence.trees, order, world) == total
    }
  }

  spec others = other_plants(mother, father, max_plants)
  claim power(3, order.size) * weight_over(evidence.facts, others, sample)
    == evidence.scale.value * power(3, others.size) * total

  trees = evidence.trees
  prove every world: World {
    if world.of(mother) == sample.of(mother) and world.of(father) == sample.of(father) {
      total_over(trees, others, world) == total_over(trees, others, sample)
    }
  } by {
    a_sum_ignores_its_plants(trees, others, world, sample)
  }

  a_constant_triples(trees, order, others, (mother, father), sample, total)
  a_constant_triples(
    trees,
    others,
    order,
    (mother, father),
    sample,
    total_over(trees, others, sample),
  )
  sums_swap(trees, order, others, sample)
  totals_are_in_proportion(evidence, others, sample)
}

proof fn totals_are_in_proportion(evidence: Evidence, plants: [Place], world: World) {
  claim weight_over(evidence.facts, plants, world)
    == evidence.scale.value * total_over(evidence.trees, plants, world)

  last = plants.last() else return
  rest = plants[..plants.size - 1]
  totals_are_in_proportion(evidence, rest, world.but(last, :pure_dominant))
  totals_are_in_proportion(evidence, rest, world.but(last, :carrier))
  totals_are_in_proportion(evidence, rest, world.but(last, :pure_hidden))
}

proof fn a_sum_ignores_its_plants(trees: [Tree], plants: [Place], a: World, b: World) {
  require every plant: Place { plants.has(plant) or a.of(plant) == b.of(plant) }
  claim total_over(trees, plants, a) == total_over(trees, plants, b)

  last = plants.last() else {
    prove every plant in 0..max_plants { a.of(plant) == b.of(plant) }
    prove a == b
    return
  }

  rest = plants[..plants.size - 1]
  a_sum_ignores_its_plants(trees, rest, a.but(last, :pure_dominant), b.but(last, :pure_dominant))
  a_sum_ignores_its_plants(trees, rest, a.but(last, :carrier), b.but(last, :carrier))
  a_sum_ignores_its_plants(trees, rest, a.but(last, :pure_hidden), b.but(last, :pure_hidden))
}

proof fn a_constant_triples(
  trees: [Tree],
  inner: [Place],
  outer: [Place],
  kept: (Place, Place),
  sample: World,
  total: Int,
) {
  require not outer.has(kept.0), not outer.has(kept.1)
  require every world: World {
    if world.of(kept.0) == sample.of(kept.0) and world.of(kept.1) == sample.of(kept.1) {
      total_over(trees, inner, world) == total
    }
  }

  claim total_over(trees, inner + outer, sample) == power(3, outer.size) * total

  last = outer.last() else return
  rest = outer[..outer.size - 1]
  a_constant_triples(trees, inner, rest, kept, sample.but(last, :pure_dominant), total)
  a_constant_triples(trees, inner, rest, kept, sample.but(last, :carrier), total)
  a_constant_triples(trees, inner, rest, kept, sample.but(last, :pure_hidden), total)
}

proof fn sums_swap(trees: [Tree], first: [Place], second: [Place], world: World) {
  claim total_over(trees, first + second, world) == total_over(trees, second + first, world)
  decreases second.size

  last = second.last() else return
  rest = second[..second.size - 1]
  one_sum_moves_out(trees, last, first + rest, world)
  sums_swap(trees, [last] + first, rest, world)
}

proof fn one_sum_moves_out(trees: [Tree], plant: Place, others: [Place], world: World) {
  claim total_over(trees, [plant] + others, world)
    == total_over(trees, others, world.but(plant, :pure_dominant))
      + total_over(trees, others, world.but(plant, :carrier))
      + total_over(trees, others, world.but(plant, :pure_hidden))

  last = others.last() else return
  rest = others[..others.size - 1]
  one_sum_moves_out(trees, plant, rest, world.but(last, :pure_dominant))
  one_sum_moves_out(trees, plant, rest, world.but(last, :carrier))
  one_sum_moves_out(trees, plant, rest, world.but(last, :pure_hidden))
  if last == plant { return }
  prove every a: Makeup, b: Makeup {
    world.but(last, a).but(plant, b) == world.but(plant, b).but(last, a)
  }
}

proof fn pairs_give_chances(evidence: Evidence, plant: Place, pairs: [Pair]) {
  require follows_bayes(pairs, evidence.facts, plant, plant)
  require every pair in pairs { pair.weight.value() > 0 }
  require every makeup: Makeup {
    evidence.allows(plant, makeup) == any pair in pairs { pair.mother == makeup }
  }

  spec whole = pairs.sum(pair => pair.weight.value())
  claim every makeup: Makeup, chance: Chance {
    if chance.is_ratio(weight_for(pairs, makeup), whole) { evidence.gives(plant, makeup, chance) }
  }

  weights_add_up(pairs)
  prove every makeup: Makeup, chance: Chance, up: Scale, down: Scale {
    if chance.is_ratio(weight_for(pairs, makeup), whole)
        and are_scaled(pairs, evidence.facts, plant, plant, up, down) {
      evidence.gives(plant, makeup, chance)
    }
  } by {
    prove every each: Makeup {
      up.value * weight_for(pairs, each)
        == down.value * weight_of_worlds(evidence.facts, plant, plant, (each, each))
    } by {
      prove every other: Makeup { other == each or weight_in(pairs, (each, other)) == 0 }
      prove weight_for(pairs, each) == weight_in(pairs, (each, each))
    }

    a_ratio_ignores_scale(
      chance,
      (weight_for(pairs, makeup), whole),
      (
        weight_of_worlds(evidence.facts, plant, plant, (makeup, makeup)),
        weight_of_worlds(evidence.facts, plant, plant, (:pure_dominant, :pure_dominant))
          + weight_of_worlds(evidence.facts, plant, plant, (:carrier, :carrier))
          + weight_of_worlds(evidence.facts, plant, plant, (:pure_hidden, :pure_hidden)),
      ),
      up.value,
      down.value,
    )
  }
}

proof fn weights_add_up(pairs: [Pair]) {
  claim pairs.sum(pair => pair.weight.value())
    == weight_for(pairs, :pure_dominant)
      + weight_for(pairs, :carrier)
      + weight_for(pairs, :pure_hidden)
  claim every mother: Makeup {
    weight_for(pairs, mother)
      == weight_in(pairs, (mother, :pure_dominant))
        + weight_in(pairs, (mother, :carrier))
        + weight_in(pairs, (mother, :pure_hidden))
  }

  claim every mother: Makeup {
    weight_for(pairs, mother) >= 0
      and (weight_for(pairs, mother) > 0)
        == any pair in pairs { pair.mother == mother and pair.weight.value() > 0 }
  }

  if pairs.size > 0 { weights_add_up(pairs[..pairs.size - 1]) }
}

proof fn a_ratio_ignores_scale(
  chance: Chance,
  ratio: (Int, Int),
  scaled: (Int, Int),
  up: Int,
  down: Int,
) {
  require chance.is_ratio(ratio.0, ratio.1), up > 0, down > 0
  require up * ratio.0 == down * scaled.0, up * ratio.1 == down * scaled.1
  claim chance.is_ratio(scaled.0, scaled.1)
  claim (chance.part.value() > 0) == (ratio.0 > 0)
  claim (chance.part.value() < chance.whole.value()) == (ratio.0 < ratio.1)
}

// If two sets of facts are in proportion wherever a plant has some makeup, so are their sums.
pub proof fn sums_keep_proportion(
  first: [Fact],
  second: [Fact],
  plant: Place,
  makeup: Makeup,
  up: Int,
  down: Int,
) {
  require every world: World {
    if world.of(plant) == makeup {
      up * joint_weight(first, world) == down * joint_weight(second, world)
    }
  }

  claim up * weight_of_worlds(first, plant, plant, (makeup, makeup))
    == down * weight_of_worlds(second, plant, plant, (makeup, makeup))

  partial_sums_keep_proportion(
    first,
    second,
    other_plants(plant, plant, max_plants),
    plant,
    world_with(plant, (makeup, makeup)),
    up,
    down,
  )
}

proof fn partial_sums_keep_proportion(
  first: [Fact],
  second: [Fact],
  others: [Place],
  plant: Place,
  sample: World,
  up: Int,
  down: Int,
) {
  require not others.has(plant)
  require every world: World {
    if world.of(plant) == sample.of(plant) {
      up * joint_weight(first, world) == down * joint_weight(second, world)
    }
  }

  claim up * weight_over(first, others, sample) == down * weight_over(second, others, sample)

  last = others.last() else return
  rest = others[..others.size - 1]
  partial_sums_keep_proportion(
    first,
    second,
    rest,
    plant,
    sample.but(last, :pure_dominant),
    up,
    down,
  )
  partial_sums_keep_proportion(first, second, rest, plant, sample.but(last, :carrier), up, down)
  partial_sums_keep_proportion(first, second, rest, plant, sample.but(last, :pure_hidden), up, down)
}
