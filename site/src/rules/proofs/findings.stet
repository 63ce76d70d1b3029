// Why the facts have the weight that model.stet gives the records.
//
// They differ in where a kept seedling's look is weighed. The model does that with the plant, and
// the facts do it with the family's whole count.
part of findings

spec fn stands_for_plant(facts: [Fact], records: Records, plant: Plant, hidden: Look) -> Bool {
  opaque

  every world: World {
    weight = weight_of_plant(records, plant, hidden, world)
    (joint_weight(facts, world) == 0) == (weight == 0)
      and joint_weight(facts, world) * look_weight(records, plant, hidden, world)
        == plant_scale(records, plant, hidden) * weight
  }
}

spec fn stands_for_family(facts: [Fact], records: Records, family: Family, hidden: Look) -> Bool {
  opaque

  every world: World {
    if has_noted_looks(records, records.plants, hidden, world) {
      family_scale(records, family, hidden) * joint_weight(facts, world)
        == weight_of_family(records, family, hidden, world)
          * looks_weight(records, records.plants, family, hidden, world)
    }
  }
}

spec fn stands_for_picking(facts: [Fact], plants: [Place], dominant: Int, hidden: Int) -> Bool {
  every world: World {
    count = world.hidden_among(plants)
    skipped_picks(plants.size, dominant, hidden) * joint_weight(facts, world)
      == picks(count, hidden) * picks(plants.size - count, dominant)
  }
}

spec fn has_noted_looks(records: Records, plants: [Plant], hidden: Look, world: World) -> Bool {
  every plant in plants {
    not plant.looks.has(
      if makeup_of(records, plant.id, world) == :pure_hidden { hidden.other() } else { hidden }
    )
  }
}

// The weight of a counted seedling's look.
spec fn look_weight(records: Records, plant: Plant, hidden: Look, world: World) -> Int {
  opaque

  if not records.is_counted(plant, hidden.trait()) { return 1 }
  (mother, father) = makeups_of(records, records.parents_of(plant), world)
  cells_showing(mother, father, makeup_of(records, plant.id, world) == :pure_hidden)
}

// The same for all of `plants` that were kept from one family.
spec fn looks_weight(
  records: Records,
  plants: [Plant],
  family: Family,
  hidden: Look,
  world: World,
) -> Int {
  opaque

  if family.scored(hidden.trait()) == 0 { return 1 }
  (mother, father) = makeups_of(records, family.parents, world)
  ways_to_count(
    mother,
    father,
    kept_showing(records, plants, family.id, false, world),
    kept_showing(records, plants, family.id, true, world),
  )
}

spec fn looks_by_plant(records: Records, plants: [Plant], hidden: Look, world: World) -> Int {
  product(plants.map(plant => look_weight(records, plant, hidden, world)))
}

spec fn looks_by_family(
  records: Records,
  plants: [Plant],
  families: [Family],
  hidden: Look,
  world: World,
) -> Int {
  product(families.map(family => looks_weight(records, plants, family, hidden, world)))
}

// A counted seedling's makeup is weighed in twelfths.
spec fn plant_scale(records: Records, plant: Plant, hidden: Look) -> Int {
  opaque

  claim result > 0

  if records.is_counted(plant, hidden.trait()) { 12 } else { 1 }
}

// The ways to pick kept seedlings that the facts leave out, since they're the same in every world.
spec fn family_scale(records: Records, family: Family, hidden: Look) -> Int {
  opaque

  claim result > 0

  (dominants, hiddens) = (family.count(hidden.other()), family.count(hidden))
  (noted_dominant, noted_hidden) =
    (records.kept_count(family, hidden.other()), records.kept_count(family, hidden))
  if dominants + hiddens == 0 or noted_dominant > dominants or noted_hidden > hiddens { return 1 }
  picks(noted_dominant, dominants) * picks(noted_hidden, hiddens)
    * skipped_picks(
      unnoted(records.plants, family, hidden).size,
      dominants - noted_dominant,
      hiddens - noted_hidden,
    )
}

spec fn skipped_picks(count: Int, dominant: Int, hidden: Int) -> Int {
  opaque

  claim result > 0

  if hidden == 0 and count <= dominant { return picks(count, dominant) }
  if dominant == 0 and count <= hidden { picks(count, hidden) } else { 1 }
}

spec fn unnoted(plants: [Plant], family: Family, hidden: Look) -> [Plant] {
  plants.filter(
    plant => plant.origin == :kept(family.id) and plant.looks.of(hidden.trait()) is none
  )
}

proof fn the_facts_describe_the_records(
  records: Records,
  hidden: Look,
  of_plants: [Fact],
  of_families: [Fact],
) {
  require every plant in records.plants { plant_facts(records, plant, hidden) returns _ }
  require every family in records.families { family_facts(records, family, hidden) returns _ }
  require of_plants == records.plants.flat_map(plant => plant_facts(records, plant, hidden))
  require of_families == records.families.flat_map(family => family_facts(records, family, hidden))
  claim if records.has_distinct_ids() { describes(of_plants + of_families, records, hidden) }

  if not records.has_distinct_ids() { return }
  up = Scale {
    value: product(records.families.map(family => family_scale(records, family, hidden))),
  }

  down = Scale { value: product(records.plants.map(plant => plant_scale(records, plant, hidden))) }
  prove every world: World {
    up.value * joint_weight(of_plants + of_families, world)
      == down.value * weight_of_records(records, hidden, world)
  } by {
    weights_multiply(of_plants, of_families, world)
    the_plants_add_up(records, records.plants, hidden, world)
    the_families_add_up(records, records.families, hidden, world)
    looks_go_by_plant_or_by_family(records, records.plants, hidden, world)
    the_looks_cancel(
      (joint_weight(of_plants, world), joint_weight(of_families, world)),
      (
        weight_of_plants(records, records.plants, hidden, world),
        weight_of_families(records, records.families, hidden, world),
      ),
      looks_by_plant(records, records.plants, hidden, world),
      up.value,
      down.value,
    )
  }

  prove describes_at_scale(of_plants + of_families, records, hidden, up, down)
}

// Each pair has the weight of the plants, and then of the families.
proof fn the_looks_cancel(
  by_facts: (Int, Int),
  by_model: (Int, Int),
  looks: Int,
  up: Int,
  down: Int,
) {
  require (by_facts.0 == 0) == (by_model.0 == 0), by_facts.0 * looks == down * by_model.0
  require by_model.0 == 0 or up * by_facts.1 == by_model.1 * looks
  claim up * (by_facts.0 * by_facts.1) == down * (by_model.0 * by_model.1)
}

proof fn the_plants_add_up(records: Records, plants: [Plant], hidden: Look, world: World) {
  require every plant in plants { plant_facts(records, plant, hidden) returns _ }

  spec by_facts = joint_weight(plants.flat_map(plant => plant_facts(records, plant, hidden)), world)
  spec by_model = weight_of_plants(records, plants, hidden, world)
  claim (by_facts == 0) == (by_model == 0)
  claim by_facts * looks_by_plant(records, plants, hidden, world)
    == product(plants.map(plant => plant_scale(records, plant, hidden))) * by_model
  claim by_model == 0 or has_noted_looks(records, plants, hidden, world)

  last = plants.last() else return
  rest = plants[..plants.size - 1]
  the_plants_add_up(records, rest, hidden, world)
  prove stands_for_plant(plant_facts(records, last, hidden), records, last, hidden)
  weights_multiply(
    rest.flat_map(plant => plant_facts(records, plant, hidden)),
    plant_facts(records, last, hidden),
    world,
  )
}

proof fn the_families_add_up(records: Records, families: [Family], hidden: Look, world: World) {
  require every family in families { family_facts(records, family, hidden) returns _ }
  claim if has_noted_looks(records, records.plants, hidden, world) {
    product(families.map(family => family_scale(records, family, hidden)))
        * joint_weight(families.flat_map(family => family_facts(records, family, hidden)), world)
      == weight_of_families(records, families, hidden, world)
        * looks_by_family(records, records.plants, families, hidden, world)
  }

  last = families.last() else return
  rest = families[..families.size - 1]
  the_families_add_up(records, rest, hidden, world)
  prove stands_for_family(family_facts(records, last, hidden), records, last, hidden)
  weights_multiply(
    rest.flat_map(family => family_facts(records, family, hidden)),
    family_facts(records, last, hidden),
    world,
  )
}

// Each kept seedling is in just one family, so its look is weighed once either way.
proof fn looks_go_by_plant_or_by_family(
  records: Records,
  plants: [Plant],
  hidden: Look,
  world: World,
) {
  require records.has_distinct_ids()
  claim looks_by_plant(records, plants, hidden, world)
    == looks_by_family(records, plants, records.families, hidden, world)

  if plants.is_empty() {
    prove every done in 0..=records.families.size {
      looks_by_family(records, plants, records.families[..done], hidden, world) == 1
    }

    return
  }

  looks_go_by_plant_or_by_family(records, plants[..plants.size - 1], hidden, world)
  the_last_joins_its_family(records, plants, records.families.size, hidden, world)
}

proof fn the_last_joins_its_family(
  records: Records,
  plants: [Plant],
  done: Int,
  hidden: Look,
  world: World,
) {
  require records.has_distinct_ids(), plants.size > 0, 0 <= done <= records.families.size

  spec last = plants[plants.size - 1]
  spec rest = plants[..plants.size - 1]
  spec families = records.families[..done]
  spec is_among = any family in families { last.origin == :kept(family.id) }
  claim looks_by_family(records, plants, families, hidden, world)
    == looks_by_family(records, rest, families, hidden, world)
      * (if is_among { look_weight(records, last, hidden, world) } else { 1 })

  if done == 0 { return }
  the_last_joins_its_family(records, plants, done - 1, hidden, world)
  family = records.families[done - 1]
  prove identical(records.family(family.id), some(family))
  one_more_is_kept(records, plants, family, hidden, world)
}

proof fn one_more_is_kept(
  records: Records,
  plants: [Plant],
  family: Family,
  hidden: Look,
  world: World,
) {
  require plants.size > 0, identical(records.family(family.id), some(family))

  spec last = plants[plants.size - 1]
  spec rest = plants[..plants.size - 1]
  claim looks_weight(records, plants, family, hidden, world)
    == looks_weight(records, rest, family, hidden, world)
      * (if last.origin == :kept(family.id) {
        look_weight(records, last, hidden, world)
      } else {
        1
      })
}

proof fn the_facts_stand_for_the_family(
  records: Records,
  family: Family,
  hidden: Look,
  places: [Place],
  counts: Fact,
  picking: [Fact],
) {
  spec rest = unnoted(records.plants, family, hidden)
  spec left_dominant = family.count(hidden.other()) - records.kept_count(family, hidden.other())
  spec left_hidden = family.count(hidden) - records.kept_count(family, hidden)

  require family.scored(hidden.trait()) > 0, left_dominant >= 0, left_hidden >= 0
  require places.size == rest.size
  require every at, plant in rest { records.place_of(plant.id) == places[at] }
  require stands_for_picking(picking, places, left_dominant, left_hidden)
  require every world: World {
    (mother, father) = makeups_of(records, family.parents, world)
    counts.weight(world)
      == ways_to_count(mother, father, family.count(hidden.other()), family.count(hidden))
  }

  claim stands_for_family([counts] + picking, records, family, hidden)

  prove every world: World {
    if has_noted_looks(records, records.plants, hidden, world) {
      family_scale(records, family, hidden) * joint_weight([counts] + picking, world)
        == weight_of_family(records, family, hidden, world)
          * looks_weight(records, records.plants, family, hidden, world)
    }
  } by {
    weights_multiply([counts], picking, world)
    a_count_stands_for_its_family(
      records,
      family,
      hidden,
      places,
      joint_weight(picking, world),
      world,
    )
  }
}

proof fn one_look_is_left(plants: [Place], dominant: Int, hidden: Int) {
  claim if hidden == 0 and plants.size <= dominant {
    stands_for_picking(plants.map(it => Fact.shows(it, false)), plants, dominant, hidden)
  }

  claim if dominant == 0 and plants.size <= hidden {
    stands_for_picking(plants.map(it => Fact.shows(it, true)), plants, dominant, hidden)
  }

  prove every world: World { all_show_one_look(plants, world) } by {
    looks_are_noted_in_turn(plants, world)
  }
}

spec fn all_show_one_look(plants: [Place], world: World) -> Bool {
  count = world.hidden_among(plants)
  joint_weight(plants.map(it => Fact.shows(it, false)), world) == (if count == 0 { 1 } else { 0 })
    and joint_weight(plants.map(it => Fact.shows(it, true)), world)
      == (if count == plants.size { 1 } else { 0 })
}

proof fn looks_are_noted_in_turn(plants: [Place], world: World) {
  claim all_show_one_look(plants, world)

  if plants.size > 0 { looks_are_noted_in_turn(plants[..plants.size - 1], world) }
}

// A family's kept seedlings are the noted ones and the rest.
proof fn kept_are_noted_or_not(
  records: Records,
  plants: [Plant],
  family: Family,
  hidden: Look,
  world: World,
) {
  require has_noted_looks(records, plants, hidden, world)

  spec rest = unnoted(plants, family, hidden)
  spec rest_hidden = rest.count(plant => makeup_of(records, plant.id, world) == :pure_hidden)
  claim kept_showing(records, plants, family.id, true, world)
    == plants.count(plant => plant.origin == :kept(family.id) and plant.looks.has(hidden))
      + rest_hidden
  claim kept_showing(records, plants, family.id, false, world)
    == plants.count(plant => plant.origin == :kept(family.id) and plant.looks.has(hidden.other()))
      + rest.size
      - rest_hidden

  last = plants.last() else return
  kept_are_noted_or_not(records, plants[..plants.size - 1], family, hidden, world)
  traits.a_trait_has_one_look(last.looks, hidden)
}

proof fn a_count_stands_for_its_family(
  records: Records,
  family: Family,
  hidden: Look,
  places: [Place],
  picking: Int,
  world: World,
) {
  spec rest = unnoted(records.plants, family, hidden)
  spec dominants = family.count(hidden.other())
  spec hiddens = family.count(hidden)
  spec noted_dominant = records.kept_count(family, hidden.other())
  spec noted_hidden = records.kept_count(family, hidden)
  spec parents = makeups_of(records, family.parents, world)
  spec rest_hidden = world.hidden_among(places)

  require has_noted_looks(records, records.plants, hidden, world)
  require family.scored(hidden.trait()) > 0, noted_dominant <= dominants, noted_hidden <= hiddens
  require places.size == rest.size
  require every at, plant in rest { world.of(places[at]) == makeup_of(records, plant.id, world) }
  require skipped_picks(rest.size, dominants - noted_dominant, hiddens - noted_hidden) * picking
    == picks(rest_hidden, hiddens - noted_hidden)
      * picks(rest.size - rest_hidden, dominants - noted_dominant)

  claim family_scale(records, family, hidden)
      * (ways_to_count(parents.0, parents.1, dominants, hiddens) * picking)
    == weight_of_family(records, family, hidden, world)
      * looks_weight(records, records.plants, family, hidden, world)

  prove every done in 0..=rest.size {
    world.hidden_among(places[..done])
      == rest[..done].count(plant => makeup_of(records, plant.id, world) == :pure_hidden)
  }

  kept_are_noted_or_not(records, records.plants, family, hidden, world)
  kept_dominant = kept_showing(records, records.plants, family.id, false, world)
  kept_hidden = kept_showing(records, records.plants, family.id, true, world)
  prove kept_hidden == noted_hidden + rest_hidden
  prove kept_dominant == noted_dominant + rest.size - rest_hidden
  prove dominants + hiddens > 0
  picks_go_in_turn(noted_hidden, rest_hidden, hiddens)
  picks_go_in_turn(noted_dominant, rest.size - rest_hidden, dominants)
  prove family_scale(records, family, hidden) * picking
    == picks(kept_dominant, dominants) * picks(kept_hidden, hiddens)
  if kept_dominant > dominants or kept_hidden > hiddens { return }
  counts_multiply(
    parents,
    (dominants - kept_dominant, hiddens - kept_hidden),
    (kept_dominant, kept_hidden),
  )
}

proof fn picks_go_in_turn(first: Int, second: Int, among: Int) {
  require first >= 0, second >= 0
  claim picks(first + second, among) == picks(first, among) * picks(second, among - first)

  if second > 0 { picks_go_in_turn(first, second - 1, among) }
}

proof fn counts_multiply(parents: (Makeup, Makeup), a: (Int, Int), b: (Int, Int)) {
  require a.0 >= 0, a.1 >= 0, b.0 >= 0, b.1 >= 0
  claim ways_to_count(parents.0, parents.1, a.0 + b.0, a.1 + b.1)
    == ways_to_count(parents.0, parents.1, a.0, a.1) * ways_to_count(parents.0, parents.1, b.0, b.1)

  big.exponents_add(cells_showing(parents.0, parents.1, false), a.0, b.0)
  big.exponents_add(cells_showing(parents.0, parents.1, true), a.1, b.1)
}

proof fn weights_multiply(first: [Fact], second: [Fact], world: World) {
  claim joint_weight(first + second, world)
    == joint_weight(first, world) * joint_weight(second, world)

  if second.size > 0 { weights_multiply(first, second[..second.size - 1], world) }
}

spec fn fit_the_same_worlds(facts: [Fact], records: Records, hidden: Look) -> Bool {
  every world: World {
    facts.all(fact => fact.fits(world)) == allows(records, hidden, world)
  }
}

proof fn a_description_fits(facts: [Fact], records: Records, hidden: Look) {
  claim if describes(facts, records, hidden) { fit_the_same_worlds(facts, records, hidden) }
}

proof fn facts_allow_the_same(records: Records, gene: Gene, plant: Id, at: Place) {
  require records.place_of(plant) == at
  claim if gene.is_for(records) {
    every makeup: Makeup {
      gene.evidence.allows(at, makeup) == can_be(records, plant, gene.hidden, makeup)
    }
  }

  a_description_fits(gene.evidence.facts, records, gene.hidden)
}
