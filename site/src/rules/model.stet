// What the records mean for one gene, which is named by its hidden look. It says how likely each
// world of makeups is, straight from the notebook. None of it runs. The code is proved against it,
// so it mustn't borrow the code's shortcuts.
import ./facts { Fact, joint_weight, picks, ways_to_count }
import ./inference { Scale }
import ./mendel { Makeup, cells_with }
import ./records { Family, Id, Parents, Plant, Records }
import ./traits { Look }
import ./weights { Place, World, max_plants }

// How likely this world is, with all that's on record, up to a factor that every world shares.
pub spec fn weight_of_records(records: Records, hidden: Look, world: World) -> Int {
  weight_of_plants(records, records.plants, hidden, world)
    * weight_of_families(records, records.families, hidden, world)
}

pub spec fn weight_of_plants(records: Records, plants: [Plant], hidden: Look, world: World) -> Int {
  product(plants.map(plant => weight_of_plant(records, plant, hidden, world)))
}

pub spec fn weight_of_families(
  records: Records,
  families: [Family],
  hidden: Look,
  world: World,
) -> Int {
  product(families.map(family => weight_of_family(records, family, hidden, world)))
}

// A plant has any look that's noted. Unless it's a pure line, it's a cell of its parents' square.
pub spec fn weight_of_plant(records: Records, plant: Plant, hidden: Look, world: World) -> Int {
  opaque

  claim result >= 0

  makeup = makeup_of(records, plant.id, world)
  if plant.looks.has(if makeup == :pure_hidden { hidden.other() } else { hidden }) { return 0 }
  if plant.origin == :pure_line {
    return if makeup == :carrier { 0 } else { 1 }
  }

  (mother, father) = makeups_of(records, records.parents_of(plant), world)
  cells_with(mother, father, makeup)
}

// Each kept seedling is one of those counted, whether or not its look is noted. It has been weighed
// as a plant, so only the rest of the count is weighed here.
pub spec fn weight_of_family(records: Records, family: Family, hidden: Look, world: World) -> Int {
  opaque

  claim result >= 0

  (dominants, hiddens) = (family.count(hidden.other()), family.count(hidden))
  if dominants + hiddens == 0 { return 1 }
  kept_dominant = kept_showing(records, records.plants, family.id, false, world)
  kept_hidden = kept_showing(records, records.plants, family.id, true, world)
  (mother, father) = makeups_of(records, family.parents, world)
  picks(kept_dominant, dominants) * picks(kept_hidden, hiddens)
    * ways_to_count(mother, father, dominants - kept_dominant, hiddens - kept_hidden)
}

// How many of these plants were kept from the family, and show the hidden look or else the other.
pub spec fn kept_showing(
  records: Records,
  plants: [Plant],
  family: Id,
  is_hidden: Bool,
  world: World,
) -> Int {
  plants.count(
    plant => plant.origin == :kept(family)
      and (makeup_of(records, plant.id, world) == :pure_hidden) == is_hidden
  )
}

// A parent that isn't on record hands on either form with even odds, as a carrier does.
pub spec fn makeups_of(records: Records, parents: Parents?, world: World) -> (Makeup, Makeup) {
  Parents { mother, father } = parents else return (:carrier, :carrier)
  (
    makeup_of(records, mother, world),
    if father is some(id) { makeup_of(records, id, world) } else { :carrier },
  )
}

pub spec fn makeup_of(records: Records, id: Id, world: World) -> Makeup {
  opaque

  if records.place_of(id) is some(at) and at < max_plants { world.of(at) } else { :carrier }
}

// Whether all of the records could be true in this world.
pub spec fn allows(records: Records, hidden: Look, world: World) -> Bool {
  opaque

  claim result == (weight_of_records(records, hidden, world) != 0)

  (every plant in records.plants { weight_of_plant(records, plant, hidden, world) > 0 })
    and every family in records.families { weight_of_family(records, family, hidden, world) > 0 }
}

pub spec fn can_be(records: Records, plant: Id, hidden: Look, makeup: Makeup) -> Bool {
  any world: World {
    allows(records, hidden, world) and makeup_of(records, plant, world) == makeup
  }
}

// No record of its offspring can prove that a plant lacks a hidden form. Wherever it may lack one,
// it may just as well carry it, unless it's a pure line or both of its own parents lack the form.
pub proof fn only_its_origin_clears_a_plant(
  records: Records,
  at: Place,
  hidden: Look,
  world: World,
) {
  require records.has_distinct_ids(), at < records.plants.size

  spec plant = records.plants[at]

  require allows(records, hidden, world), makeup_of(records, plant.id, world) == :pure_dominant
  require plant.origin != :pure_line
  require makeups_of(records, records.parents_of(plant), world) != (:pure_dominant, :pure_dominant)

  claim can_be(records, plant.id, hidden, :carrier)

  carrying = world.but(at, :carrier)
  prove records.place_of(plant.id) == at
  prove every id: Id {
    makeup_of(records, id, carrying)
      == if id == plant.id { :carrier } else { makeup_of(records, id, world) }
  }

  prove every other in records.plants { weight_of_plant(records, other, hidden, carrying) > 0 }
  prove every family in records.families {
    weight_of_family(records, family, hidden, carrying) > 0
  } by {
    prove every is_hidden: Bool {
      kept_showing(records, records.plants, family.id, is_hidden, carrying)
        == kept_showing(records, records.plants, family.id, is_hidden, world)
    }
  }

  prove allows(records, hidden, carrying)
}

// The kept seedlings always fit in their family's count, for a trait that it scored.
pub proof fn kept_seedlings_fit_their_count(
  records: Records,
  family: Family,
  hidden: Look,
  world: World,
) {
  require allows(records, hidden, world),
    any listed in records.families { identical(listed, family) }
  require family.count(hidden) + family.count(hidden.other()) > 0
  claim kept_showing(records, records.plants, family.id, true, world) <= family.count(hidden)
  claim kept_showing(records, records.plants, family.id, false, world)
    <= family.count(hidden.other())
}

// Whether `after` is `before` with one more family, from which no seedling has been kept.
pub spec fn adds_family(before: Records, after: Records, family: Family) -> Bool {
  identical(after.plants, before.plants)
    and identical(after.families, before.families + [family])
    and every plant in before.plants { plant.origin != :kept(family.id) }
}

// A new family multiplies each world's weight by the ways that its parents could give its count.
pub proof fn a_new_family_weighs_in(
  before: Records,
  after: Records,
  family: Family,
  hidden: Look,
  world: World,
) {
  require adds_family(before, after, family)

  spec parents = makeups_of(before, family.parents, world)
  claim weight_of_records(after, hidden, world)
    == weight_of_records(before, hidden, world)
      * ways_to_count(parents.0, parents.1, family.count(hidden.other()), family.count(hidden))

  prove every id: Id { makeup_of(after, id, world) == makeup_of(before, id, world) }
  prove every plant in before.plants { after.parents_of(plant) == before.parents_of(plant) }
  prove every plant in before.plants {
    weight_of_plant(after, plant, hidden, world) == weight_of_plant(before, plant, hidden, world)
  }

  prove weight_of_plants(after, after.plants, hidden, world)
    == weight_of_plants(before, before.plants, hidden, world)
  prove every other in before.families {
    weight_of_family(after, other, hidden, world) == weight_of_family(before, other, hidden, world)
  }

  prove weight_of_families(after, before.families, hidden, world)
    == weight_of_families(before, before.families, hidden, world)
  prove weight_of_family(after, family, hidden, world)
    == ways_to_count(parents.0, parents.1, family.count(hidden.other()), family.count(hidden))
  prove weight_of_families(after, after.families, hidden, world)
    == weight_of_families(after, before.families, hidden, world)
      * weight_of_family(after, family, hidden, world)
}

// Whether the facts weigh all the worlds in the same proportion as the records do.
pub spec fn describes(facts: [Fact], records: Records, hidden: Look) -> Bool {
  opaque

  any up: Scale, down: Scale { describes_at_scale(facts, records, hidden, up, down) }
}

pub spec fn describes_at_scale(
  facts: [Fact],
  records: Records,
  hidden: Look,
  up: Scale,
  down: Scale,
) -> Bool {
  every world: World {
    up.value * joint_weight(facts, world) == down.value * weight_of_records(records, hidden, world)
  }
}

pub spec fn product(numbers: [Int]) -> Int {
  claim (result != 0) == every number in numbers { number != 0 }
  claim if every number in numbers { number >= 0 } { result >= 0 }

  last = numbers.last() else return 1
  product(numbers[..numbers.size - 1]) * last
}
