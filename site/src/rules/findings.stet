// Turns the records into facts about each gene, and those into what's known of every plant.
import big
import ./chance { Chance }
import ./facts { Fact, Sources, joint_weight, makeup_in, picks, ways_to_count }
import ./inference { Evidence, Pair, Scale, follows_bayes, is_chance_of }
import ./mendel { Makeup, cells_showing }
import ./model {
  allows, can_be, describes, describes_at_scale, kept_showing, makeup_of, makeups_of, product,
  weight_of_family, weight_of_plant, weight_of_records, weight_of_plants, weight_of_families,
}
import ./records { Family, Id, Parents, Plant, Records }
import ./traits { Look, Looks }
import ./weights { Place, World }

part proofs/findings
part proofs/reweighing

// What's known of one plant's gene, which is named by its hidden look.
pub data Reading { hidden: Look, pure_dominant: Chance, carrier: Chance, pure_hidden: Chance }

// What's known of one gene in two plants together.
pub data Belief { hidden: Look, pairs: List<Pair> }

// Two plants that could be paired next season. For a selfing, they're the same.
pub data Pairing { mother: Id, father: Id, beliefs: List<Belief> }

// One entry in the records that could be wrong.
pub type Entry = look(plant: Id) | origin(plant: Id) | counts(family: Id)

// The records about a gene can't all be true. They could be if any one of the suspects were wrong.
pub data Conflict { hidden: Look, suspects: List<Entry> }

// While there's a conflict, its gene has no readings and there are no pairings.
pub data Findings {
  readings: Map<Id, List<Reading>>,
  pairings: List<Pairing>,
  begun: Pairing? = none,  // The parents of a plan that she has begun, who needn't be available.
  conflicts: List<Conflict>,
}

data Gene { hidden: Look, evidence: Evidence }

spec fn Gene.is_for(self, records: Records) -> Bool { describes(@evidence.facts, records, @hidden) }

// Whether each chance is the one that Bayes' rule gives this plant from the records.
pub spec fn Reading.is_for(self, records: Records, plant: Id) -> Bool {
  opaque

  every makeup: Makeup {
    is_chance_for(records, plant, @hidden, makeup, @chance(makeup))
  }
}

spec fn is_chance_for(
  records: Records,
  plant: Id,
  hidden: Look,
  makeup: Makeup,
  chance: Chance,
) -> Bool {
  (chance.part.value() > 0) == can_be(records, plant, hidden, makeup)
    and (chance.part.value() < chance.whole.value())
      == (any other: Makeup { other != makeup and can_be(records, plant, hidden, other) })
    and any facts: List<Fact>, at: Place {
      records.place_of(plant) == at
        and describes(facts, records, hidden)
        and is_chance_of(facts, at, makeup, chance)
    }
}

// The same for two plants together.
spec fn Belief.is_for(self, records: Records, mother: Id, father: Id) -> Bool {
  opaque

  any facts: List<Fact>, her: Place, him: Place {
    records.place_of(mother) == her
      and records.place_of(father) == him
      and describes(facts, records, @hidden)
      and follows_bayes(@pairs, facts, her, him)
  }
}

spec fn Pairing.is_for(self, records: Records, genes: [Look]) -> Bool {
  @beliefs.map(belief => belief.hidden) == genes
    and every belief in @beliefs { belief.is_for(records, @mother, @father) }
}

// Whether they pair just the available plants, each with itself and with every other.
spec fn are_all_paired(found: [Pairing], records: Records) -> Bool {
  ids = records.plants.filter(plant => plant.is_available).map(plant => plant.id)
  (every pairing in found { ids.has(pairing.mother) and ids.has(pairing.father) })
    and every first in 0..ids.size {
      every second in first..ids.size { are_paired(found, ids[first], ids[second]) }
    }
}

spec fn are_paired(found: [Pairing], mother: Id, father: Id) -> Bool {
  any pairing in found { pairing.mother == mother and pairing.father == father }
}

pub fn infer(records: Records, begun: (Id, Id)? = none) -> Findings {
  // A notebook's ids are always distinct.
  claim if records.has_distinct_ids() {
    every id, readings in result.readings {
      every found in readings { found.is_for(records, id) }
    }
  }

  claim if records.has_distinct_ids() {
    every pairing in result.pairings { pairing.is_for(records, records.genes.all) }
  }

  claim if records.has_distinct_ids() and result.begun is some(pairing) {
    (pairing.mother, pairing.father) == begun and pairing.is_for(records, records.genes.all)
  }

  claim (result.begun is not none) == (begun is not none and result.conflicts.is_empty())

  // Without a conflict, no plant, gene or pairing is left out.
  claim if result.conflicts.is_empty() {
    are_all_paired(result.pairings, records) and every plant in records.plants {
      result.readings.get(plant.id) is some(cards)
        and cards.map(card => card.hidden) == records.genes.all
    }
  }

  // She's never told that records conflict when they could all be true.
  claim if records.has_distinct_ids() {
    every conflict in result.conflicts {
      every world: World { not allows(records, conflict.hidden, world) }
    }
  }

  var genes = List<Gene>(), conflicts = List<Conflict>()
  for done, hidden in records.genes.all {
    invariant if conflicts.is_empty() {
      genes.map(gene => gene.hidden) == records.genes.all[..done]
    }

    invariant if records.has_distinct_ids() {
      every gene in genes { gene.is_for(records) }
    }

    if is_consistent(records, hidden) {
      genes.push(Gene { hidden, evidence: settled_evidence(records, hidden) })
    } else {
      conflicts.push(Conflict { hidden, suspects: suspects(records, hidden) })
    }
  }

  Findings {
    readings: Map.of(records.plants, plant => (plant.id, readings_of(records, genes, plant.id))),
    pairings: if conflicts.is_empty() { pairings(records, genes) } else { [] },
    begun: if begun is some((mother, father)) and conflicts.is_empty() {
      pairing_of(records, genes, mother, father)
    } else {
      none
    },
    conflicts,
  }
}

pub fn Findings.reading(self, plant: Id, hidden: Look) -> Reading? {
  spec cards = @readings.get(plant) else []
  claim if result is some(found) {
    found.hidden == hidden and cards.has(found)
  } else {
    cards.all(card => card.hidden != hidden)
  }

  (try @readings.get(plant)).first_where(it => it.hidden == hidden)
}

pub fn Findings.pairing(self, mother: Id, father: Id) -> Pairing? {
  claim (result is not none) == are_paired(@pairings, mother, father)
  claim if result is some(found) {
    found.mother == mother and found.father == father and @pairings.has(found)
  }

  @pairings.first_where(it => it.mother == mother and it.father == father)
}

// Whether the plant has this look noted, or has none for the trait and its card leaves no doubt.
pub spec fn Findings.is_sure_of(self, plant: Plant, look: Look, records: Records) -> Bool {
  if plant.looks.of(look.trait()) is some(noted) {
    return noted == look and records.genes.of(look.trait()) is not none
  }

  any hidden in records.genes.all {
    hidden.trait() == look.trait()
      and @reading(plant.id, hidden) is some(card)
      and card.pure_hidden.part.value()
        == if look == hidden { card.pure_hidden.whole.value() } else { 0 }
  }
}

// A plant's looks for the followed traits. They're the noted ones, and any others that its cards
// leave no doubt of.
pub fn Findings.looks_of(self, plant: Plant, records: Records) -> Looks {
  claim every look: Look { result.has(look) == @is_sure_of(plant, look, records) }

  Looks(records.genes.all.filter_map(hidden => {
    if plant.looks.of(hidden.trait()) is some(noted) { return noted }
    @reading(plant.id, hidden)?.certain_look()
  }))
}

pub fn Reading.chance(self, makeup: Makeup) -> read Chance {
  match makeup {
    :pure_dominant => @pure_dominant
    :carrier => @carrier
    :pure_hidden => @pure_hidden
  }
}

pub fn Reading.certain_makeup(self) -> Makeup? {
  Makeup.all.first_where(makeup => @chance(makeup).is_certain())
}

fn Reading.certain_look(self) -> Look? {
  if @pure_hidden.is_certain() { return @hidden }
  if @pure_hidden.is_impossible() { @hidden.other() } else { none }
}

// Whether the plant is known to have no copy of the gene for this look of the trait.
pub fn Reading.lacks(self, look: Look) -> Bool {
  @chance(if look == @hidden { :pure_dominant } else { :pure_hidden }).is_certain()
}

// The chance that it has at least one copy, which is that it doesn't have two of the other form.
pub fn Reading.chance_to_carry(self, look: Look) -> Chance {
  spec other = if look == @hidden { @pure_dominant } else { @pure_hidden }
  claim result.is_ratio(other.whole.value() - other.part.value(), other.whole.value())
  claim result.is_impossible() == @lacks(look)

  @chance(if look == @hidden { :pure_dominant } else { :pure_hidden }).opposite()
}

// A card says that a plant lacks a gene only if no world that fits the records gives it a copy.
pub proof fn what_a_card_lacks_cant_be_there(
  records: Records,
  plant: Id,
  card: Reading,
  look: Look,
) {
  require card.is_for(records, plant), card.lacks(look)

  claim every makeup: Makeup {
    if can_be(records, plant, card.hidden, makeup) {
      makeup.hidden_copies() == if look == card.hidden { 0 } else { 2 }
    }
  }
}

// Whatever is counted, a card never says that a plant with an unknown parent lacks a hidden form.
pub proof fn absence_never_clears_a_card(records: Records, at: Place, card: Reading) {
  require records.has_distinct_ids(), at < records.plants.size

  spec plant = records.plants[at]

  require card.is_for(records, plant.id)
  require plant.origin != :pure_line, records.parents_of(plant)?.father is none

  claim not card.lacks(card.hidden) and card.certain_makeup() != :pure_dominant

  prove every world: World {
    if allows(records, card.hidden, world)
        and makeup_of(records, plant.id, world) == :pure_dominant {
      can_be(records, plant.id, card.hidden, :carrier)
    }
  } by {
    model.only_its_origin_clears_a_plant(records, at, card.hidden, world)
  }
}

// A kept seedling's card gives no chance to a look that its family scored and had none of.
pub proof fn a_card_keeps_to_its_count(
  records: Records,
  plant: Plant,
  family: Family,
  card: Reading,
  makeup: Makeup,
) {
  spec look = if makeup == :pure_hidden { card.hidden } else { card.hidden.other() }

  require records.plants.has(plant), any listed in records.families { identical(listed, family) }
  require card.is_for(records, plant.id), plant.origin == :kept(family.id)
  require family.count(look) == 0, family.count(look.other()) > 0

  claim card.chance(makeup).is_impossible()

  prove every world: World {
    if allows(records, card.hidden, world) { makeup_of(records, plant.id, world) != makeup }
  } by {
    model.kept_seedlings_fit_their_count(records, family, card.hidden, world)
  }
}

fn readings_of(records: Records, genes: [Gene], plant: Id) -> List<Reading> {
  claim result.map(card => card.hidden) == genes.map(gene => gene.hidden)

  genes.map(gene => reading(records, gene, plant))
}

fn reading(records: Records, gene: Gene, plant: Id) -> Reading {
  claim result.hidden == gene.hidden
  claim if gene.is_for(records) { result.is_for(records, plant) }

  (pure_dominant, carrier, pure_hidden) = gene.evidence.chances_for(place(records, plant))
  proof facts_allow_the_same(records, gene, plant, place(records, plant))
  Reading { hidden: gene.hidden, pure_dominant, carrier, pure_hidden }
}

fn pairings(records: Records, genes: [Gene]) -> List<Pairing> {
  claim are_all_paired(result, records)
  claim if every gene in genes { gene.is_for(records) } {
    every pairing in result { pairing.is_for(records, genes.map(gene => gene.hidden)) }
  }

  available = records.plants.filter(plant => plant.is_available).map(plant => plant.id)
  var found = List<Pairing>()
  for position, mother in available {
    for father in available[position..] { found.push(pairing_of(records, genes, mother, father)) }
  }

  found
}

fn pairing_of(records: Records, genes: [Gene], mother: Id, father: Id) -> Pairing {
  Pairing {
    mother,
    father,
    beliefs: genes.map(gene => belief_about(records, gene, mother, father)),
  }
}

fn belief_about(records: Records, gene: Gene, mother: Id, father: Id) -> Belief {
  claim result.hidden == gene.hidden
  claim if gene.is_for(records) { result.is_for(records, mother, father) }

  pairs = gene.evidence.pairs_for(place(records, mother), place(records, father))
  Belief { hidden: gene.hidden, pairs }
}

fn settled_evidence(records: Records, hidden: Look) -> Evidence {
  claim if records.has_distinct_ids() { describes(result.facts, records, hidden) }

  var evidence = Evidence(facts_about(records, hidden))
  for plant in records.plants { evidence.settle(place(records, plant.id)) }
  evidence
}

fn facts_about(records: Records, hidden: Look) -> List<Fact> {
  claim if records.has_distinct_ids() { describes(result, records, hidden) }
  claim if records.has_distinct_ids() { fit_the_same_worlds(result, records, hidden) }

  of_plants = records.plants.flat_map(plant => plant_facts(records, plant, hidden))
  of_families = records.families.flat_map(family => family_facts(records, family, hidden))
  proof the_facts_describe_the_records(records, hidden, of_plants, of_families)
  proof a_description_fits(of_plants + of_families, records, hidden)
  of_plants + of_families
}

fn plant_facts(records: Records, plant: Plant, hidden: Look) -> List<Fact> {
  claim stands_for_plant(result, records, plant, hidden)

  proof traits.a_trait_has_one_look(plant.looks, hidden)
  at = place(records, plant.id)
  from = sources(records, records.parents_of(plant))
  var found: List<Fact> = if plant.origin == :pure_line {
    [:pure_line(at)]
  } else if records.is_counted(plant, hidden.trait()) {
    [:counted(at, from)]
  } else {
    [:born(at, from)]
  }

  if plant.looks.of(hidden.trait()) is some(look) { found.push(:shows(at, look == hidden)) }
  found
}

// The whole count weighs on the parents, whichever seedlings were kept. Those with no look noted
// come from the part of it that the noted ones leave.
fn family_facts(records: Records, family: Family, hidden: Look) -> List<Fact> {
  claim stands_for_family(result, records, family, hidden)

  if family.scored(hidden.trait()) == 0 { return [] }
  dominant = hidden.other()
  not_noted = records.plants
    .filter(plant => plant.origin == :kept(family.id) and plant.looks.of(hidden.trait()) is none)
    .map(plant => place(records, plant.id))

  left = [dominant, hidden].map(look => family.count(look) - records.kept_count(family, look))
  counts =
    Fact.family(sources(records, family.parents), family.count(dominant), family.count(hidden))
  picking = picking_facts(not_noted, dominant: left[0], hidden: left[1])
  proof the_facts_stand_for_the_family(records, family, hidden, not_noted, counts, picking)
  [counts] + picking
}

// Where only one look is left, each plant has it, and they're much quicker to weigh apart.
fn picking_facts(plants: [Place], dominant: Size, hidden: Size) -> List<Fact> {
  claim stands_for_picking(result, plants, dominant, hidden)

  proof one_look_is_left(plants, dominant, hidden)
  if hidden == 0 and plants.size <= dominant { return plants.map(it => Fact.shows(it, false)) }
  if dominant == 0 and plants.size <= hidden { return plants.map(it => Fact.shows(it, true)) }
  [:picked(plants, dominant, hidden)]
}

fn sources(records: Records, parents: Parents?) -> Sources {
  claim every world: World {
    (makeup_in(world, result.mother), makeup_in(world, result.father))
      == makeups_of(records, parents, world)
  }

  Sources {
    mother: parents.map(it => place(records, it.mother)),
    father: parents?.father.map(id => place(records, id)),
  }
}

fn place(records: Records, id: Id) -> Place {
  claim records.place_of(id) == result
  claim every world: World { world.of(result) == makeup_of(records, id, world) }

  Place(records.place_of(id) else panic("a notebook lists every plant that it names"))
}

fn is_consistent(records: Records, hidden: Look) -> Bool {
  claim if records.has_distinct_ids() and not result {
    every world: World { not allows(records, hidden, world) }
  }

  records.plants.is_empty() or not Evidence(facts_about(records, hidden)).pairs_for(0, 0).is_empty()
}

fn suspects(records: Records, hidden: Look) -> List<Entry> {
  entries = records.families.map(family => Entry.counts(family.id))
    + records.plants.flat_map(plant => [Entry.look(plant.id), :origin(plant.id)])

  entries.filter(entry => is_consistent(without(records, entry, hidden), hidden))
}

fn without(records: Records, entry: Entry, hidden: Look) -> Records {
  var rest = copy records
  match entry {
    :look(id) => rest.plants[place(rest, id)].looks.set(hidden.trait(), none)
    :origin(id) => rest.plants[place(rest, id)].origin = :unknown
    :counts(id) => {
      // Its parents may be what's wrong, and its kept seedlings have theirs only from this entry.
      for edit plant in rest.plants {
        if plant.origin == :kept(id) { plant.origin = :unknown }
      }

      rest.remove_family(id)
    }
  }

  rest
}
