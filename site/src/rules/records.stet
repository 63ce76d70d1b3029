// What the breeder has written down: her plants, and the seedlings that she has counted.
import json { Json }
import unicode
import ./seedlings { max_room }
import ./traits { Look, Looks, Trait }
import ./weights { Place, max_plants }

pub const max_families = 20
pub const max_name_length = 24

// Any sowing that the page can advise can also be recorded.
pub const min_count = 0
pub const max_count = max_room

pub type Id = Size

pub type Count = Int where min_count <= it <= max_count

// With no father, the pollen came from the open field. In a selfing, he's the mother.
pub data Parents { mother: Id, father: Id? }

pub type Origin =
  | unknown
  | pure_line
  | offspring(Parents)
  | kept(family: Id)  // It's one of the seedlings that were counted in this family.

pub data Plant {
  key id: Id,
  name: Text,
  looks: Looks = Looks {},
  origin: Origin = :unknown,
  is_available: Bool = true,
}

// Each trait is counted by itself, which loses nothing since the genes are independent.
pub data Family { key id: Id, parents: Parents, counts: Map<Look, Count> = Map() }

// `genes` has the hidden look of each trait that's followed.
pub data Records { genes: Looks, plants: List<Plant> = [], families: List<Family> = [] }
pub Records is Json

pub type Problem =
  | no_genes
  | too_many_plants
  | too_many_families
  | bad_name
  | name_taken(name: Text)
  | broken_link
  | own_ancestor
  | nothing_counted
  | kept_too_many(look: Look)
  | kept_beyond_count(trait: Trait)

pub fn Parents.has(self, id: Id) -> Bool { @mother == id or @father == id }

pub fn Parents.is_same_pair(self, other: Parents) -> Bool {
  self == other or (@father == other.mother and other.father == @mother)
}

pub fn Parents.ids(self) -> List<Id> {
  if @father is some(father) and father != @mother { [@mother, father] } else { [@mother] }
}

pub fn Origin.lacks_a_parent(self) -> Bool {
  self == :unknown or (self is :offspring(parents) and parents.father is none)
}

pub fn Origin.with_parent(self, id: Id) -> Origin? {
  if not @lacks_a_parent() { return none }
  :offspring(known) = self else return :offspring(Parents { mother: id, father: none })
  :offspring(Parents { mother: known.mother, father: id })
}

pub fn Family.count(self, look: Look) -> Count { @counts.get(look) else 0 }

pub fn Family.scored(self, trait: Trait) -> Int { trait.both_looks().sum(look => @count(look)) }

// Whether this look has no count, though the trait's other look has one.
pub fn Family.is_left_blank(self, look: Look) -> Bool {
  @counts.has(look.other()) and not @counts.has(look)
}

// How many seedlings it has. Some may have died between scorings, so it's the largest total.
pub fn Family.size(self) -> Int { Trait.all.map(trait => @scored(trait)).max() else 0 }

pub fn Records.place_of(self, id: Id) -> Size? { @plants.find_where(plant => plant.id == id) }

pub fn Records.plant(self, id: Id) -> Plant? { @plants.first_where(plant => plant.id == id) }

pub fn Records.family(self, id: Id) -> Family? { @families.first_where(family => family.id == id) }

pub fn Records.parents_of(self, plant: Plant) -> Parents? {
  match plant.origin {
    :unknown | :pure_line => none
    :offspring(parents) => parents
    :kept(family) => @family(family)?.parents
  }
}

pub fn Records.is_parent(self, id: Id) -> Bool {
  @families.any(family => family.parents.has(id))
    or @plants.any(plant => @parents_of(plant)?.has(id) == true)
}

// How many of a family's seedlings with this look were kept, and are listed as plants.
pub fn Records.kept_count(self, family: Family, look: Look) -> Size {
  @plants.count(plant => plant.origin == :kept(family.id) and plant.looks.has(look))
}

// How many more seedlings were kept from a family than it scored for this trait, if it scored any.
pub fn Records.kept_beyond_count(self, family: Id, trait: Trait) -> Int {
  scored = @family(family)?.scored(trait) else 0
  if scored == 0 { return 0 }
  max(@plants.count(plant => plant.origin == :kept(family)) - scored, 0)
}

// Whether the plant is a kept seedling whose family scored this trait.
pub fn Records.is_counted(self, plant: Plant, trait: Trait) -> Bool {
  plant.origin is :kept(id) and @family(id) is some(family) and family.scored(trait) > 0
}

// Each plant's generation, from 0 for one with no known parent. Returns none if there's a cycle.
pub fn Records.generations(self) -> List<Size>? {
  var depths = List.filled(@plants.size, Size(0))
  for _ in 0..=@plants.size {
    next = @plants.map(plant => @generation_after(plant, depths))
    if next == depths { return depths }
    depths = next
  }

  none
}

fn Records.generation_after(self, plant: Plant, depths: [Size]) -> Size {
  parents = @parents_of(plant) else return 0
  parents.ids().filter_map(id => depths[try @place_of(id)] + 1).max() else 0
}

// What makes these records ill-formed, if anything. Whether the genetics add up is another matter.
pub fn Records.problem(self) -> Problem? {
  claim if result is none { @has_distinct_ids() }

  if @genes.all.is_empty() { return :no_genes }
  if @plants.size > max_plants { return :too_many_plants }
  if @families.size > max_families { return :too_many_families }
  if @naming_problem() is some(problem) { return problem }
  if not @are_links_whole() { return :broken_link }
  if @generations() is none { return :own_ancestor }
  @families.filter_map(family => @counting_problem(family)).first()
}

fn Records.naming_problem(self) -> Problem? {
  var taken = Set<Text>()
  for plant in @plants {
    if plant.name.is_blank() or plant.name.char_count() > max_name_length { return :bad_name }
    name_key = unicode.name_key(plant.name)
    if taken.has(name_key) { return :name_taken(plant.name) }
    taken.add(name_key)
  }

  none
}

pub fn Records.ids(self) -> List<Id> { @plants.map(it => it.id) + @families.map(it => it.id) }

// Whether each id that both have is for a plant of the same name, or a family of the same parents.
pub fn Records.has_ids_as_in(self, other: Records) -> Bool {
  @ids().all(id => {
    not other.ids().has(id)
      or (@plant(id)?.name == other.plant(id)?.name
        and @family(id)?.parents == other.family(id)?.parents)
  })
}

// Whether what's found from these records has a reading for each plant and gene of the other's.
pub fn Records.covers(self, other: Records) -> Bool {
  @has_ids_as_in(other)
    and @genes.includes(other.genes)
    and other.plants.all(plant => @place_of(plant.id) is not none)
}

pub spec fn Records.has_distinct_ids(self) -> Bool {
  (every later, plant in @plants {
    every earlier in 0..later { @plants[earlier].id != plant.id }
  })
    and every later, family in @families {
      every earlier in 0..later { @families[earlier].id != family.id }
    }
}

fn Records.are_links_whole(self) -> Bool {
  claim if result { @has_distinct_ids() }

  Set.of(@ids()).size == @ids().size
    and @families.all(family => @are_listed(family.parents))
    and @plants.all(plant => match plant.origin {
      :unknown | :pure_line => true
      :offspring(parents) => @are_listed(parents)
      :kept(family) => @family(family) is not none
    })
}

fn Records.are_listed(self, parents: Parents) -> Bool {
  parents.ids().all(id => @place_of(id) is not none)
}

fn Records.counting_problem(self, family: Family) -> Problem? {
  if Trait.all.all(trait => family.scored(trait) == 0) { return :nothing_counted }
  look = try Look.all.first_where(look => {
    family.scored(look.trait()) > 0 and @kept_count(family, look) > family.count(look)
  })

  :kept_too_many(look)
}

// The seedlings that were kept from it stay, as offspring of the same parents.
pub fn Records.remove_family(edit self, id: Id) {
  family = @family(id) else return
  for edit plant in @plants {
    if plant.origin == :kept(id) { plant.origin = :offspring(family.parents) }
  }

  @families.retain(it => it.id != id)
}

// Its counted families go with it, and its offspring keep their other parent.
pub fn Records.remove_plant(edit self, id: Id) {
  for family in @families.filter(it => it.parents.has(id)) { @remove_family(family.id) }
  @plants.retain(plant => plant.id != id)
  for edit plant in @plants {
    if plant.origin is :offspring(parents) and parents.has(id) {
      other = parents.ids().first_where(it => it != id)
      plant.origin = if other is some(mother) {
        :offspring(Parents { mother, father: none })
      } else {
        :unknown
      }
    }
  }
}
