// Everything that's saved: the records, the goal, and any second season that has begun. A change
// that would leave the records ill-formed is refused, and so is a saved notebook that has been
// damaged.
import json { Json }
import ./records { Family, Id, Parents, Plant, Problem, Records }
import ./seedlings { Confidence, Room, Survival }
import ./traits { Aim, Look, Looks, Trait }

pub data Goal {
  target: Looks,
  confidence: Confidence = 95,
  room: Room = 200,
  must_breed_true: Bool = false,
  survival: Survival = 100,
}

pub fn Goal.aim(self) -> Aim { Aim { looks: @target, must_breed_true: @must_breed_true } }

pub fn Goal.for_looks_alone(self) -> Goal { Goal { ..self, must_breed_true: false } }

pub fn Goal.without_losses(self) -> Goal { Goal { ..self, survival: 100 } }

// What's left of a plan for two seasons, once its first has been recorded as this family.
pub data SecondSeason {
  family: Id,
  mother: Id,
  father: Id,
  aim: Aim,     // The plan's, which may be for a first step or for looks alone.
  wanted: Aim,  // Her target and the switch, as they were then.
} where wanted.looks.includes(aim.looks)

// Whether its family is in the records, with the plan's two parents either way round.
pub fn SecondSeason.fits(self, records: Records) -> Bool {
  records.family(@family) is some(family)
    and family.parents.is_same_pair(Parents { mother: @mother, father: @father })
}

// Otherwise it's set aside. Only a file that was written by hand can have one that doesn't fit.
pub fn SecondSeason.applies(self, records: Records, goal: Goal) -> Bool {
  @fits(records) and @wanted == goal.aim()
}

pub type Notebook {
  pub readonly records: Records,
  pub goal: Goal,
  next_id: Id,
  set_aside: Looks = Looks {},  // The hidden looks of traits that were followed once.
  pub readonly second_season: SecondSeason? = none,
} where records.problem() is none, records.ids().all(id => id < next_id)

pub Notebook is Json

pub fn Notebook.new() -> Notebook {
  Notebook {
    records: Records { genes: Looks([:short, :early, :smooth]) },
    goal: Goal { target: Looks([:short, :early, :bristled]) },
    next_id: 1,
  }
}

// The id of a plant or a family that hasn't been saved yet. It's the largest, which no notebook can
// have in it, since all of its ids are below `next_id`.
pub const unsaved: Id = 1 << 56

// Adds a plant, or replaces the one that has its id. Returns its id.
pub fn Notebook.save_plant(edit self, take plant: Plant) -> ignorable Id {
  claim if fails { identical(self, old self) }

  // A new plant never takes the place of one that she has.
  claim if succeeds and (old plant).id == unsaved {
    @records.plants == old @records.plants + [Plant { ..old plant, id: result }]
  }

  var records = @records
  if records.place_of(plant.id) is some(place) {
    id = plant.id
    records.plants[place] = plant
    @replace_records(records)
    return id
  }

  id = @next_id
  records.plants.push(Plant { ..plant, id })
  @replace_records(records)
  id
}

// Adds a plant as a parent of `child`. If the child has no place for another, it's added unlinked.
pub fn Notebook.save_parent(edit self, take parent: Plant, child_id: Id) {
  claim if fails { identical(self, old self) }

  var changed = self
  id = changed.save_plant(parent)
  if changed.records.plant(child_id) is some(child)
      and child.origin.with_parent(id) is some(origin) {
    changed.save_plant(Plant { ..child, origin })
  }

  self = changed
}

// A trait was counted for its other look, but not for this one. It isn't a Problem, since an older
// notebook may have such counts, and has to open.
pub data LeftBlank { look: Look }

// Adds a family, or replaces the one that has its id. Returns its id.
pub fn Notebook.save_family(edit self, take family: Family) -> ignorable Id {
  claim if fails { identical(self, old self) }
  claim if succeeds and (old family).id == unsaved {
    @records.families == old @records.families + [Family { ..old family, id: result }]
  }

  // A blank is never saved as a count of none. An older notebook may have one for a trait that
  // isn't followed, which she can't see to put right, so that may stay.
  claim every look: Look {
    if succeeds and (old family).counts.has(look.other()) and not (old family).counts.has(look) {
      (old @records).genes.of(look.trait()) is none
        and (old @records).family((old family).id) is some(saved)
        and saved.counts.has(look.other())
        and not saved.counts.has(look)
    }
  }

  for look in Look.all {
    is_out_of_sight = @records.genes.of(look.trait()) is none
      and @records.family(family.id)?.is_left_blank(look) == true
    if family.is_left_blank(look) and not is_out_of_sight { fail LeftBlank { look } }
  }

  var records = @records
  if records.families.find_where(it => it.id == family.id) is some(position) {
    id = family.id
    records.families[position] = family
    @replace_records(records)
    return id
  }

  id = @next_id
  records.families.push(Family { ..family, id })
  @replace_records(records)
  id
}

// Saves a plan's first season. That starts its second, unless she has named other parents.
pub fn Notebook.save_first_season(edit self, take family: Family, season: SecondSeason) {
  claim if fails { identical(self, old self) }

  started = SecondSeason { ..season, family: @save_family(family) }
  if started.fits(@records) { @second_season = started }
}

pub fn Notebook.end_second_season(edit self) { @second_season = none }

pub fn Notebook.remove_plant(edit self, id: Id) {
  var records = @records
  records.remove_plant(id)
  @replace_records(records) catch _ { panic("removing a plant broke the records") }
}

pub fn Notebook.remove_family(edit self, id: Id) {
  var records = @records
  records.remove_family(id)
  @replace_records(records) catch _ { panic("removing a family broke the records") }
}

// What was noted about a trait is kept while it isn't followed.
pub fn Notebook.follow(edit self, take genes: Looks) {
  set_aside = Looks(Trait.all.filter_map(trait => {
    if genes.of(trait) is none { @records.genes.of(trait) else @set_aside.of(trait) } else { none }
  }))

  @replace_records(Records { ..@records, genes })
  @set_aside = set_aside
}

// A trait's hidden look as she last set it, whether or not it's followed now.
pub fn Notebook.hidden_look(self, trait: Trait) -> Look {
  @records.genes.of(trait) else @set_aside.of(trait) else trait.usual_hidden
}

fn Notebook.replace_records(edit self, take records: Records) {
  claim if fails { identical(self, old self) } else { identical(@records, old records) }

  // A second season outlasts any change but the loss of its family, or of that family's parents.
  claim if succeeds {
    @second_season
      == if (old @second_season)?.fits(@records) == true { old @second_season } else { none }
  }

  if records.problem() is some(problem) { fail problem }

  // A saved notebook may already have too many kept. It has to open, and to be put right a step at
  // a time, so this isn't one of `problem`'s rules, and only a change that adds to them is refused.
  for family in records.families {
    for trait in Trait.all {
      if records.kept_beyond_count(family.id, trait)
          > @records.kept_beyond_count(family.id, trait) {
        fail Problem.kept_beyond_count(trait)
      }
    }
  }

  next_id = max(@next_id, (records.ids().max() else 0) + 1)
  second_season = if @second_season?.fits(records) == true { @second_season } else { none }

  // allow(slow-guard): A notebook has forty ids at most.
  self = Notebook { ..self, records, next_id, second_season }
}

// The goal, without the traits that aren't followed.
pub fn Notebook.current_goal(self) -> Goal {
  Goal { ..@goal, target: @goal.target.within(@records.genes) }
}
