// Puts the records and the findings into words.
import ./rules/chance { Chance, nat }
import ./rules/findings { Reading }
import ./rules/mendel { Makeup }
import ./rules/plans { Choice }
import ./rules/records {
  Family, Id, Parents, Plant, Problem, Records, max_families, max_name_length,
}
import ./rules/traits { Looks, Trait, listed }
import ./rules/weights { max_plants }

// How to record the generation after a pairing's own seedlings.
pub const counting_selfed_seed =
  "keep the seedling that was selfed, and count its seed as its own family."

pub fn name_of(records: Records, id: Id) -> Text { records.plant(id)?.name else "a removed plant" }

// A plant is often named for its own parents, and its name then needs brackets in a pairing.
fn as_parent(records: Records, id: Id) -> Text {
  name = name_of(records, id)
  reads_as_pairing = ["×", " x ", " X ", " selfed", " open-pollinated"].any(it => name.contains(it))
  if reads_as_pairing { "({name})" } else { name }
}

pub fn parents_text(records: Records, parents: Parents) -> Text {
  mother = as_parent(records, parents.mother)
  father = parents.father else return "{mother}, open-pollinated"
  if father == parents.mother {
    "{mother} selfed"
  } else {
    "{mother} × {as_parent(records, father)}"
  }
}

// The same parents may have been sown more than once, so the later families are numbered.
pub fn family_text(records: Records, family: Family) -> Text {
  earlier = records.families.count(it => it.parents == family.parents and it.id < family.id)
  parents = parents_text(records, family.parents)
  if earlier == 0 { parents } else { "{parents} (sowing {earlier + 1})" }
}

// It may be a slip if a family's totals differ, among the traits that are followed and were scored.
pub fn totals_warning(family: Family, genes: Looks) -> Text? {
  scored = genes.all.map(look => look.trait()).filter(trait => family.scored(trait) > 0)
  if scored.all(trait => family.scored(trait) == family.scored(scored[0])) { return none }
  each_total = scored.map(trait => "{family.scored(trait).with_commas()} for {trait.name}")
  "The totals differ: {listed(each_total)}. That's fine if some died between scorings."
}

pub fn choice_text(records: Records, choice: Choice) -> Text {
  pollination_text(records, choice.mother, choice.father)
}

pub fn pollination_text(records: Records, mother: Id, father: Id) -> Text {
  (her, him) = (as_parent(records, mother), as_parent(records, father))
  if mother == father { "Self-pollinate {her}" } else { "Cross {her} × {him}" }
}

// The wanted looks that a first step doesn't aim for, if there are any.
pub fn left_out_text(target: Looks, step: Looks) -> Text? {
  left_out = target.all.filter(look => not step.has(look))
  if left_out.is_empty() { none } else { Looks(left_out).text() }
}

pub fn seedlings_text(count: Int) -> Text { count.with_noun("seedling", "seedlings") }

pub fn seeds_text(count: Int) -> Text { count.with_noun("seed", "seeds") }

pub fn origin_text(records: Records, plant: Plant) -> Text {
  if records.parents_of(plant) is some(parents) { return "From {parents_text(records, parents)}" }
  if plant.origin == :pure_line { "Pure line" } else { "Background unknown" }
}

// A fraction, or a percentage where the fraction would be too long to take in.
pub fn brief(chance: Chance) -> Text {
  if chance.whole.compare(nat(10_000)) < 0 { chance.fraction_text() } else { chance.percent_text() }
}

// Such as "Hh". A capital is the dominant form.
pub fn letters(trait: Trait, makeup: Makeup) -> Text {
  copies = makeup.hidden_copies()
  trait.letter.repeat(2 - copies) + trait.letter.lower_ascii().repeat(copies)
}

// The same for what's known, with a question mark for each copy that's in doubt.
pub fn known_letters(reading: Reading) -> Text {
  trait = reading.hidden.trait()
  if reading.certain_makeup() is some(makeup) { return letters(trait, makeup) }
  if reading.pure_hidden.is_impossible() { return "{trait.letter}?" }
  if reading.pure_dominant.is_impossible() { "?{trait.letter.lower_ascii()}" } else { "??" }
}

pub fn reading_text(reading: Reading) -> Text {
  (hidden, dominant) = (reading.hidden.name, reading.hidden.other().name)
  match reading.certain_makeup() {
    some(:pure_dominant) => "{dominant}, breeds true"
    some(:carrier) => "{dominant}, carries {hidden}"
    some(:pure_hidden) => "{hidden}, breeds true"
    none => {
      if reading.pure_hidden.is_impossible() {
        return "{dominant}, may carry {hidden} ({brief(reading.carrier)})"
      }

      may_be = "may be {hidden} ({brief(reading.pure_hidden)})"
      if reading.carrier.is_impossible() {
        may_be
      } else {
        "{may_be} or carry it ({brief(reading.carrier)})"
      }
    }
  }
}

pub fn problem_text(problem: Problem) -> Text {
  match problem {
    :no_genes => "Follow at least one gene."
    :too_many_plants => "The notebook holds {max_plants} plants. Remove one to make room."
    :too_many_families => "The notebook holds {max_families} families. Remove one to make room."
    :bad_name => "Give the plant a name of up to {max_name_length} characters."
    :name_taken(_) => "Another plant already has that name."
    :broken_link => "A plant or a family that you chose has been removed. Choose another."
    :own_ancestor => "That would make a plant its own ancestor."
    :nothing_counted => "Enter at least one count."
    :kept_too_many(look) =>
      "That would leave more {look.name} seedlings kept from the family than were counted in it."
    :kept_beyond_count(trait) =>
      "That would leave more seedlings kept from the family than were counted for {trait.name}."
  }
}
