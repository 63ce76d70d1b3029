// Decides what she should do next season, and which genes to warn her of.
import ./findings { Findings }
import ./likeliest { Candidate, chances_to_carry, likeliest }
import ./notebook { Goal }
import ./picks {
  Pick, is_best, is_called_for, is_in_reach, is_new, is_table, is_worth_a_look, pick,
  pick_for_looks, plans_toward, plant_to_look_at, worth_a_try,
}
import ./plans { Plan }
import ./records { Records }
import ./selfing { Selfing }
import ./stage { Stage, stage_of }
import ./traits { Look }

// A wanted look whose gene may be in an available plant, but probably isn't.
pub data Unlikely { key look: Look, best: Candidate }

pub data Advice {
  plans: List<Plan>,     // There's one for each pairing, and the best is first.
  stage: Stage? = none,  // It's there if the target must breed true.
  pick: Pick?,
  selfing: Selfing? = none,       // A second season, which is advised in place of a pick.
  look_first: Candidate? = none,  // This plant may well have a first step's looks already.
  missing: List<Look>,            // No available plant can have the gene for these.
  unlikely: List<Unlikely> = [],
}

// Below this chance, in percent, that a plant has a gene, she's warned that she may need another.
pub const worth_a_hope = 5

pub fn advise(records: Records, findings: Findings, goal: Goal) -> Advice {
  claim if not goal.target.all.is_empty() { is_table(result.plans, findings, goal) }
  claim if result.plans.first() is some(best) {
    is_best(best, findings, goal)
      and (result.stage is not none) == goal.must_breed_true
      and suits_the_stage(result.pick, result.stage, best, findings, goal)
  } else {
    result.pick is none and result.stage is none
  }

  claim if result.stage is some(stage) {
    stage.applies(is_in_reach(findings, goal, 50), records, findings, goal)
  }

  // She's never told to spend a season on a first step that an available plant has already made.
  claim if result.pick is some(Pick { kind: :stepping_stone, plan }) {
    is_new(plan.choice.target, records, findings)
  }

  // Nor is she told to, without being asked to look first, if a plant's chance of having made it
  // reaches her confidence.
  claim is_worth_a_look(result.look_first, result.pick, records, findings, goal)

  // A gene is never said to be missing while an available plant may have it.
  claim every look in result.missing {
    every plant in records.plants {
      not plant.is_available or any hidden in records.genes.all {
        hidden.trait() == look.trait()
          and findings.reading(plant.id, hidden) is some(card)
          and card.lacks(look)
      }
    }
  }

  claim if not result.plans.is_empty() { are_warned_of(result.unlikely, records, findings, goal) }
  claim result.selfing is none

  if goal.target.all.is_empty() or findings.pairings.is_empty() {
    return Advice { plans: [], pick: none, missing: [] }
  }

  plans = plans_toward(findings, goal)
  best = plans[0]
  has_even_odds = best.count is not none or best.chance.is_at_least(worth_a_try)
  stage = if goal.must_breed_true { stage_of(has_even_odds, records, findings, goal) } else { none }
  picked = match stage {
    none => pick(best, records, findings, goal)
    some(:has_line(_) | :testing(_)) => none
    some(:looks_first) => pick_for_looks(records, findings, goal.for_looks_alone())
    some(:breeding(_)) => Pick {
      kind: if best.count is none { :long_shot } else { :reaches },
      plan: best,
    }
  }

  Advice {
    stage,
    pick: picked,
    look_first: plant_to_look_at(picked, records, findings, goal),
    missing: goal.target.all.filter(look => is_missing(look, records, findings)),
    unlikely: unlikely_genes(records, findings, goal),
    plans,
  }
}

fn is_missing(look: Look, records: Records, findings: Findings) -> Bool {
  hidden = records.genes.of(look.trait()) else return false
  records.plants.all(
    plant => not plant.is_available or findings.reading(plant.id, hidden)?.lacks(look) == true
  )
}

fn unlikely_genes(records: Records, findings: Findings, goal: Goal) -> List<Unlikely> {
  claim are_warned_of(result, records, findings, goal)

  goal.target.all.filter_map(look => unlikely_gene(look, records, findings))
}

fn unlikely_gene(look: Look, records: Records, findings: Findings) -> Unlikely? {
  spec candidates = chances_to_carry(look, records, findings)
  claim (result is not none) == are_all_unlikely(candidates)
  claim if result is some(found) { found.look == look and found.best.leads(candidates) }

  best = try likeliest(chances_to_carry(look, records, findings))
  if best.chance.is_impossible() or best.chance.is_at_least(worth_a_hope) { return none }
  Unlikely { look, best }
}

// Whether a sowing is advised just where the stage calls for one, and is the right one.
spec fn suits_the_stage(
  advice: Pick?,
  stage: Stage?,
  best: Plan,
  findings: Findings,
  goal: Goal,
) -> Bool {
  for_looks = Goal { ..goal, must_breed_true: false }
  match stage {
    none => is_called_for(advice, best, findings, goal)
    some(:has_line(_) | :testing(_)) => advice is none
    some(:looks_first) => any other: Plan {
      is_best(other, findings, for_looks) and is_called_for(advice, other, findings, for_looks)
    }
    some(:breeding(_)) => advice == Pick {
      kind: if is_in_reach(findings, goal, goal.confidence) { :reaches } else { :long_shot },
      plan: best,
    }
  }
}

// Whether these are just the wanted looks whose genes are unlikely, each with its likeliest plant.
spec fn are_warned_of(
  warnings: [Unlikely],
  records: Records,
  findings: Findings,
  goal: Goal,
) -> Bool {
  (every warning in warnings {
    goal.target.has(warning.look)
      and warning.best.leads(chances_to_carry(warning.look, records, findings))
  })
    and every look in goal.target.all {
      warnings.any(it => it.look == look)
        == are_all_unlikely(chances_to_carry(look, records, findings))
    }
}

spec fn are_all_unlikely(candidates: [Candidate]) -> Bool {
  candidates.any(it => it.chance.part.value() > 0)
    and candidates.all(it => not it.chance.reaches(5))
}
