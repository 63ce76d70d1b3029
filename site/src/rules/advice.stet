// Chooses next season's pairing.
import ./findings { Findings }
import ./notebook { Goal }
import ./plans { Choice, Plan, best_plan_for, ranked }
import ./records { Records }
import ./traits { Look, Looks }

pub type Kind =
  | reaches         // It has the chosen chance of giving the target.
  | stepping_stone  // The whole target is out of reach, so it aims for a part.
  | long_shot       // It falls short of the confidence, but nothing does better.

pub data Pick { kind: Kind, choice: Choice }

pub data Advice {
  plans: List<Plan>,  // There's one for each pairing, and the best is first.
  pick: Pick?,
  missing: List<Look>,  // No available plant can have the gene for these.
}

// Below this chance, in percent, a sure step toward the target is better than a try at all of it.
const worth_a_try = 50

pub fn advise(records: Records, findings: Findings, goal: Goal) -> Advice {
  if goal.target.all.is_empty() or findings.pairings.is_empty() {
    return Advice { plans: [], pick: none, missing: [] }
  }

  plans = plans_toward(findings, goal)
  Advice {
    pick: pick(plans[0], records, findings, goal),
    missing: goal.target.all.filter(look => is_missing(look, records, findings)),
    plans,
  }
}

fn plans_toward(findings: Findings, goal: Goal) -> List<Plan> {
  ranked(findings.pairings.map(pairing => best_plan_for(pairing, goal)))
}

fn pick(best: Plan, records: Records, findings: Findings, goal: Goal) -> Pick? {
  if best.count is not none { return Pick { kind: :reaches, choice: best.choice } }
  if not best.chance.is_at_least(worth_a_try)
      and stepping_stone(records, findings, goal) is some(stone) {
    return Pick { kind: :stepping_stone, choice: stone.choice }
  }

  if best.chance.is_impossible() { none } else { Pick { kind: :long_shot, choice: best.choice } }
}

// The plan that brings the most wanted looks together with confidence, where no plant has them yet.
fn stepping_stone(records: Records, findings: Findings, goal: Goal) -> Plan? {
  new_parts = parts_of(goal.target).filter(part => {
    not records.plants.any(
      plant => plant.is_available and findings.looks_of(plant, records).includes(part)
    )
  })

  for size in reverse 2..goal.target.all.size {
    plans = new_parts
      .filter(part => part.all.size == size)
      .map(target => plans_toward(findings, Goal { ..goal, target })[0])

    if ranked(plans).first() is some(best) and best.count is not none { return best }
  }

  none
}

fn parts_of(target: Looks) -> List<Looks> {
  var parts = [Looks {}].list()
  for look in target.all { parts += parts.map(part => Looks(part.all + [look])) }
  parts
}

fn is_missing(look: Look, records: Records, findings: Findings) -> Bool {
  hidden = records.genes.of(look.trait()) else return false
  records.plants.all(
    plant => not plant.is_available or findings.reading(plant.id, hidden)?.lacks(look) == true
  )
}
