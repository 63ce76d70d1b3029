// Makes the table of every pairing's best plan, and picks the plan to sow.
import ./findings { Findings }
import ./likeliest { Candidate, chances_to_show, likeliest }
import ./notebook { Goal }
import ./offspring { Route }
import ./plans { Plan, best_plan_for, can_give, can_reach, plan_for, ranked }
import ./purity { plants_showing }
import ./records { Records }
import ./traits { Aim, Looks }

pub type Kind =
  | reaches    // It has the chosen chance of giving the target.
  | long_shot  // It falls short of the confidence, but nothing does better.
  // It's a first step: the whole target is out of reach, so it aims for a part. She's asked to look
  // first at a plant that may well have that part already.
  | stepping_stone(look_first: Candidate?)

pub data Pick { kind: Kind, plan: Plan }

// Below this chance, in percent, a sure step toward the target is better than a try at all of it.
pub const worth_a_try = 50

pub fn plans_toward(findings: Findings, goal: Goal) -> List<Plan> {
  claim is_table(result, findings, goal)
  claim if result.first() is some(best) {
    best.choice.aim() == goal.aim()
      and is_best(best, findings, goal)
      and speaks_for_all(best, findings, goal)
  }

  plans = ranked(best_plans(findings, goal))
  prove every plan in plans {
    plan.choice.aim() == goal.aim()
      and any pairing in findings.pairings { plan.is_for(pairing, goal) }
  }

  // No plan beats the first, so if it falls short then they all do.
  proof the_best_speaks_for_all(plans, findings, goal)
  plans
}

fn best_plans(findings: Findings, goal: Goal) -> List<Plan> {
  claim result.size == findings.pairings.size
  claim every at, plan in result { plan.is_best_for(findings.pairings[at], goal) }

  var plans = List<Plan>()
  for done, pairing in findings.pairings {
    invariant plans.size == done
    invariant every at, plan in plans { plan.is_best_for(findings.pairings[at], goal) }

    plans.push(best_plan_for(pairing, goal))
  }

  plans
}

pub fn pick_for_looks(records: Records, findings: Findings, goal: Goal) -> Pick? {
  claim any best: Plan {
    is_best(best, findings, goal) and is_called_for(result, best, findings, goal)
  }

  claim if result is some(Pick { kind: :stepping_stone(look_first), plan }) {
    is_new(plan.choice.target, records, findings)
      and is_worth_a_look(look_first, plan.choice.target, records, findings, goal)
  }

  pick(plans_toward(findings, goal)[0], records, findings, goal)
}

pub fn pick(best: Plan, records: Records, findings: Findings, goal: Goal) -> Pick? {
  proved require speaks_for_all(best, findings, goal)
  claim is_called_for(result, best, findings, goal)
  claim if result is some(Pick { kind: :stepping_stone(look_first), plan }) {
    is_new(plan.choice.target, records, findings)
      and is_worth_a_look(look_first, plan.choice.target, records, findings, goal)
  }

  if best.count is not none { return Pick { kind: :reaches, plan: best } }
  if not best.chance.is_at_least(worth_a_try)
      and stepping_stone(records, findings, goal) is some(stone) {
    look_first = plant_to_look_at(stone.choice.target, records, findings, goal)
    return Pick { kind: :stepping_stone(look_first), plan: stone }
  }

  if best.chance.is_impossible() { none } else { Pick { kind: :long_shot, plan: best } }
}

// The plan that brings the most wanted looks together with confidence, where no plant has them yet.
fn stepping_stone(records: Records, findings: Findings, goal: Goal) -> Plan? {
  claim if result is some(stone) { is_sure_step(stone, findings, goal) }
  claim if result is some(stone) { is_new(stone.choice.target, records, findings) }

  new_parts =
    parts_of(goal.target).filter(part => plants_showing(part, records, findings).is_empty())

  // The proof of the loop is slow without this step.
  prove every part in new_parts { is_new(part, records, findings) }
  for size in reverse 2..goal.target.all.size {
    var plans = List<Plan>()
    for target in new_parts {
      invariant every plan in plans { plan.count is none or is_sure_step(plan, findings, goal) }
      invariant every plan in plans { is_new(plan.choice.target, records, findings) }

      if target.all.size == size {
        plans.push(plans_toward(findings, Goal { ..goal, target })[0])
      }
    }

    if ranked(plans).first() is some(best) and best.count is not none { return best }
  }

  none
}

fn parts_of(target: Looks) -> List<Looks> {
  claim every part in result {
    every look in part.all { target.has(look) }
  }

  var parts = [Looks {}].list()
  for look in target.all { parts += parts.map(part => Looks(part.all + [look])) }
  parts
}

fn plant_to_look_at(looks: Looks, records: Records, findings: Findings, goal: Goal) -> Candidate? {
  claim is_worth_a_look(result, looks, records, findings, goal)

  best = try likeliest(chances_to_show(looks, records, findings))
  if best.chance.is_at_least(goal.confidence) { best } else { none }
}

// Whether there's a plan for each pairing, and none beats one that's above it.
pub spec fn is_table(plans: [Plan], findings: Findings, goal: Goal) -> Bool {
  plans.size == findings.pairings.size
    and findings.pairings.all(pairing => plans.any(plan => plan.is_for(pairing, goal)))
    and every later in 0..plans.size {
      every earlier in 0..later { not plans[later].beats(plans[earlier]) }
    }
}

// Whether it's a plan for one of the pairings, and none of them has a better one by either route.
pub spec fn is_best(plan: Plan, findings: Findings, goal: Goal) -> Bool {
  opaque

  (any pairing in findings.pairings { plan.is_for(pairing, goal) })
    and every pairing in findings.pairings {
      every route: Route {
        if plan_for(pairing, route, goal) returns other { not other.beats(plan) }
      }
    }
}

// Whether this advice may be given, where `best` is the best plan for the whole target.
pub spec fn is_called_for(advice: Pick?, best: Plan, findings: Findings, goal: Goal) -> Bool {
  if is_in_reach(findings, goal, goal.confidence) {
    return advice == Pick { kind: :reaches, plan: best }
  }

  Pick { kind, plan } = advice else return not is_possible(findings, goal.aim())
  match kind {
    :reaches => false
    :stepping_stone(_) => not is_in_reach(findings, goal, 50) and is_sure_step(plan, findings, goal)
    :long_shot => is_possible(findings, goal.aim()) and plan == best
  }
}

// Whether it's the best plan for some of the wanted looks, and reaches her confidence for those.
spec fn is_sure_step(stone: Plan, findings: Findings, goal: Goal) -> Bool {
  target = stone.choice.target
  2 <= target.all.size < goal.target.all.size
    and (every look in target.all { goal.target.has(look) })
    and is_best(stone, findings, Goal { ..goal, target })
    and stone.count is not none
}

// Whether no available plant is known to have all of these looks.
pub spec fn is_new(looks: Looks, records: Records, findings: Findings) -> Bool {
  opaque

  every plant in records.plants {
    not plant.is_available
      or any look in looks.all { not findings.is_sure_of(plant, look, records) }
  }
}

// Whether it's the plant that's likeliest to have a first step's looks, and is none just when no
// plant's chance of them reaches her confidence.
pub spec fn is_worth_a_look(
  asked: Candidate?,
  looks: Looks,
  records: Records,
  findings: Findings,
  goal: Goal,
) -> Bool {
  candidates = chances_to_show(looks, records, findings)
  best = asked else return candidates.all(it => not it.chance.reaches(goal.confidence))
  best.leads(candidates) and best.chance.reaches(goal.confidence)
}

// Whether a full bed of any pairing has this chance of the target.
pub spec fn is_in_reach(findings: Findings, goal: Goal, percent: Int) -> Bool {
  any pairing in findings.pairings { can_reach(pairing, goal, percent) }
}

spec fn is_possible(findings: Findings, aim: Aim) -> Bool {
  any pairing in findings.pairings { can_give(pairing, aim) }
}

// Whether the plan shows how far any of the pairings can get.
pub spec fn speaks_for_all(best: Plan, findings: Findings, goal: Goal) -> Bool {
  (best.count is not none) == is_in_reach(findings, goal, goal.confidence)
    and (best.count is not none or best.chance.reaches(50)) == is_in_reach(findings, goal, 50)
    and if best.count is none {
      (best.chance.part.value() > 0) == is_possible(findings, goal.aim())
    }
}

proof fn the_best_speaks_for_all(plans: [Plan], findings: Findings, goal: Goal) {
  require every pairing in findings.pairings {
    any plan in plans { plan.goes_as_far_as(pairing, goal) }
  }

  require every plan in plans {
    any pairing in findings.pairings { plan.goes_as_far_as(pairing, goal) }
  }

  require every plan in plans { not plan.beats(plans[0]) }
  claim if plans.first() is some(best) { speaks_for_all(best, findings, goal) }
}
