// Decides what she should do next season, and which genes to warn her of.
import ./findings { Findings }
import ./likeliest { Candidate, chances_to_carry, likeliest }
import ./notebook { Goal, SecondSeason }
import ./picks {
  Pick, is_best, is_called_for, is_in_reach, is_new, is_table, is_worth_a_look, pick,
  pick_for_looks, plans_toward, worth_a_try,
}
import ./plans { Plan }
import ./progeny { Tests }
import ./purity { Hopeful }
import ./records { Records }
import ./second_season { SecondSeasonPlan, chance_in_family, has_a_chance, plan_second_season }
import ./stage { Stage, stage_of }
import ./traits { Look }

// What she's advised to do next season.
pub type Next =
  | sow(Pick)
  | second_season(SecondSeasonPlan)
  | nothing
  // The rest are only for a target that must breed true.
  | line(Hopeful)
  | tests(Tests)
  | looks_first(Pick?)  // It's for looks alone, and is none if no pairing helps even with those.

// A wanted look whose gene may be in an available plant, but probably isn't.
pub data Unlikely { key look: Look, best: Candidate }

// The lists are there whatever comes next.
pub data Advice {
  next: Next,
  plans: List<Plan> = [],    // There's one for each pairing, and the best is first.
  missing: List<Look> = [],  // No available plant can have the gene for these.
  unlikely: List<Unlikely> = [],
  unpromising: List<Hopeful> = [],  // These look right, but none of them is worth a test.
}

// The pairing that's advised, if one is.
pub fn Advice.pick(self) -> Pick? {
  if @next is :sow(picked) | :looks_first(some(picked)) { picked } else { none }
}

// Below this chance, in percent, that a plant has a gene, she's warned that she may need another.
const worth_a_hope = 5

// The usual advice, unless a second season takes its place.
pub fn advise_during(
  season: SecondSeason?,
  records: Records,
  findings: Findings,
  goal: Goal,
) -> Advice {
  spec is_live = season is some(begun) and has_a_chance(begun, records, findings, goal)

  // She's never told to start over while the plan that she has begun may still work.
  claim if is_live { result.pick()?.plan.choice.route() != :then_self }

  claim if advise(records, findings, goal) returns usual {
    if result.next is :second_season(plan) {
      is_live
        and plan.season == season
        and identical(some(plan), plan_second_season(plan.season, records, findings, goal))
        and not usual.next.outranks(plan)
        and identical(result.plans, usual.plans)
        and identical(result.unpromising, usual.unpromising)
        and (every look in result.missing { usual.missing.has(look) })
        and every gene in result.unlikely { usual.unlikely.has(gene) }
    } else {
      identical(result, usual)
        and if season is some(begun) and is_live {
          plan_second_season(begun, records, findings, goal) is some(plan)
            and usual.next.outranks(plan)
        }
    }
  }

  usual = advise(records, findings, goal)
  begun = season else return usual
  plan = plan_second_season(begun, records, findings, goal) else return usual
  if usual.next.outranks(plan) { return usual }

  // She needn't bring in a plant for a gene that the seedlings have.
  Advice {
    ..usual,
    next: :second_season(plan),
    missing: usual.missing.filter(
      look => chance_in_family(look, begun, records, findings).is_impossible()
    ),
    unlikely: usual.unlikely.filter(gene => {
      not chance_in_family(gene.look, begun, records, findings).is_at_least(worth_a_hope)
    }),
  }
}

fn Next.outranks(self, begun: SecondSeasonPlan) -> Bool {
  match self {
    :line(_) | :tests(_) => true
    :sow(picked) | :looks_first(some(picked)) => begun.gives_way_to(picked.plan)
    :looks_first(none) | :second_season(_) | :nothing => false
  }
}

// The usual advice, which is what she gets without a second season.
pub fn advise(records: Records, findings: Findings, goal: Goal) -> Advice {
  claim if not goal.target.all.is_empty() { is_table(result.plans, findings, goal) }
  claim if result.plans.first() is some(best) {
    is_best(best, findings, goal)
      and if goal.must_breed_true {
        any stage: Stage {
          stage.applies(is_in_reach(findings, goal, 50), records, findings, goal)
            and result.suits(stage, best, findings, goal)
        }
      } else {
        result.next is :sow(_) | :nothing
          and is_called_for(result.pick(), best, findings, goal)
          and result.unpromising.is_empty()
      }
  } else {
    result.next is :nothing and result.unpromising.is_empty()
  }

  // She's never told to spend a season on a first step that an available plant has already made.
  claim if result.pick() is some(Pick { kind: :stepping_stone(_), plan }) {
    is_new(plan.choice.target, records, findings)
  }

  // Nor is she told to, without being asked to look first, if a plant's chance of having made it
  // reaches her confidence.
  claim if result.pick() is some(Pick { kind: :stepping_stone(look_first), plan }) {
    is_worth_a_look(look_first, plan.choice.target, records, findings, goal)
  }

  // A gene is never said to be missing while an available plant may have it.
  claim every look in result.missing {
    every plant in records.plants {
      not plant.is_available or any hidden in records.genes.all {
        hidden.trait() == look.trait()
          and findings.reading(plant.id, hidden) is some(card)
          and card.lacks(look)
      }
    }
  }

  claim if not result.plans.is_empty() { are_warned_of(result.unlikely, records, findings, goal) }

  if goal.target.all.is_empty() or findings.pairings.is_empty() { return Advice { next: :nothing } }

  plans = plans_toward(findings, goal)
  best = plans[0]
  has_even_odds = best.count is not none or best.chance.is_at_least(worth_a_try)
  stage = if goal.must_breed_true { stage_of(has_even_odds, records, findings, goal) } else { none }
  next: Next = match stage {
    none => if pick(best, records, findings, goal) is some(picked) {
      :sow(picked)
    } else {
      :nothing
    }
    some(:has_line(line)) => :line(line)
    some(:testing(tests)) => :tests(tests)
    some(:looks_first) => :looks_first(pick_for_looks(records, findings, goal.for_looks_alone()))
    some(:breeding(_)) =>
      :sow(Pick { kind: if best.count is none { :long_shot } else { :reaches }, plan: best })
  }

  Advice {
    next,
    plans,
    missing: goal.target.all.filter(look => is_missing(look, records, findings)),
    unlikely: unlikely_genes(records, findings, goal),
    unpromising: if stage is some(:breeding(plants)) { plants } else { [] },
  }
}

fn is_missing(look: Look, records: Records, findings: Findings) -> Bool {
  hidden = records.genes.of(look.trait()) else return false
  records.plants.all(
    plant => not plant.is_available or findings.reading(plant.id, hidden)?.lacks(look) == true
  )
}

fn unlikely_genes(records: Records, findings: Findings, goal: Goal) -> List<Unlikely> {
  claim are_warned_of(result, records, findings, goal)

  goal.target.all.filter_map(look => unlikely_gene(look, records, findings))
}

fn unlikely_gene(look: Look, records: Records, findings: Findings) -> Unlikely? {
  spec candidates = chances_to_carry(look, records, findings)
  claim (result is not none) == are_all_unlikely(candidates)
  claim if result is some(found) { found.look == look and found.best.leads(candidates) }

  best = try likeliest(chances_to_carry(look, records, findings))
  if best.chance.is_impossible() or best.chance.is_at_least(worth_a_hope) { return none }
  Unlikely { look, best }
}

// Whether it's what this stage calls for, where `best` is the best plan for the whole target.
spec fn Advice.suits(self, stage: Stage, best: Plan, findings: Findings, goal: Goal) -> Bool {
  for_looks = Goal { ..goal, must_breed_true: false }
  (if stage is :breeding(plants) { @unpromising == plants } else { @unpromising.is_empty() })
    and match stage {
      :has_line(line) => @next == :line(line)
      :testing(tests) => @next == :tests(tests)
      :looks_first => @next is :looks_first(picked) and any other: Plan {
        is_best(other, findings, for_looks) and is_called_for(picked, other, findings, for_looks)
      }
      :breeding(_) => @next == :sow(Pick {
        kind: if is_in_reach(findings, goal, goal.confidence) { :reaches } else { :long_shot },
        plan: best,
      })
    }
}

// Whether these are just the wanted looks whose genes are unlikely, each with its likeliest plant.
spec fn are_warned_of(
  warnings: [Unlikely],
  records: Records,
  findings: Findings,
  goal: Goal,
) -> Bool {
  (every warning in warnings {
    goal.target.has(warning.look)
      and warning.best.leads(chances_to_carry(warning.look, records, findings))
  })
    and every look in goal.target.all {
      warnings.any(it => it.look == look)
        == are_all_unlikely(chances_to_carry(look, records, findings))
    }
}

spec fn are_all_unlikely(candidates: [Candidate]) -> Bool {
  candidates.any(it => it.chance.part.value() > 0)
    and candidates.all(it => not it.chance.reaches(5))
}
