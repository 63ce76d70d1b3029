// The second season of a plan for two, which is to self the seedlings that the first one gave.
import ./chance { Chance }
import ./findings { Findings }
import ./notebook { Goal, SecondSeason }
import ./offspring { prospect_of }
import ./plans { Plan }
import ./records { Records }
import ./seedlings { Prospect, Room, has_hope, is_chance_with, is_smallest }
import ./traits { Aim, Look, Looks }

// She's to self `count` of the family's `size` seedlings, and raise one seedling from each.
pub data SecondSeasonPlan { season: SecondSeason, size: Int, count: Room, chance: Chance }

// It gives way to a plan for one season and at least the same looks, if that reaches her confidence
// or has a higher chance. As for any plan that falls short, that's in whole percents.
pub fn SecondSeasonPlan.gives_way_to(self, other: Plan) -> Bool {
  other.choice.route() == :direct
    and other.choice.target.includes(@season.aim.looks)
    and (other.count is not none or other.chance.per_mille() / 10 > @chance.per_mille() / 10)
}

pub spec fn has_a_chance(
  season: SecondSeason,
  records: Records,
  findings: Findings,
  goal: Goal,
) -> Bool {
  season.applies(records, goal)
    and prospect_for(season.aim, season, records, findings) is some(prospect)
    and has_hope(prospect)
}

pub fn plan_second_season(
  season: SecondSeason,
  records: Records,
  findings: Findings,
  goal: Goal,
) -> SecondSeasonPlan? {
  claim (result is not none) == has_a_chance(season, records, findings, goal)

  // She selfs the fewest that reach her confidence, or else all that she has and has room for.
  claim if result is some(plan) {
    most = min(plan.size, goal.room)
    plan.season == season
      and records.family(season.family)?.size() == plan.size
      and prospect_for(season.aim, season, records, findings) is some(prospect)
      and is_chance_with(prospect, plan.count, plan.chance)
      and if plan.chance.reaches(goal.confidence) {
        is_smallest(prospect, plan.count, goal.confidence, most)
      } else {
        plan.count == most and is_smallest(prospect, none, goal.confidence, most)
      }
  }

  if not season.applies(records, goal) { return none }
  prospect = try prospect_for(season.aim, season, records, findings)
  size = (try records.family(season.family)).size()
  most = Room(min(size, goal.room))
  count = prospect.smallest_count(goal.confidence, most) else most
  chance = prospect.chance_with(count)
  if chance.is_impossible() { none } else { SecondSeasonPlan { season, size, count, chance } }
}

// Returns none while the records conflict.
fn prospect_for(aim: Aim, season: SecondSeason, records: Records, findings: Findings) -> Prospect? {
  prospect_of(try findings.begun, :counted(try records.family(season.family)), aim)
}

// The chance that the family has the gene for this look at all.
pub fn chance_in_family(
  look: Look,
  season: SecondSeason,
  records: Records,
  findings: Findings,
) -> Chance {
  prospect_for(Aim { looks: Looks([look]) }, season, records, findings)?.ceiling()
    else panic("a second season that's advised has a prospect")
}
