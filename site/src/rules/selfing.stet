// The second season of a plan for two, which is to self the seedlings that the first one gave.
import ./advice { Advice, advise }
import ./chance { Chance }
import ./findings { Findings }
import ./notebook { Goal, SecondSeason }
import ./offspring { prospect_by }
import ./records { Records }
import ./seedlings { Prospect, Room, has_hope, is_chance_with, is_smallest }
import ./traits { Aim, Look, Looks }

// She's to self `count` of the family's `size` seedlings, and raise one seedling from each.
pub data Selfing { season: SecondSeason, size: Int, count: Room, chance: Chance }

// The usual advice, unless a second season takes its place.
pub fn advise_during(
  season: SecondSeason?,
  records: Records,
  findings: Findings,
  goal: Goal,
) -> Advice {
  spec is_live = season is some(begun) and has_a_chance(begun, records, findings, goal)

  // She's never told to start over while the plan that she has begun may still work.
  claim if is_live { result.pick?.plan.choice.route != :then_self }

  claim if advise(records, findings, goal) returns usual {
    if result.selfing is some(selfing) {
      is_live
        and selfing.season == season
        and identical(result.selfing, selfing_for(selfing.season, records, findings, goal))
        and not outranks(usual, selfing)
        and result.pick is none
        and identical(result.plans, usual.plans)
        and (every look in result.missing { usual.missing.has(look) })
        and every gene in result.unlikely { usual.unlikely.has(gene) }
    } else {
      identical(result, usual)
        and if season is some(begun) and is_live {
          selfing_for(begun, records, findings, goal) is some(other) and outranks(usual, other)
        }
    }
  }

  usual = advise(records, findings, goal)
  begun = season else return usual
  selfing = selfing_for(begun, records, findings, goal) else return usual
  if outranks(usual, selfing) { return usual }

  // She needn't bring in a plant for a gene that the seedlings have.
  Advice {
    ..usual,
    pick: none,
    look_first: none,
    missing: usual.missing.filter(
      look => chance_to_carry(look, begun, records, findings).is_impossible()
    ),
    unlikely: usual.unlikely.filter(gene => {
      not chance_to_carry(gene.look, begun, records, findings).is_at_least(advice.worth_a_hope)
    }),
    selfing,
  }
}

// A line or tests always do. So does a plan for one season and at least the same looks, if it
// reaches her confidence or has a higher chance. As for any plan that falls short, that's in whole
// percents.
fn outranks(usual: Advice, selfing: Selfing) -> Bool {
  if usual.stage is some(:has_line(_) | :testing(_)) { return true }
  plan = usual.pick?.plan else return false
  plan.choice.route == :direct
    and plan.choice.target.includes(selfing.season.aim.looks)
    and (plan.count is not none or plan.chance.per_mille() / 10 > selfing.chance.per_mille() / 10)
}

spec fn has_a_chance(
  season: SecondSeason,
  records: Records,
  findings: Findings,
  goal: Goal,
) -> Bool {
  season.applies(records, goal)
    and prospect_for(season.aim, season, records, findings) is some(prospect)
    and has_hope(prospect)
}

fn selfing_for(season: SecondSeason, records: Records, findings: Findings, goal: Goal) -> Selfing? {
  claim (result is not none) == has_a_chance(season, records, findings, goal)

  // She selfs the fewest that reach her confidence, or else all that she has and has room for.
  claim if result is some(selfing) {
    most = min(selfing.size, goal.room)
    selfing.season == season
      and records.family(season.family)?.size() == selfing.size
      and prospect_for(season.aim, season, records, findings) is some(prospect)
      and is_chance_with(prospect, selfing.count, selfing.chance)
      and if selfing.chance.reaches(goal.confidence) {
        is_smallest(prospect, selfing.count, goal.confidence, most)
      } else {
        selfing.count == most and is_smallest(prospect, none, goal.confidence, most)
      }
  }

  if not season.applies(records, goal) { return none }
  prospect = try prospect_for(season.aim, season, records, findings)
  size = (try records.family(season.family)).size()
  most = Room(min(size, goal.room))
  count = prospect.smallest_count(goal.confidence, most) else most
  chance = prospect.chance_with(count)
  if chance.is_impossible() { none } else { Selfing { season, size, count, chance } }
}

// Returns none while the records conflict.
fn prospect_for(aim: Aim, season: SecondSeason, records: Records, findings: Findings) -> Prospect? {
  prospect_by(:selfing(try records.family(season.family)), try findings.begun, aim)
}

// The chance that the family has the gene for this look at all.
fn chance_to_carry(
  look: Look,
  season: SecondSeason,
  records: Records,
  findings: Findings,
) -> Chance {
  prospect_for(Aim { looks: Looks([look]) }, season, records, findings)?.ceiling()
    else panic("a second season that's advised has a prospect")
}
