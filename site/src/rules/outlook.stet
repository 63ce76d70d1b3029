// All that the page says about the one plan that's being looked at.
import ./chance { Chance, nat }
import ./findings { Findings }
import ./notebook { Goal }
import ./odds { Odds }
import ./offspring { Descent, follows_mendel, odds_of, prospect_of, true_breeding }
import ./plans { Choice }
import ./seedlings { Prospect, Room, is_chance_with, is_enough, is_fewest, is_smallest, max_room }
import ./seeds { are_fewest_to_fill, are_fewest_to_raise, seeds_to_fill, seeds_to_raise }

pub type Sowing =
  | enough(count: Room)  // It's the smallest count that reaches the confidence.
  | cramped(needed: Room)  // It would take this many, which is more than there's room for.
  | test(count: Room)  // It's the smallest count that would, if the parents have the genes.
  | thin  // It would take more than the page can work out, or more than a bed even as a test.
  | hopeless

// What the number of seeds was chosen for. Each chance is that at least one lives and is on target.
pub type Sizing =
  | enough(chance: Chance)  // They're the fewest that reach the confidence.
  | test(chance: Chance)    // They're the fewest that would, if the parents have the genes.
  | short(chance: Chance)   // The seedlings reach it, but no number of seeds quite does.
  | full_bed

pub data Seeds { count: Size, sizing: Sizing }

pub data Outlook {
  choice: Choice,
  sowing: Sowing,
  count: Room,     // It's a full bed, unless the sowing is `enough` or a `test`.
  chance: Chance,  // That at least one of `count` seedlings is on target.
  with_one_fewer: Chance,
  with_full_bed: Chance?,  // It's there for a test that doesn't fill the bed.
  ceiling: Chance,
  curve: List<F64>,  // The rounded chance for each count from 0.
  odds: Odds,
  true_breeding: Chance?,  // That a seedling which looks right breeds true.
  true_share: Chance?,     // That any one seedling does. It's there if the plan counts those.
  seeds: Seeds?,           // It's there if some seeds are lost, unless the sowing is hopeless.
}

spec fn Sowing.is_for(self, prospect: Prospect, goal: Goal) -> Bool {
  (confidence, room) = (goal.confidence, goal.room)
  hopeful = prospect.if_possible()
    else return self == :hopeless and is_smallest(prospect, none, confidence, max_room)

  match self {
    :enough(count) => is_smallest(prospect, count, confidence, room)
    :cramped(needed) => needed > room and is_smallest(prospect, needed, confidence, max_room)
    :test(count) => is_smallest(prospect, none, confidence, max_room)
      and is_smallest(hopeful, count, confidence, room)
    :thin => is_smallest(prospect, none, confidence, max_room)
      and is_smallest(hopeful, none, confidence, room)
    :hopeless => false
  }
}

spec fn Sowing.seedlings(self, goal: Goal) -> Int {
  if self is :enough(count) | :test(count) { count } else { goal.room }
}

// Whether they're sized as the sowing calls for, and come with exactly their own chance.
spec fn Seeds.are_for(self, sowing: Sowing, prospect: Prospect, goal: Goal) -> Bool {
  opaque

  (confidence, survival) = (goal.confidence, goal.survival)
  sown = prospect.after_losses(survival)
  match @sizing {
    :enough(chance) => sowing is :enough(_)
      and is_fewest(sown, @count, confidence)
      and is_chance_with(sown, @count, chance)
    :test(chance) => sowing is :test(_)
      and prospect.if_possible() is some(hopeful)
      and is_fewest(hopeful.after_losses(survival), @count, confidence)
      and is_chance_with(sown, @count, chance)
    :short(chance) => sowing is :enough(seedlings)
      and (every count: Size { not is_enough(sown, count, confidence) })
      and are_fewest_to_raise(@count, seedlings, survival, confidence)
      and is_chance_with(sown, @count, chance)
    :full_bed => sowing is :cramped(_) | :thin and are_fewest_to_fill(@count, goal.room, survival)
  }
}

// Whether its count is the one that its sowing calls for, and its chances are those of that count.
spec fn Outlook.is_for(self, prospect: Prospect, goal: Goal) -> Bool {
  @sowing.is_for(prospect, goal)
    and @count == (if @sowing is :enough(count) | :test(count) { count } else { goal.room })
    and is_chance_with(prospect, @count, @chance)
    and is_chance_with(prospect, @count - 1, @with_one_fewer)
    and (if @with_full_bed is some(chance) { is_chance_with(prospect, goal.room, chance) })
    and (@true_share is not none) == @choice.must_breed_true
    and (if @true_share is some(chance) { is_chance_with(prospect, 1, chance) })
    and @ceiling == prospect.ceiling()
}

// Returns none if the plants can no longer be paired.
pub fn outlook_for(findings: Findings, choice: Choice, goal: Goal) -> Outlook? {
  spec paired = findings.pairing(choice.mother, choice.father)
  spec descent = Descent.ahead(choice.route())
  claim (result is none) == (paired is none)
  claim if result is some(shown) and paired is some(parents) {
    shown.choice == choice
      and shown.is_for(prospect_of(parents, descent, choice.aim()), goal)
      and follows_mendel(shown.odds, parents.beliefs, choice.route())
  }

  // She's never told to raise more than she has room for, or one more than she needs. The page
  // says that the chance is short of her confidence just when it is.
  claim if result is some(shown) {
    shown.count <= goal.room
      and not shown.with_one_fewer.reaches(goal.confidence)
      and shown.chance.reaches(goal.confidence) == (shown.sowing is :enough(_))
  }

  // She's given a full bed's chance just when the count falls short and leaves room to spare.
  claim if result is some(shown) {
    (shown.with_full_bed is not none)
      == (shown.count < goal.room and not shown.chance.reaches(goal.confidence))
  }

  // She's given seeds just when some are lost, and never fewer than the seedlings she's to raise.
  claim if result is some(shown) and paired is some(parents) {
    (shown.seeds is none) == (goal.survival == 100 or shown.sowing == :hopeless)
      and if shown.seeds is some(seeds) {
        seeds.count >= shown.count
          and seeds.are_for(shown.sowing, prospect_of(parents, descent, choice.aim()), goal)
      }
  }

  pairing = try findings.pairing(choice.mother, choice.father)
  prospect = prospect_of(pairing, :ahead(choice.route()), choice.aim())
  sowing = sowing_for(prospect, goal)
  count = match sowing {
    :enough(fewest) | :test(fewest) => fewest
    else => goal.room
  }

  Outlook {
    choice,
    sowing,
    count,
    chance: prospect.chance_with(count),
    with_one_fewer: prospect.chance_with(count - 1),
    with_full_bed: if sowing is :test(_) and count < goal.room {
      prospect.chance_with(goal.room)
    } else {
      none
    },
    ceiling: prospect.ceiling(),
    curve: prospect.rough_chances(max(count * 2, 10)),
    odds: odds_of(pairing, choice.route()),
    true_breeding: true_breeding(pairing, choice.route(), choice.target),
    true_share: if choice.must_breed_true {
      prospect.chance_with(1).reduced_if_short()
    } else {
      none
    },
    seeds: seeds_for(prospect, sowing, goal),
  }
}

fn sowing_for(prospect: Prospect, goal: Goal) -> Sowing {
  claim result.is_for(prospect, goal)

  proof seedlings.nothing_is_enough_without_hope(prospect, goal.confidence, max_room)
  hopeful = prospect.if_possible() else return :hopeless
  if prospect.smallest_count(goal.confidence, max_room) is some(count) {
    return if count <= goal.room { :enough(count) } else { :cramped(count) }
  }

  if hopeful.smallest_count(goal.confidence, goal.room) is some(count) {
    :test(count)
  } else {
    :thin
  }
}

// Dividing the seedlings by the share that survives would only give them on average, and may fall
// short of her confidence. So the seeds are counted as the seedlings were, with the losses put in.
fn seeds_for(prospect: Prospect, sowing: Sowing, goal: Goal) -> Seeds? {
  proved require sowing.is_for(prospect, goal)
  claim (result is none) == (goal.survival == 100 or sowing == :hopeless)
  claim if result is some(seeds) { seeds.are_for(sowing, prospect, goal) }
  claim if result is some(seeds) { seeds.count >= sowing.seedlings(goal) }

  // Seeds that are said to be enough never have less of a chance than she asked for.
  claim if result is some(Seeds { sizing: :enough(chance), .. }) { chance.reaches(goal.confidence) }

  (confidence, survival) = (goal.confidence, goal.survival)
  if survival == 100 { return none }
  sown = prospect.after_losses(survival)
  match sowing {
    :enough(wanted) => {
      if sown.ceiling().is_above(Chance(nat(confidence), nat(100))) {
        count = sown.fewest(confidence)
        proof seedlings.losses_never_help(prospect, survival, count, confidence)
        return Seeds { count, sizing: :enough(sown.chance_with(count)) }
      }

      prove every more: Size { not is_enough(sown, more, confidence) } by {
        seedlings.the_ceiling_is_out_of_reach(sown, more, confidence)
      }

      count = seeds_to_raise(wanted, survival, confidence)
      Seeds { count, sizing: :short(sown.chance_with(count)) }
    }
    :test(_) => {
      hopeful = prospect.if_possible() else panic("a test has some hope")
      count = hopeful.after_losses(survival).fewest(confidence)
      proof seedlings.losses_never_help(hopeful, survival, count, confidence)
      Seeds { count, sizing: :test(sown.chance_with(count)) }
    }
    :cramped(_) | :thin => Seeds { count: seeds_to_fill(goal.room, survival), sizing: :full_bed }
    :hopeless => none
  }
}
