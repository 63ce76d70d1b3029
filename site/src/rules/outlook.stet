// All that the page says about the one plan that's being looked at.
import ./chance { Chance }
import ./findings { Findings }
import ./notebook { Goal }
import ./odds { Odds }
import ./offspring { is_uniform, odds_of, prospect_of, true_breeding }
import ./plans { Choice }
import ./seedlings { Prospect, Room, max_room }

pub type Sowing =
  | enough(count: Room)  // It's the smallest count that reaches the confidence.
  | cramped(needed: Room)  // It would take this many, which is more than there's room for.
  | test(count: Room)  // It's the smallest count that would, if the parents have the genes.
  | thin  // It would take more than the page can work out, or more than a bed even as a test.
  | hopeless

pub data Outlook {
  choice: Choice,
  sowing: Sowing,
  count: Room,     // It's a full bed, unless the sowing is `enough` or a `test`.
  chance: Chance,  // That at least one of `count` seedlings is on target.
  with_one_fewer: Chance,
  ceiling: Chance,
  curve: List<F64>,  // The rounded chance for each count from 0.
  odds: Odds,
  true_breeding: Chance?,
  is_uniform: Bool,
}

// Returns none if the plants can no longer be paired.
pub fn outlook_for(findings: Findings, choice: Choice, goal: Goal) -> Outlook? {
  pairing = try findings.pairing(choice.mother, choice.father)
  prospect = prospect_of(pairing, choice.route, choice.target)
  sowing = sowing_for(prospect, goal)
  count = match sowing {
    :enough(fewest) | :test(fewest) => fewest
    else => goal.room
  }

  Outlook {
    choice,
    sowing,
    count,
    chance: prospect.chance_with(count),
    with_one_fewer: prospect.chance_with(count - 1),
    ceiling: prospect.ceiling(),
    curve: prospect.rough_chances(max(count * 2, 10)),
    odds: odds_of(pairing, choice.route),
    true_breeding: true_breeding(pairing, choice.route, choice.target),
    is_uniform: is_uniform(pairing, choice.target),
  }
}

fn sowing_for(prospect: Prospect, goal: Goal) -> Sowing {
  hopeful = prospect.if_possible() else return :hopeless
  if prospect.smallest_count(goal.confidence, max_room) is some(count) {
    return if count <= goal.room { :enough(count) } else { :cramped(count) }
  }

  if hopeful.smallest_count(goal.confidence, goal.room) is some(count) {
    :test(count)
  } else {
    :thin
  }
}
