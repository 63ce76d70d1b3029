// A plan is a pairing, a route and a number of seedlings. This sizes plans and puts them in order.
import ./chance { Chance }
import ./findings { Pairing }
import ./notebook { Goal }
import ./offspring { Route, prospect_of }
import ./records { Id }
import ./seedlings { Room, is_chance_with, is_smallest }
import ./traits { Looks }

// Says which plan is meant, apart from its numbers.
pub data Choice { mother: Id, father: Id, route: Route, target: Looks }

pub data Plan {
  choice: Choice,
  count: Room?,    // It's none if a full bed doesn't reach the confidence.
  chance: Chance,  // With that count, or else with a full bed.
  per_seedling: Chance,
}

pub fn Choice.is_selfing(self) -> Bool { @mother == @father }

// Whether it names this pairing and target, and has the right count and chances for its route.
pub spec fn Plan.is_for(self, pairing: Pairing, goal: Goal) -> Bool {
  prospect = prospect_of(pairing, @choice.route, goal.target)
  (@choice.mother, @choice.father, @choice.target) == (pairing.mother, pairing.father, goal.target)
    and is_smallest(prospect, @count, goal.confidence, goal.room)
    and is_chance_with(prospect, @count else goal.room, @chance)
    and is_chance_with(prospect, 1, @per_seedling)
}

pub fn plan_for(pairing: Pairing, route: Route, goal: Goal) -> Plan {
  claim result.is_for(pairing, goal) and result.choice.route == route

  // The table never has a count beside a chance that's short of her confidence, nor lacks one
  // beside a chance that isn't.
  claim (result.count is not none) == result.chance.reaches(goal.confidence)

  prospect = prospect_of(pairing, route, goal.target)
  count = prospect.smallest_count(goal.confidence, goal.room)
  Plan {
    choice: Choice { mother: pairing.mother, father: pairing.father, route, target: goal.target },
    count,
    chance: prospect.chance_with(count else goal.room),
    per_seedling: prospect.chance_with(1).reduced_if_short(),
  }
}

// The better of a pairing's two routes.
pub fn best_plan_for(pairing: Pairing, goal: Goal) -> Plan {
  direct = plan_for(pairing, :direct, goal)
  if direct.count is not none { return direct }
  later = plan_for(pairing, :then_self, goal)
  if later.rank() < direct.rank() { later } else { direct }
}

// The best plan comes first.
pub fn ranked(take plans: List<Plan>) -> List<Plan> {
  claim is_permutation(result, plans)
  claim if result.first() is some(best) {
    every other in plans { not other.beats(best) }
  }

  plans.sorted_by(plan => plan.rank())
}

// A plan that reaches the confidence beats one that doesn't, or takes longer, or needs more plants.
spec fn Plan.beats(self, other: Plan) -> Bool {
  count = @count else return false
  other_count = other.count else return true
  (seasons, other_seasons) = (@choice.route.seasons, other.choice.route.seasons)
  seasons < other_seasons or (seasons == other_seasons and count < other_count)
}

// Lower is better. A tie goes to selfing, which is less work than crossing by hand.
fn Plan.rank(self) -> (Int, Int, Int, Int, Bool) {
  seasons = @choice.route.seasons
  is_cross = not @choice.is_selfing()
  if @count is some(count) { return (0, seasons, count, -@chance.per_mille(), is_cross) }
  if @chance.is_impossible() { return (2, seasons, 0, 0, is_cross) }

  // Chances are compared in whole percents here, since a sliver isn't worth another season.
  (1, -(@chance.per_mille() / 10), seasons, -@per_seedling.per_mille(), is_cross)
}
