// A plan is a pairing, a scheme and a number of seedlings. This sizes plans and puts them in order.
import ./chance { Chance }
import ./findings { Pairing }
import ./notebook { Goal }
import ./offspring { Route, is_uniform, prospect_of }
import ./records { Id }
import ./seedlings { Confidence, Prospect, Room, has_hope, is_chance_with, is_enough, is_smallest }
import ./traits { Aim, Looks }

// What she does over a plan's seasons. If the first season's seedlings would all be alike, she
// raises and selfs just one, and otherwise she selfs each of them.
pub table Scheme | route: Route {
  one_season     | :direct
  self_one       | :then_self
  self_each      | :then_self
}

// Says which plan is meant, apart from its numbers.
pub data Choice { mother: Id, father: Id, scheme: Scheme, target: Looks, must_breed_true: Bool }

pub data Plan {
  choice: Choice,
  count: Room?,    // It's none if a full bed doesn't reach the confidence.
  chance: Chance,  // With that count, or else with a full bed.
  per_seedling: Chance,
}

pub fn Choice.aim(self) -> Aim { Aim { looks: @target, must_breed_true: @must_breed_true } }

pub fn Choice.route(self) -> Route { @scheme.route }

pub fn Choice.is_selfing(self) -> Bool { @mother == @father }

// How many seedlings it raises over all of its seasons, if it reaches the confidence.
pub spec fn Plan.raises(self) -> Int {
  last = @count else return 0
  match @choice.scheme {
    :one_season => last
    :self_one => 1 + last
    :self_each => 2 * last
  }
}

// The seedlings for each of its seasons, or none if it falls short.
pub fn Plan.counts(self) -> List<Int>? {
  claim if result is some(counts) {
    counts.sum() == @raises() and counts.last() == @count
  } else {
    @count is none
  }

  count = try @count
  match @choice.scheme {
    :one_season => [count]
    :self_one => [1, count]
    :self_each => [count, count]
  }
}

// Whether it names this pairing and aim, and has the right scheme, count and chances for its route.
pub spec fn Plan.is_for(self, pairing: Pairing, goal: Goal) -> Bool {
  opaque

  prospect = known_prospect(pairing, @choice.route(), goal.aim()) else return false
  (@choice.mother, @choice.father, @choice.aim()) == (pairing.mother, pairing.father, goal.aim())
    and is_smallest(prospect, @count, goal.confidence, goal.room)
    and is_chance_with(prospect, @count else goal.room, @chance)
    and is_chance_with(prospect, 1, @per_seedling)
    and match @choice.scheme {
      :one_season => true
      :self_one => is_uniform(pairing, goal.target)
      :self_each => not is_uniform(pairing, goal.target)
    }
}

// To a proof, this is none where `prospect_of` doesn't return, so claims needn't suppose that it
// does.
fn known_prospect(pairing: Pairing, route: Route, aim: Aim) -> Prospect? {
  prospect_of(pairing, :ahead(route), aim)
}

pub fn plan_for(pairing: Pairing, route: Route, goal: Goal) -> Plan {
  claim result.is_for(pairing, goal) and result.choice.route() == route

  // The table never has a count beside a chance that's short of her confidence, nor lacks one
  // beside a chance that isn't.
  claim (result.count is not none) == result.chance.reaches(goal.confidence)

  spec ahead = prospect_of(pairing, :ahead(route), goal.aim())
  claim (result.chance.part.value() > 0) == has_hope(ahead)
  claim (result.count is not none) == is_enough(ahead, goal.room, goal.confidence)
  claim if result.count is not none { is_enough(ahead, goal.room, 50) }
  claim every percent: Confidence {
    if result.count is none {
      result.chance.reaches(percent) == is_enough(ahead, goal.room, percent)
    }
  }

  prospect = prospect_of(pairing, :ahead(route), goal.aim())
  count = prospect.smallest_count(goal.confidence, goal.room)
  Plan {
    choice: Choice {
      mother: pairing.mother,
      father: pairing.father,
      scheme: scheme_for(pairing, route, goal.target),
      target: goal.target,
      must_breed_true: goal.must_breed_true,
    },
    count,
    chance: prospect.chance_with(count else goal.room),
    per_seedling: prospect.chance_with(1).reduced_if_short(),
  }
}

fn scheme_for(pairing: Pairing, route: Route, target: Looks) -> Scheme {
  claim result.route == route

  if route == :direct { return :one_season }
  if is_uniform(pairing, target) { :self_one } else { :self_each }
}

// The better of a pairing's two routes.
pub fn best_plan_for(pairing: Pairing, goal: Goal) -> Plan {
  claim result.is_best_for(pairing, goal)

  direct = plan_for(pairing, :direct, goal)
  if direct.count is not none { return direct }
  later = plan_for(pairing, :then_self, goal)
  if later.rank() < direct.rank() { later } else { direct }
}

// Whether it's a plan for this pairing, and neither route has a better one.
pub spec fn Plan.is_best_for(self, pairing: Pairing, goal: Goal) -> Bool {
  @is_for(pairing, goal)
    and @choice.aim() == goal.aim()
    and @goes_as_far_as(pairing, goal)
    and every route: Route {
      if plan_for(pairing, route, goal) returns other { not other.beats(self) }
    }
}

// Whether it falls short of her confidence, of even odds or of any chance just when both routes do.
pub spec fn Plan.goes_as_far_as(self, pairing: Pairing, goal: Goal) -> Bool {
  (@count is not none) == can_reach(pairing, goal, goal.confidence)
    and (@count is not none or @chance.reaches(50)) == can_reach(pairing, goal, 50)
    and if @count is none { (@chance.part.value() > 0) == can_give(pairing, goal.aim()) }
}

// Whether a full bed has this chance of the target, by either route.
pub spec fn can_reach(pairing: Pairing, goal: Goal, percent: Int) -> Bool {
  opaque

  is_enough(prospect_of(pairing, :ahead(:direct), goal.aim()), goal.room, percent)
    or is_enough(prospect_of(pairing, :ahead(:then_self), goal.aim()), goal.room, percent)
}

// Whether either route has any chance of it.
pub spec fn can_give(pairing: Pairing, aim: Aim) -> Bool {
  opaque

  has_hope(prospect_of(pairing, :ahead(:direct), aim))
    or has_hope(prospect_of(pairing, :ahead(:then_self), aim))
}

// The best plan comes first.
pub fn ranked(take plans: List<Plan>) -> List<Plan> {
  claim is_permutation(result, plans)
  claim if result.first() is some(best) {
    every other in plans { not other.beats(best) }
  }

  claim every later in 0..result.size {
    every earlier in 0..later { not result[later].beats(result[earlier]) }
  }

  // Of those that reach her confidence as soon, none is above one that's less work.
  claim every later, below in result {
    every above in result[..later] {
      below.count is none
        or above.choice.route() != below.choice.route()
        or above.raises() <= below.raises()
    }
  }

  plans.sorted_by(plan => plan.rank())
}

// A plan that reaches the confidence beats one that doesn't, or takes longer, or needs more plants
// in all. After that it's the higher chance as the page shows it, and then selfing.
pub spec fn Plan.beats(self, other: Plan) -> Bool {
  if @count is none { return other.count is none and @comes_closer_than(other) }
  if other.count is none { return true }
  if @choice.route() != other.choice.route() { return @choice.route() == :direct }
  if @raises() != other.raises() { return @raises() < other.raises() }
  (shown, other_shown) = (@chance.thousandths(), other.chance.thousandths())
  if shown != other_shown { return shown > other_shown }
  @choice.mother == @choice.father and other.choice.mother != other.choice.father
}

// Of two that fall short, any chance beats none. Then it's whole percents, and then seasons.
spec fn Plan.comes_closer_than(self, other: Plan) -> Bool {
  if @chance.part.value() == 0 or other.chance.part.value() == 0 { return @chance.part.value() > 0 }
  (percent, other_percent) = (@chance.thousandths() / 10, other.chance.thousandths() / 10)
  if percent != other_percent { return percent > other_percent }
  @choice.route() == :direct and other.choice.route() == :then_self
}

// Lower is better. A tie goes to selfing, which is less work than crossing by hand.
fn Plan.rank(self) -> (Int, Int, Int, Int, Bool) {
  seasons = @choice.route().seasons
  is_cross = not @choice.is_selfing()
  if @counts() is some(counts) {
    return (0, seasons, counts.sum(), -@chance.per_mille(), is_cross)
  }

  if @chance.is_impossible() { return (2, seasons, 0, 0, is_cross) }

  // Chances are compared in whole percents here, since a sliver isn't worth another season.
  (1, -(@chance.per_mille() / 10), seasons, -@per_seedling.per_mille(), is_cross)
}
