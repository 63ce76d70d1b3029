// How far she has come toward a line that breeds true, which decides what kind of advice she needs.
import ./chance
import ./findings { Findings }
import ./notebook { Goal }
import ./progeny { Tests, tests_for }
import ./purity { Hopeful, hopefuls }
import ./records { Records }

pub type Stage =
  | has_line(Hopeful)
  | testing(Tests)
  | looks_first
  | breeding(unpromising: List<Hopeful>)  // These look right, but are unlikely to breed true.

// Below this chance of breeding true, in percent, a plant isn't worth the room for a test.
const worth_a_test = 5

// Whether it's the first of the four that applies. `has_even_odds` says whether a full bed of any
// pairing has a 50% chance of a seedling that breeds true.
pub spec fn Stage.applies(
  self,
  has_even_odds: Bool,
  records: Records,
  findings: Findings,
  goal: Goal,
) -> Bool {
  opaque

  plants = hopefuls(goal.target, records, findings)
  if plants.any(plant => plant.chance.reaches(goal.confidence)) {
    return self == :has_line(plants[0]) and plants[0].chance.reaches(goal.confidence)
  }

  promising = plants.filter(plant => plant.chance.reaches(5))
  if not promising.is_empty() {
    return self is :testing(tests) and tests.are_for(promising, records, findings, goal)
  }

  self == if plants.is_empty() and not has_even_odds { :looks_first } else { :breeding(plants) }
}

pub fn stage_of(has_even_odds: Bool, records: Records, findings: Findings, goal: Goal) -> Stage {
  claim result.applies(has_even_odds, records, findings, goal)

  plants = hopefuls(goal.target, records, findings)
  prove every plant in plants { plant.chance.thousandths() <= plants[0].chance.thousandths() } by {
    chance.chances_are_in_order(plant.chance, plants[0].chance, plant.chance)
  }

  if plants.first() is some(first) and first.chance.is_at_least(goal.confidence) {
    return :has_line(first)
  }

  promising = plants.filter(plant => plant.chance.is_at_least(worth_a_test))
  if not promising.is_empty() {
    return :testing(tests_for(promising, records, findings, goal))
  }

  if plants.is_empty() and not has_even_odds { return :looks_first }
  :breeding(plants)
}
