// How far she has come toward a line that breeds true, which decides what kind of advice she needs.
import ./advice { worth_a_try }
import ./findings { Findings }
import ./notebook { Goal }
import ./plans { Plan }
import ./progeny { Tests, tests_for }
import ./purity { Hopeful, hopefuls }
import ./records { Records }

pub type Stage =
  | has_line(Hopeful)
  | testing(Tests)
  | looks_first
  | breeding(unpromising: List<Hopeful>)  // These look right, but are unlikely to breed true.

// Below this chance of breeding true, in percent, a plant isn't worth the room for a test.
const worth_a_test = 5

// `best` is the best plan for a seedling that breeds true.
pub fn stage_of(best: Plan, records: Records, findings: Findings, goal: Goal) -> Stage {
  plants = hopefuls(goal.target, records, findings)
  if plants.first() is some(first) and first.chance.is_at_least(goal.confidence) {
    return :has_line(first)
  }

  promising = plants.filter(plant => plant.chance.is_at_least(worth_a_test))
  if not promising.is_empty() {
    return :testing(tests_for(promising, records, findings, goal))
  }

  if plants.is_empty() and not best.chance.is_at_least(worth_a_try) { return :looks_first }
  :breeding(plants)
}
