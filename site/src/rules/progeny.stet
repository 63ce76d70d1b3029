// Progeny tests. A plant that hides a look is likely to give itself away in its seedlings, so each
// clean one makes it likelier to breed true.
import ./chance { Chance, nat }
import ./findings { Findings }
import ./mendel { Makeup, quarters_showing }
import ./notebook { Goal }
import ./purity { Hopeful, chance_of_all }
import ./records { Id, Parents, Records }
import ./seedlings { Confidence, Room, max_room }

// `mate` is the other parent's makeup, for a gene in which the plant is a carrier.
pub table Way | mate: Makeup {
  selfed      | :carrier
  crossed     | :pure_hidden
}

pub data Test {
  hopeful: Hopeful,
  tester: Id?,   // It's selfed if there's none.
  needed: Room,  // The smallest count at which a clean test reaches her confidence.
  needed_if_selfed: Room,
  count: Room,       // It's what's needed, or else a full bed.
  if_clean: Chance,  // Its chance of breeding true after that many clean seedlings.
}

// The tests that there's room for next season, and the plants whose tests have to wait.
pub data Tests { sown: List<Test>, waiting: List<Id> }

pub fn Test.way(self) -> Way {
  if @tester is none { :selfed } else { :crossed }
}

pub fn Test.parents(self) -> Parents {
  Parents { mother: @hopeful.plant, father: @tester else @hopeful.plant }
}

pub fn Tests.total(self) -> Int { @sown.sum(test => test.count) }

pub fn tests_for(plants: [Hopeful], records: Records, findings: Findings, goal: Goal) -> Tests {
  tests =
    plants.map(plant => test_for(plant, tester_for(plant, records, findings), goal.confidence))
  share_the_room(tests, goal.room)
}

fn tester_for(hopeful: Hopeful, records: Records, findings: Findings) -> Id? {
  unwanted = hopeful.may_carry()
  records.plants.first_where(
    plant => plant.is_available and findings.looks_of(plant, records).includes(unwanted)
  )?.id
}

// A tie goes to selfing, which is less work, and whose seedlings may be the line.
fn test_for(hopeful: Hopeful, tester: Id?, confidence: Confidence) -> Test {
  selfed = count_for(hopeful, :selfed, confidence)
  crossed = if tester is none { selfed } else { count_for(hopeful, :crossed, confidence) }
  (way, count): (Way, Room) = if crossed < selfed { (:crossed, crossed) } else { (:selfed, selfed) }
  Test {
    hopeful,
    tester: if way == :crossed { tester } else { none },
    needed: count,
    needed_if_selfed: selfed,
    count,
    if_clean: chance_if_clean(hopeful, way, count),
  }
}

fn count_for(hopeful: Hopeful, way: Way, confidence: Confidence) -> Room {
  for count in 1..=max_room {
    if chance_if_clean(hopeful, way, count).is_at_least(confidence) { return count }
  }

  panic("a plant that's worth a test needs a few dozen seedlings at most")
}

fn chance_if_clean(hopeful: Hopeful, way: Way, count: Size) -> Chance {
  chance_of_all(hopeful.genes.map(gene => pure_if_clean(gene.chance, way, count)))
}

// Bayes' rule for one gene. A plant that looks right is either pure, and then all of its seedlings
// look right, or else a carrier.
fn pure_if_clean(pure: Chance, way: Way, count: Size) -> Chance {
  as_pure = pure.part.mul(nat(4).pow(count))
  as_carrier = pure.opposite().part.mul(nat(quarters_showing(:carrier, way.mate, false)).pow(count))
  Chance(as_pure, as_pure.add(as_carrier))
}

fn share_the_room(tests: [Test], room: Room) -> Tests {
  var sown = List<Test>(), left: Int = room
  for test in tests {
    if test.needed > left { break }
    sown.push(test)
    left -= test.needed
  }

  if sown.is_empty() and tests.first() is some(first) {
    sown.push(Test {
      ..first,
      count: room,
      if_clean: chance_if_clean(first.hopeful, first.way(), room),
    })
  }

  Tests { waiting: tests[sown.size..].map(test => test.hopeful.plant), sown }
}
